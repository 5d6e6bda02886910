test "a handover that an older build saved as acknowledged was accepted when that was logged" {
  (offer, answer) = (Stamp { by: "ann", at: 600 }, Stamp { by: "bob", at: 680 })
  (saved, progress): (ProgressV1, Progress) = each(
    (:received, :received),
    (:offered, :offered),
    (:canceled(answer), :canceled(answer)),
    (
      :acknowledged("Mere", answer),
      :acknowledged(Acceptance { contact: "Mere", at: 680, logged: answer }),
    ),
  )

  expect Handover.upgrade(HandoverV1 { center: "nadi", logged: offer, progress: saved })
    == Handover { center: "nadi", logged: offer, progress }
}
