// The rules about deadlines that `State.rules` proves of every route. None of this is ever run.
part of state

spec fn State.series(self, id: Str, type_id: Str) -> Series? {
  storm = try @storms.row(id)
  storm.series.get(type_id)
}

// The bulletin that a change logged for a storm.
spec fn new_bulletin(before: State, after: State, id: Str) -> Bulletin? {
  key = (id, (try after.storms.row(id)).last_number)
  if before.bulletins.row(key) is none { after.bulletins.row(key) } else { none }
}

spec fn is_acknowledged(before: State, after: State, id: Str) -> Bool {
  before.storms.row(id)?.handovers.last()?.progress is some(:offered)
    and after.storms.row(id)?.handovers.last()?.progress is some(:acknowledged(_, _))
}

// Rules 1 and 2. Only a bulletin of a type puts its deadlines back, and only a final bulletin or an
// acknowledged handover ends them.
spec fn postpones_nothing(before: State, after: State, now: Int) -> Bool {
  every id: Text, type_id: Text {
    if before.series(id, type_id) is some(was) {
      bulletin = new_bulletin(before, after, id)
      is_own = bulletin?.bulletin_type == type_id
      match after.series(id, type_id) {
        some(series) => is_own or series.is_no_later_than(was, now)
        none => is_acknowledged(before, after, id)
          or bulletin?.final_for == some(:storm)
          or (is_own and bulletin?.final_for == some(:series))
      }
    }
  }
}
