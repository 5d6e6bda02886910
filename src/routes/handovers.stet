// Handing storms over to neighboring centers.
import json { Json }
import server/http { Request, Response, SignedIn }
import server/verbs { Verbs }
import /src/handover { Acceptance }
import /src/minutes { minute_of }
import /src/names { Name, Slug }
import /src/state { database }
import ./inputs { SentTime, stamp_of }
import ./storms { respond_with_storm }
import ./views { handover_view, HandoverView }

pub fn add_routes(edit router: http.Router<Text>) {
  router.read("GET /handovers", list)
  router.write("POST /storms/:id/handovers", offer)
  router.write("POST /storms/:id/handovers/:number/acknowledge", acknowledge)
  router.write("POST /storms/:id/handovers/:number/cancel", cancel)
}

data Needed is Json { storm_id: Text, storm: Text, center: Text }
data Waiting is Json { storm_id: Text, storm: Text, handover: HandoverView }
data Outstanding is Json { needed: List<Needed> = [], waiting: List<Waiting> = [] }

// Lists the storms that are in a neighbor's area and haven't been offered to it, and the offers
// that have no answer yet.
fn list(_: SignedIn<Text>, request: Request) -> Outstanding {
  database.read(request, state => {
    var outstanding = Outstanding {}
    rules = state.rulebook() else return outstanding
    state.each_open_storm((storm_id, storm) => {
      pending = storm.pending_handover()
      if pending is some(handover) {
        view = handover_view(storm.handovers.size, handover)
        outstanding.waiting.push(Waiting { storm_id, storm: storm.name, handover: view })
      }

      if rules.neighbor_at(storm.position) is some(center) and pending?.center != center {
        outstanding.needed.push(Needed { storm_id, storm: storm.name, center })
      }
    })

    outstanding
  })
}

data Offer is Json { center: Slug }

fn offer(caller: SignedIn<Text>, request: Request, id: Str, sent: Offer) -> Response {
  database.write(request, caller, (state, tx) => {
    state.offer_handover(id, sent.center, stamp_of(tx))
    respond_with_storm(201, state, tx, id)
  })
}

// `contact` is the person at the other center who accepted the storm.
data Acknowledgement is Json { contact: Name, accepted_at: SentTime? = none }

fn acknowledge(
  caller: SignedIn<Text>,
  request: Request,
  id: Str,
  number: Int,
  sent: Acknowledgement,
) -> Response {
  database.write(request, caller, (state, tx) => {
    logged = stamp_of(tx)

    // `time_of_event` would refuse a future time too soon. That's checked only once the handover is
    // known to be waiting.
    at = sent.accepted_at.map(minute_of) else logged.at
    state.acknowledge_handover(id, number, Acceptance { contact: sent.contact, at, logged })
    respond_with_storm(200, state, tx, id)
  })
}

fn cancel(caller: SignedIn<Text>, request: Request, id: Str, number: Int) -> Response {
  database.write(request, caller, (state, tx) => {
    state.cancel_handover(id, number, stamp_of(tx))
    respond_with_storm(200, state, tx, id)
  })
}
