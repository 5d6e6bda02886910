// What each desk owes next.
import error
import json { Json }
import server/http { Request, SignedIn }
import server/verbs { Verbs }
import /src/minutes { Minute, minute_of, moment_of }
import /src/state { database, State }
import ./views { Deadline, deadlines_of }

pub fn add_routes(edit router: http.Router<Text>) {
  router.read("GET /desks", list)
  router.read("GET /desks/:name", show)
}

data Desk is Json { desk: Text, deadlines: List<Deadline> }
data Desks is Json { as_of: Moment, desks: List<Desk> }

// A desk exists while the rulebook names it, or a storm still owes one of its bulletins.
fn desks_of(state: State, now: Minute) -> List<Desk> {
  var by_desk = Map<Text, List<Deadline>>()
  if state.rulebook() is some(rules) {
    for bulletin_type in rules.bulletin_types { by_desk[bulletin_type.desk] = [] }
  }

  state.each_open_storm((id, storm) => {
    for deadline in deadlines_of(id, storm, now) {
      by_desk.get_or_insert(deadline.desk, []).push(deadline)
    }
  })

  by_desk
    .map((desk, deadlines) => Desk { desk, deadlines: deadlines.sorted_by(each => each.due) })
    .sorted_by(each => each.desk[..])
}

fn list(_: SignedIn<Text>, request: Request) -> Desks {
  now = minute_of(Clock.now())
  database.read(request, state => Desks { as_of: moment_of(now), desks: desks_of(state, now) })
}

// A misspelled desk gets 404, since an empty list would say that nothing is owed.
fn show(_: SignedIn<Text>, request: Request, name: Str) -> Desk {
  now = minute_of(Clock.now())
  database.read(request, state => {
    desks = desks_of(state, now)
    error.found(desks.first_where(each => each.desk == name))
  })
}
