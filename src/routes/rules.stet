// Reading and replacing the rulebook.
import error
import server/http { Request, Response, SignedIn, Staff }
import server/verbs { Verbs }
import /src/minutes { minute_of }
import /src/rulebook { Rulebook }
import /src/state { database }

pub fn add_routes(edit router: http.Router<Text>) {
  router.read("GET /rulebook", show)

  // allow(mass-assignment): the supervisor sets every field of a Rulebook.
  router.write("PUT /rulebook", replace_rules)
}

fn show(_: SignedIn<Text>, request: Request) -> Rulebook {
  database.read(request, state => error.found(state.rulebook()))
}

fn replace_rules(caller: Staff<Text>, request: Request, rules: Rulebook) -> Response {
  database.write(request, caller, (state, tx) => {
    state.set_rulebook(rules, minute_of(tx.now))
    http.json_of(200, rules)
  })
}
