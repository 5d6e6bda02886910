// A special bulletin that's owed, and the sudden changes that it's for.
import server/store
import ./minutes { Minute }
import ./sudden { Change }

// What was noticed at one time, and the deadline that it set.
pub data Call { due: Minute, raised_at: Minute, reasons: List<Change> } where raised_at <= due

type Calls = List<Call> where not it.is_empty()

// One bulletin will do for all of the calls. They're kept apart since a bulletin that's logged
// afterward may have gone out between two of them.
pub data Special { calls: Calls }

pub Special is store.Row {
  version = 2
  fn upgrade(take old: SpecialV1) -> Special {
    call = Call { due: old.due, raised_at: min(old.raised_at, old.due), reasons: old.reasons }
    Special { calls: [call] }
  }
}

// This merged its calls, and kept the earliest `due` and the latest `raised_at`.
data SpecialV1 { due: Minute, raised_at: Minute, reasons: List<Change> }
pub SpecialV1 is store.Row

pub fn Special.due(self) -> Minute {
  claim any call in @calls { call.due == result }
  claim every call in @calls { result <= call.due }

  @calls.map(call => call.due).min() else panic("a special has a call")
}

pub fn Special.reasons(self) -> List<Change> {
  Set.of(@calls.flat_map(call => call.reasons)).keys()
}

// Returns the part that had been called for by `at`, and the part that came later.
pub fn Special.split(self, at: Minute) -> (Special?, Special?) {
  (@part(call => call.raised_at <= at), @part(call => call.raised_at > at))
}

fn Special.part(self, includes: fn(Call) -> Bool) -> Special? {
  calls = @calls.filter(includes)
  if calls.is_empty() { none } else { Special { calls } }
}
