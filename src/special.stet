// A special bulletin that's owed, and the sudden changes that it's for.
import server/store
import ./minutes { Minute }
import ./sudden { Change }

// What was noticed at one time, and the deadline that it set.
pub data Call {
  due: Minute,
  raised_at: Minute,
  reasons: List<Change>,
  observed_at: Minute? = none,  // of the position that it came from, if there was one
} where raised_at <= due

// A warning dates from its logging, and any other change from its position's observation.
pub spec fn Call.happened_after(self, at: Int) -> Bool {
  @raised_at > at
    and (@reasons.has(:new_warning) or (@observed_at is some(observed) and observed > at))
}

// A call that was saved before `observed_at` was kept has none. Its position can't be any later
// than the storm's current one, which was observed at `last_observed_at`.
fn Call.was_observed_by(self, at: Minute, last_observed_at: Minute) -> Bool {
  not @reasons.has(:new_warning) and (@observed_at else last_observed_at) <= at
}

type Calls = List<Call> where not it.is_empty()

// One bulletin will do for all of the calls. They're kept apart since a bulletin that's logged
// afterward may have gone out between two of them.
pub data Special { calls: Calls }

pub Special is store.Row {
  version = 2
  fn upgrade(take old: SpecialV1) -> Special {
    call = Call { due: old.due, raised_at: min(old.raised_at, old.due), reasons: old.reasons }
    Special { calls: [call] }
  }
}

// This merged its calls, and kept the earliest `due` and the latest `raised_at`.
data SpecialV1 { due: Minute, raised_at: Minute, reasons: List<Change> }
pub SpecialV1 is store.Row

pub fn Special.due(self) -> Minute {
  claim any call in @calls { call.due == result }
  claim every call in @calls { result <= call.due }

  @calls.map(call => call.due).min() else panic("a special has a call")
}

pub fn Special.reasons(self) -> List<Change> {
  Set.of(@calls.flat_map(call => call.reasons)).keys()
}

// Each distinct reason and its own deadline, soonest first.
pub fn Special.changes(self) -> List<(Change, Minute)> {
  changes = @calls.flat_map(call => call.reasons.map(reason => (reason, call.due)))
  Set.of(changes).keys().sorted_by(((_, due)) => due)
}

// Returns the part that a bulletin from `at` covers, and the part that stays owed. It covers what
// had been logged by then, or if nothing had, what had been observed.
pub fn Special.split(self, at: Minute, last_observed_at: Minute) -> (Special?, Special?) {
  if @calls.any(call => call.raised_at <= at) {
    @split_by(call => call.raised_at <= at)
  } else {
    @split_by(call => call.was_observed_by(at, last_observed_at))
  }
}

pub fn Special.split_by(self, is_first: fn(Call) -> Bool) -> (Special?, Special?) {
  (@part(is_first), @part(call => not is_first(call)))
}

fn Special.part(self, includes: fn(Call) -> Bool) -> Special? {
  calls = @calls.filter(includes)
  if calls.is_empty() { none } else { Special { calls } }
}
