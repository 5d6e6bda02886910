// An allowance is how many minutes early a bulletin may be for a routine deadline. A bulletin may
// be logged well after it went out, so a timetable keeps its allowance each time that this or the
// cycle changes. These former allowances serve three rules:
// - No bulletin has more than the allowance of its own minute (`Timetable.allowance_at`).
// - A bulletin that was early enough for a deadline still is (`still_allows`).
// - If a new cycle has put a deadline before that one, it meets that instead (`allows_stand_in`).
import server/store
import ./minutes { Minute }

pub data FormerAllowance {
  minutes: Int,
  ended_at: Minute,        // It's for the bulletins from before this.
  reach: Minute,           // It lets no bulletin meet a deadline after this.
  target: Target? = none,  // An older build didn't keep this.
}

pub FormerAllowance is store.Row {
  ended_at as "until"
  reach as "through"
  target as "ahead"
}

// The deadline that was upcoming when an allowance ended. An earlier one that a new cycle brings
// can stand in for it, if it's no later than `last_stand_in`. Those are the ones that wouldn't have
// been brought at all, had a bulletin for `due` been logged in time.
pub data Target { due: Minute, last_stand_in: Minute }

pub Target is store.Row { last_stand_in as "met_through" }

pub fn FormerAllowance.new(minutes: Int, upcoming: Minute, now: Minute) -> FormerAllowance {
  reach = min(upcoming, now + minutes)
  target = Target { due: upcoming, last_stand_in: reach }
  FormerAllowance { minutes, ended_at: now, reach, target }
}

// A bulletin from `at` was early enough for this deadline, which no cycle has brought since.
pub fn FormerAllowance.still_allows(self, at: Minute, deadline: Minute) -> Bool {
  is_brought_since = @target is some(target) and @ended_at < deadline < target.due
  at < @ended_at and deadline - at <= @minutes and deadline <= @reach and not is_brought_since
}

// A bulletin from `at` was early enough for the target, and this deadline can take its place.
pub fn FormerAllowance.allows_stand_in(self, at: Minute, deadline: Minute) -> Bool {
  @target is some(target) and target.due - at <= @minutes and deadline <= @reach
}

// What a change of cycle means for the bulletins from before it.
pub data CycleChange {
  halfway: Minute,          // They cover the new cycle's times up to here at most.
  first_uncovered: Minute,  // the first of its times after that
  brought: Minute?,         // the deadline that it put before the upcoming one
}

// Keeps a bulletin that has yet to be logged from covering more of a new cycle than it would have
// if it had been logged at once.
pub fn FormerAllowance.narrow(edit self, change: CycleChange) {
  if edit @target is some(target) {
    target.last_stand_in = min(target.last_stand_in, change.halfway)
  }

  out_of_reach = match (change.brought, @target) {
    (some(brought), some(target)) if brought <= target.last_stand_in => change.first_uncovered
    (some(brought), _) => brought
    (none, _) => change.first_uncovered
  }

  @reach = min(@reach, out_of_reach - 1)
}

// Returns this as it applies once its type has ended, and starts again `now` with `first_minutes`.
// It then only limits a bulletin. All of the new deadlines are after `now`, so it reaches none.
pub fn FormerAllowance.carried_over(self, first_minutes: Int, now: Minute) -> FormerAllowance {
  FormerAllowance { ..self, minutes: min(@minutes, first_minutes), reach: now }
}
