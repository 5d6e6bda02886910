// The routine deadlines that one storm still owes for one type of bulletin. Time passing doesn't
// change a Timetable, so nothing has to run at a deadline, and an outage loses none.
import server/store
import ./cycle { any_has, Cycle, Span }
import ./minutes { Minute }

const day = 1_440  // in minutes, and longer than any allowance

// How many minutes early a bulletin could be, until that or the cycle changed. One from before
// `until` still has this for a deadline up to `through`.
pub data Allowance {
  minutes: Int,
  until: Minute,
  through: Minute,
  ahead: Ahead? = none,  // An older build didn't keep this.
}

// The deadline that was upcoming when an allowance was kept. Had a bulletin met it by then, no new
// cycle would have added a deadline at or before `met_through`.
pub data Ahead { due: Minute, met_through: Minute }

// A change of cycle has since put this deadline before the one that was upcoming.
fn Allowance.is_new(self, deadline: Minute) -> Bool {
  @ahead is some(ahead) and @until < deadline < ahead.due
}

pub type Timetable {
  pub readonly cycle: Cycle,
  cycle_from: Minute,        // Each of the cycle's times from here on is owed.
  earlier: List<Span> = [],  // what's still owed from the cycles that came before it
  met_through: Minute,       // A new cycle adds no deadline at or before this.

  // These are for the bulletins that are logged late. The oldest is first.
  pub readonly former_allowances: List<Allowance> = [],
}

pub Timetable is store.Row

pub spec fn Timetable.owes(self, deadline: Int) -> Bool {
  (deadline >= @cycle_from and @cycle.has(deadline)) or any_has(@earlier, deadline)
}

// What's overdue at `now` is just what it was, so none of it is dropped, and nobody is late for a
// deadline that they were never shown. Nor is the upcoming deadline any later.
pub spec fn Timetable.is_no_later_than(self, was: Timetable, now: Int) -> Bool {
  keeps_overdue = every deadline: Int {
    if deadline < now { @owes(deadline) == was.owes(deadline) }
  }

  keeps_upcoming = every earlier: Int {
    if earlier >= now and was.owes(earlier) {
      any deadline: Int { now <= deadline <= earlier and @owes(deadline) }
    }
  }

  keeps_overdue and keeps_upcoming
}

// A test of `is_no_later_than` that can be run, as it is before each change is saved.
pub fn Timetable.keeps_deadlines(self, was: Timetable, now: Minute) -> Bool {
  claim if result { @is_no_later_than(was, now) }

  self == was or (@owed_before(now) == was.owed_before(now) and @upcoming(now) <= was.upcoming(now))
}

// Every time of the cycle is owed from half a cycle after `now`. An early bulletin may have met one
// before that, but no former allowance reaches any further.
pub spec fn Timetable.keeps_pace(self, now: Int) -> Bool {
  every deadline: Int {
    if @cycle.has(deadline) and deadline > now + @cycle.every_minutes / 2 {
      @owes(deadline) and every former in @former_allowances { former.through < deadline }
    }
  }
}

pub spec fn Timetable.once_allowed(self, at: Int, lead: Int) -> Bool {
  any former in @former_allowances { at < former.until and lead <= former.minutes }
}

pub fn Timetable.new(cycle: Cycle, now: Minute) -> Timetable {
  claim result.cycle == cycle
  claim every deadline: Int {
    result.owes(deadline) == (deadline > now and cycle.has(deadline))
  }

  Timetable { cycle, cycle_from: now + 1, met_through: now }
}

// The oldest deadline that's still owed, which may have passed.
pub fn Timetable.due(self) -> Minute {
  claim @owes(result)
  claim every deadline: Int {
    if @owes(deadline) { result <= deadline }
  }

  var oldest = @cycle.first_from(@cycle_from)
  for span in @earlier {
    if not span.is_empty() { oldest = min(oldest, span.first()) }
  }

  oldest
}

// The first deadline that hasn't passed.
pub fn Timetable.upcoming(self, now: Minute) -> Minute {
  claim @owes(result) and result >= now
  claim every deadline: Int {
    if @owes(deadline) and deadline >= now { result <= deadline }
  }

  var rest = copy self
  rest.drop_before(now)
  rest.due()
}

// The deadlines that are owed from before `end`.
pub fn Timetable.owed_before(self, end: Minute) -> List<Span> {
  claim every deadline: Int {
    any_has(result, deadline) == (@owes(deadline) and deadline < end)
  }

  claim every span in result { not span.is_empty() }

  (@earlier + [Span { cycle: @cycle, from: @cycle_from, until: end }])
    .map(span => Span { ..span, until: min(span.until, end) })
    .filter(span => not span.is_empty())
}

fn Timetable.drop_before(edit self, start: Minute) {
  claim every deadline: Int {
    @owes(deadline) == ((old self).owes(deadline) and deadline >= start)
  }

  @cycle_from = max(@cycle_from, start)
  @earlier = @earlier.map(span => span.starting_at(start)).filter(span => not span.is_empty())
}

// Stops owing the deadlines from `start` up to but not including `end`, and returns them.
pub fn Timetable.withdraw(edit self, start: Minute, end: Minute) -> List<Span> {
  claim every deadline: Int {
    any_has(result, deadline) == ((old self).owes(deadline) and start <= deadline < end)
  }

  claim every deadline: Int {
    @owes(deadline) == ((old self).owes(deadline) and not (start <= deadline < end))
  }

  withdrawn =
    @owed_before(end).map(span => span.starting_at(start)).filter(span => not span.is_empty())
  if withdrawn.is_empty() { return [] }
  kept = @owed_before(start)
  @drop_before(end)
  @earlier = kept + @earlier
  withdrawn
}

// Tests that no other deadline was touched, before such a change is saved.
pub fn Timetable.is_same_outside(self, was: Timetable, start: Minute, end: Minute) -> Bool {
  var rest = copy self, rest_was = copy was
  rest.drop_before(end)
  rest_was.drop_before(end)
  @owed_before(start) == was.owed_before(start) and rest == rest_was
}

// The allowance that applied in a minute, or the first one for a minute before the timetable began.
pub fn Timetable.allowance_at(self, at: Minute, early_minutes: Int) -> Int {
  @former_at(at)?.minutes else @cycle.allowance(early_minutes)
}

fn Timetable.former_at(self, at: Minute) -> Allowance? {
  @former_allowances.first_where(former => at < former.until)
}

// Keeps the allowance for the bulletins that have already gone out, since it or the cycle is about
// to change.
pub fn Timetable.keep_allowance(edit self, early_minutes: Int, now: Minute) {
  minutes = @cycle.allowance(early_minutes)
  due = @upcoming(now)
  through = min(due, now + minutes)
  ahead = Ahead { due, met_through: through }
  @former_allowances.push(Allowance { minutes, until: now, through, ahead })
}

// Takes on the allowances from before a type ended, now that it starts again. They limit a bulletin
// that's dated back then, but never give it more than the type starts with.
pub fn Timetable.inherit(edit self, allowances: [Allowance], early_minutes: Int, now: Minute) {
  first = @cycle.allowance(early_minutes)
  @former_allowances = allowances.map(former => {
    Allowance { ..former, minutes: min(former.minutes, first), through: now }
  })
}

// Moves to another cycle. The upcoming deadline stays, unless the new cycle has an earlier one.
// Simply switching could postpone it, even for a faster cycle: at 04:30, six hours gives 06:00 and
// four hours gives 08:00.
pub fn Timetable.change_cycle(edit self, cycle: Cycle, now: Minute) {
  claim @cycle == cycle
  claim @is_no_later_than(old self, now)
  claim if (old self).keeps_pace(now) { @keeps_pace(now) }

  // Every time of the new cycle is owed from now on, unless a bulletin has already covered it.
  claim every deadline: Int {
    if cycle != old @cycle and cycle.has(deadline) and deadline > max(now, @met_through) {
      @owes(deadline)
    }
  }

  if cycle == @cycle { return }

  // A daily bulletin that went out hours early mustn't excuse hours of an hourly cycle.
  halfway = now + cycle.every_minutes / 2
  @met_through = min(@met_through, halfway)
  upcoming = @upcoming(now)
  first_new = cycle.first_from(max(now, @met_through) + 1)
  switch = min(upcoming + 1, first_new)
  @earlier = @owed_before(switch)
  @cycle = cycle
  @cycle_from = switch

  // Nor may one that has yet to be logged. It only reaches a new deadline that it would have
  // covered.
  past_halfway = cycle.first_from(halfway + 1)
  for edit former in @former_allowances {
    if edit former.ahead is some(ahead) { ahead.met_through = min(ahead.met_through, halfway) }
    is_covered = former.ahead is some(ahead) and first_new <= ahead.met_through
    out_of_reach = if first_new < upcoming and not is_covered { first_new } else { past_halfway }
    former.through = min(former.through, out_of_reach - 1)
  }
}

// What one bulletin settled: the deadline that it met, and the older ones that never got theirs.
pub data Settled { met: Minute?, missed: List<Span> }

// Records a routine bulletin. One that's too early for the upcoming deadline, when nothing is
// overdue, is an extra and settles nothing.
pub fn Timetable.issue(edit self, at: Minute, early_minutes: Int) -> Settled {
  // A deadline leaves the timetable only by being met or being reported as missed.
  claim every deadline: Int {
    (old self).owes(deadline)
      == (@owes(deadline) or result.met == some(deadline) or any_has(result.missed, deadline))
  }

  claim every deadline: Int {
    if any_has(result.missed, deadline) { deadline < at }
  }

  claim if result.met is some(met) {
    not @owes(met) and (met <= max(at, at + early_minutes) or (old self).once_allowed(at, met - at))
  }

  claim if result.met is some(met) and met > at {
    met - at <= (old self).allowance_at(at, early_minutes)
  }

  // Issuing a bulletin always clears what's overdue.
  claim every deadline: Int {
    if @owes(deadline) { deadline >= at }
  }

  claim @cycle == old @cycle
  claim every now: Int {
    if now >= at and (old self).keeps_pace(now) { @keeps_pace(now) }
  }

  met = @deadline_for(at, early_minutes) else return Settled { met: none, missed: [] }
  missed = @owed_before(met)
  @drop_before(met + 1)
  @met_through = max(@met_through, met)
  @former_allowances.retain(former => former.until > at - day)
  Settled { met, missed }
}

// A bulletin is early for the upcoming deadline if it's within the allowance, and no nearer to an
// overdue one.
fn Timetable.deadline_for(self, at: Minute, early_minutes: Int) -> Minute? {
  claim if result is some(met) {
    @owes(met) and (met <= max(at, at + early_minutes) or @once_allowed(at, met - at))
  }

  claim if result is some(met) {
    met <= at + @cycle.every_minutes / 2
      or any former in @former_allowances { met <= former.through }
  }

  claim if result is some(met) and met > at { met - at <= @allowance_at(at, early_minutes) }

  // It's one of the two deadlines on either side of `at`.
  claim every deadline: Int {
    if @owes(deadline) and deadline < at { result is some(met) and deadline <= met }
  }

  claim every deadline: Int {
    if @owes(deadline) and deadline >= at and result is some(met) { met <= deadline }
  }

  upcoming = @upcoming(at)
  lead = upcoming - at
  is_in_window = lead <= @allowance_at(at, early_minutes)
    and (lead <= @cycle.allowance(early_minutes) or @still_reaches(at, upcoming))
  match @owed_before(at).map(span => span.last()).max() {
    some(overdue) => if is_in_window and lead <= at - overdue { upcoming } else { overdue }
    none => if is_in_window { upcoming } else { none }
  }
}

// A bulletin from `at` was early enough for this deadline, or for the one that it was put before.
fn Timetable.still_reaches(self, at: Minute, deadline: Minute) -> Bool {
  own = @former_at(at) else return false
  was_early = own.ahead is some(ahead) and ahead.due - at <= own.minutes
  (was_early and deadline <= own.through) or @former_allowances.any(former => {
    at < former.until
      and deadline - at <= former.minutes
      and deadline <= former.through
      and not former.is_new(deadline)
  })
}
