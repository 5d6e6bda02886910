// The routine deadlines that one storm still owes for one type of bulletin. Time passing doesn't
// change a Timetable, so nothing has to run at a deadline, and an outage loses none.
import server/store
import ./allowance { CycleChange, FormerAllowance }
import ./cycle { any_has, Cycle, MinutesOfDay, Span }
import ./minutes { Minute }

const day = 1_440  // in minutes, and longer than any allowance

pub type Timetable {
  pub readonly cycle: Cycle,
  cycle_from: Minute,        // Each of the cycle's times from here on is owed.
  earlier: List<Span> = [],  // what's still owed from the cycles that came before it
  met_through: Minute,       // A new cycle adds no deadline at or before this.
  pub readonly early_minutes: MinutesOfDay,
  pub readonly former_allowances: List<FormerAllowance> = [],  // The oldest is first.
}

pub Timetable is store.Row

pub spec fn Timetable.owes(self, deadline: Int) -> Bool {
  (deadline >= @cycle_from and @cycle.has(deadline)) or any_has(@earlier, deadline)
}

// What's overdue at `now` is just what it was, so none of it is dropped, and nobody is late for a
// deadline that they were never shown. Nor is the upcoming deadline any later.
pub spec fn Timetable.is_no_later_than(self, was: Timetable, now: Int) -> Bool {
  keeps_overdue = every deadline: Int {
    if deadline < now { @owes(deadline) == was.owes(deadline) }
  }

  keeps_upcoming = every earlier: Int {
    if earlier >= now and was.owes(earlier) {
      any deadline: Int { now <= deadline <= earlier and @owes(deadline) }
    }
  }

  keeps_overdue and keeps_upcoming
}

// A test of `is_no_later_than` that can be run, as it is before each change is saved.
pub fn Timetable.keeps_deadlines(self, was: Timetable, now: Minute) -> Bool {
  claim if result { @is_no_later_than(was, now) }

  self == was or (@owed_before(now) == was.owed_before(now) and @upcoming(now) <= was.upcoming(now))
}

// Every time of the cycle is owed from half a cycle after `now`. An early bulletin may have met one
// before that, but no former allowance reaches any further.
pub spec fn Timetable.keeps_pace(self, now: Int) -> Bool {
  every deadline: Int {
    if @cycle.has(deadline) and deadline > now + @cycle.every_minutes / 2 {
      @owes(deadline) and every former in @former_allowances { former.reach < deadline }
    }
  }
}

// If its type has ended and is starting again, `past` has the allowances from before.
pub fn Timetable.new(
  cycle: Cycle,
  early_minutes: MinutesOfDay,
  now: Minute,
  past: [FormerAllowance],
) -> Timetable {
  claim result.cycle == cycle
  claim every deadline: Int {
    result.owes(deadline) == (deadline > now and cycle.has(deadline))
  }

  former_allowances = past.map(former => former.carried_over(cycle.allowance(early_minutes), now))
  Timetable { cycle, cycle_from: now + 1, met_through: now, early_minutes, former_allowances }
}

// The oldest deadline that's still owed, which may have passed.
pub fn Timetable.due(self) -> Minute {
  claim @owes(result)
  claim every deadline: Int {
    if @owes(deadline) { result <= deadline }
  }

  var oldest = @cycle.first_from(@cycle_from)
  for span in @earlier {
    if not span.is_empty() { oldest = min(oldest, span.first()) }
  }

  oldest
}

// The first deadline that hasn't passed.
pub fn Timetable.upcoming(self, now: Minute) -> Minute {
  claim @owes(result) and result >= now
  claim every deadline: Int {
    if @owes(deadline) and deadline >= now { result <= deadline }
  }

  var soonest = @cycle.first_from(max(@cycle_from, now))
  for span in @earlier {
    rest = span.starting_at(now)
    if not rest.is_empty() { soonest = min(soonest, rest.first()) }
  }

  soonest
}

// The deadlines that are owed from before `end`.
pub fn Timetable.owed_before(self, end: Minute) -> List<Span> {
  claim every deadline: Int {
    any_has(result, deadline) == (@owes(deadline) and deadline < end)
  }

  claim every span in result { not span.is_empty() }

  (@earlier + [Span { cycle: @cycle, from: @cycle_from, until: end }])
    .map(span => Span { ..span, until: min(span.until, end) })
    .filter(span => not span.is_empty())
}

fn Timetable.drop_before(edit self, start: Minute) {
  claim every deadline: Int {
    @owes(deadline) == ((old self).owes(deadline) and deadline >= start)
  }

  @cycle_from = max(@cycle_from, start)
  @earlier = @earlier.map(span => span.starting_at(start)).filter(span => not span.is_empty())
}

// Stops owing the deadlines from `start` up to but not including `end`, and returns them.
pub fn Timetable.withdraw(edit self, start: Minute, end: Minute) -> List<Span> {
  claim every deadline: Int {
    any_has(result, deadline) == ((old self).owes(deadline) and start <= deadline < end)
  }

  claim every deadline: Int {
    @owes(deadline) == ((old self).owes(deadline) and not (start <= deadline < end))
  }

  withdrawn =
    @owed_before(end).map(span => span.starting_at(start)).filter(span => not span.is_empty())
  if withdrawn.is_empty() { return [] }
  kept = @owed_before(start)
  @drop_before(end)
  @earlier = kept + @earlier
  withdrawn
}

// Tests that no other deadline was touched, before such a change is saved.
pub fn Timetable.is_same_outside(self, was: Timetable, start: Minute, end: Minute) -> Bool {
  var rest = copy self, rest_was = copy was
  rest.drop_before(end)
  rest_was.drop_before(end)
  @owed_before(start) == was.owed_before(start) and rest == rest_was
}

// ## Allowances

fn Timetable.allowance(self) -> Int { @cycle.allowance(@early_minutes) }

// The allowance that applied in a minute, or the first one for a minute before the timetable began.
pub fn Timetable.allowance_at(self, at: Minute) -> Int {
  claim result <= @early_minutes
    or any former in @former_allowances { at < former.ended_at and result == former.minutes }

  @former_at(at)?.minutes else @allowance()
}

fn Timetable.former_at(self, at: Minute) -> FormerAllowance? {
  @former_allowances.first_where(former => at < former.ended_at)
}

// The current allowance, as it's kept if it ends `now`.
pub fn Timetable.allowance_ending(self, now: Minute) -> FormerAllowance {
  FormerAllowance(@allowance(), @upcoming(now), now)
}

// Applies the three rules in allowance.stet to a bulletin from `at`.
fn Timetable.allows(self, at: Minute, deadline: Minute) -> Bool {
  lead = deadline - at
  if lead > @allowance_at(at) { return false }
  lead <= @allowance()
    or (@former_at(at) is some(own) and own.allows_stand_in(at, deadline))
    or @former_allowances.any(former => former.still_allows(at, deadline))
}

// ## New cycles

// Takes on the cycle and the `early_minutes` that apply from now on.
pub fn Timetable.follow(edit self, cycle: Cycle, early_minutes: MinutesOfDay, now: Minute) {
  claim @cycle == cycle and @early_minutes == early_minutes
  claim @is_no_later_than(old self, now)
  claim if (old self).keeps_pace(now) { @keeps_pace(now) }

  // Every time of the new cycle is owed from now on, unless a bulletin has already covered it.
  claim every deadline: Int {
    if cycle != old @cycle and cycle.has(deadline) and deadline > max(now, @met_through) {
      @owes(deadline)
    }
  }

  if cycle != @cycle or cycle.allowance(early_minutes) != @allowance() {
    @former_allowances.push(@allowance_ending(now))
  }

  @early_minutes = early_minutes
  if cycle == @cycle { return }
  change = @change_cycle(cycle, now)
  for edit former in @former_allowances { former.narrow(change) }
}

// Moves the deadlines to another cycle. The upcoming one stays, unless the new cycle has an earlier
// one. Simply switching could postpone it, even for a faster cycle: at 04:30, six hours gives 06:00
// and four hours gives 08:00.
fn Timetable.change_cycle(edit self, cycle: Cycle, now: Minute) -> CycleChange {
  // A daily bulletin that went out hours early mustn't excuse hours of an hourly cycle.
  halfway = now + cycle.every_minutes / 2
  @met_through = min(@met_through, halfway)
  upcoming = @upcoming(now)
  first_new = cycle.first_from(max(now, @met_through) + 1)
  switch = min(upcoming + 1, first_new)
  @earlier = @owed_before(switch)
  @cycle = cycle
  @cycle_from = switch
  CycleChange {
    halfway,
    first_uncovered: cycle.first_from(halfway + 1),
    brought: if first_new < upcoming { first_new } else { none },
  }
}

// ## Bulletins

// What one bulletin settled: the deadline that it met, and the older ones that never got theirs.
pub data Settled { met: Minute?, missed: List<Span> }

// Records a routine bulletin. One that's too early for the upcoming deadline, when nothing is
// overdue, is an extra and settles nothing.
pub fn Timetable.issue(edit self, at: Minute) -> Settled {
  // A deadline leaves the timetable only by being met or being reported as missed.
  claim every deadline: Int {
    (old self).owes(deadline)
      == (@owes(deadline) or result.met == some(deadline) or any_has(result.missed, deadline))
  }

  claim every deadline: Int {
    if any_has(result.missed, deadline) { deadline < at }
  }

  claim if result.met is some(met) { not @owes(met) }
  claim if result.met is some(met) and met > at { met - at <= (old self).allowance_at(at) }

  // Issuing a bulletin always clears what's overdue.
  claim every deadline: Int {
    if @owes(deadline) { deadline >= at }
  }

  claim @cycle == old @cycle
  claim every now: Int {
    if now >= at and (old self).keeps_pace(now) { @keeps_pace(now) }
  }

  met = @deadline_for(at) else return Settled { met: none, missed: [] }
  missed = @owed_before(met)
  @drop_before(met + 1)
  @met_through = max(@met_through, met)
  @former_allowances.retain(former => former.ended_at > at - day)
  Settled { met, missed }
}

// A bulletin is early for the upcoming deadline if it's within the allowance, and no nearer to an
// overdue one.
fn Timetable.deadline_for(self, at: Minute) -> Minute? {
  claim if result is some(met) { @owes(met) }
  claim if result is some(met) {
    met <= at + @cycle.every_minutes / 2 or any former in @former_allowances { met <= former.reach }
  }

  claim if result is some(met) and met > at { met - at <= @allowance_at(at) }

  // It's one of the two deadlines on either side of `at`.
  claim every deadline: Int {
    if @owes(deadline) and deadline < at { result is some(met) and deadline <= met }
  }

  claim every deadline: Int {
    if @owes(deadline) and deadline >= at and result is some(met) { met <= deadline }
  }

  upcoming = @upcoming(at)
  is_allowed = @allows(at, upcoming)
  match @owed_before(at).map(span => span.last()).max() {
    some(overdue) => if is_allowed and upcoming - at <= at - overdue { upcoming } else { overdue }
    none => if is_allowed { upcoming } else { none }
  }
}

// ## What older builds saved

// Its series kept `early_minutes`.
pub data TimetableV1 {
  cycle: Cycle,
  cycle_from: Minute,
  earlier: List<Span> = [],
  met_through: Minute,
  former_allowances: List<FormerAllowance> = [],
}

pub TimetableV1 is store.Row

pub fn TimetableV1.upgraded(take self, early_minutes: MinutesOfDay) -> Timetable {
  TimetableV1 { cycle, cycle_from, earlier, met_through, former_allowances } = take self
  Timetable { cycle, cycle_from, earlier, met_through, early_minutes, former_allowances }
}
