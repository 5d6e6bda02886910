// What one storm owes for one type of bulletin.
import server/store
import ./allowance { FormerAllowance }
import ./bulletin { Bulletin, Issue, Met }
import ./cycle { MinutesOfDay, Span }
import ./excuse { Range, Upcoming }
import ./minutes { Minute }
import ./names { Slug }
import ./position { Position }
import ./rulebook { BulletinType, Threat }
import ./run { is_listed, Kind, Run }
import ./special { Call, Special }
import ./sudden { Change, Owing, SpecialRule }
import ./timetable { Timetable, TimetableV1 }

// A series keeps its own copy of what it needs from the rulebook, so it carries on even if its
// type is removed from there.
pub type Series {
  pub readonly desk: Slug,
  pub readonly timetable: Timetable,
  pub readonly special: Special? = none,

  // Where the storm was when this started. If an older build saved it, the next position stands in.
  start: Position? = none,

  // The excuses that called off one of its upcoming specials. A type that ends and starts again has
  // a new series, without them.
  called_off_by: List<Int> = [],
}

pub Series is store.Row

pub spec fn Series.owes(self, kind: Kind, deadline: Int) -> Bool {
  match kind {
    :routine => @timetable.owes(deadline)
    :special => @special is some(special) and special.due() == deadline
  }
}

pub spec fn Series.awaits(self, call: Call) -> Bool {
  @special is some(special) and special.calls.has(call)
}

pub spec fn Series.follows(self, rules: BulletinType, threat: Threat) -> Bool {
  @desk == rules.desk
    and @timetable.early_minutes == rules.early_minutes
    and @timetable.cycle.every_minutes == rules.interval_for(threat)
    and @timetable.cycle.offset_minutes == rules.offset_minutes
}

pub fn Series.new(
  rules: BulletinType,
  threat: Threat,
  now: Minute,
  start: Position,
  past_allowances: [FormerAllowance],
) -> Series {
  claim result.follows(rules, threat) and result.timetable.keeps_pace(now)

  timetable = Timetable(rules.cycle_for(threat), rules.early_minutes, now, past_allowances)
  Series { desk: rules.desk, timetable, start }
}

// The allowances that it has had, if it ends `now`.
pub fn Series.allowances_until(self, now: Minute) -> List<FormerAllowance> {
  @timetable.former_allowances + [@timetable.allowance_ending(now)]
}

pub fn Series.follow(edit self, rules: BulletinType, threat: Threat, now: Minute) {
  claim @is_no_later_than(old self, now) and @follows(rules, threat)
  claim if (old @timetable).keeps_pace(now) { @timetable.keeps_pace(now) }

  // Rule 11. From now on the allowance is the rulebook's, up to half a cycle. A minute that has
  // passed keeps the one that it had, even if the clock has been set back to before an earlier
  // change.
  claim every at: Minute {
    has_passed = at < now
      or any former in (old @timetable).former_allowances { at < former.ended_at }
    @timetable.allowance_at(at)
      == if has_passed {
        (old @timetable).allowance_at(at)
      } else {
        min(rules.early_minutes, rules.interval_for(threat) / 2)
      }
  }

  @desk = rules.desk
  @timetable.follow(rules.cycle_for(threat), rules.early_minutes, now)
}

// Owes a special bulletin if the rule covers any of these changes. If one is owed already, it will
// do for these too, and the earlier deadline stands.
pub fn Series.notice(
  edit self,
  rule: SpecialRule,
  changes: [Change],
  now: Minute,
  observed_at: Minute?,
) {
  claim @keeps_special(old self, now) and @timetable == old @timetable
  claim if changes.any(change => rule.covers(change)) {
    @special is some(special) and special.due() <= now + rule.within_minutes
  } else {
    @special == old @special
  }

  reasons = changes.filter(change => rule.covers(change))
  if reasons.is_empty() { return }

  call = Call { due: now + rule.within_minutes, raised_at: now, reasons, observed_at }
  var special = @special else Special { calls: [call] }
  special.calls.push_unique(call)
  @special = special
}

// Says how long this had been owed before a new position, which may be the one that started it. If
// `start` is unknown, it becomes that position.
pub fn Series.owing_before(edit self, position: Position) -> Owing {
  if @start is none { @start = position }
  if @start is some(start) and start != position { :since(start) } else { :not_yet }
}

// Returns the bulletin, and the deadlines before it that now never will get theirs.
// `last_observed_at` is the time of the storm's current position.
pub fn Series.issue(edit self, issue: Issue, last_observed_at: Minute) -> (Bulletin, List<Run>) {
  claim every kind: Kind, deadline: Int {
    if (old self).owes(kind, deadline) {
      @owes(kind, deadline)
        or result.0.meets(issue.bulletin_type, kind, deadline)
        or is_listed(result.1, issue.bulletin_type, kind, deadline)
    }
  }

  claim every type_id: Text, kind: Kind, deadline: Int {
    if is_listed(result.1, type_id, kind, deadline) {
      type_id == issue.bulletin_type
        and deadline < issue.issued_at
        and (old self).owes(kind, deadline)
        and not @owes(kind, deadline)
    }
  }

  // The only deadline that can appear is that of a change that was logged after the bulletin.
  claim every kind: Kind, deadline: Int {
    if @owes(kind, deadline) {
      (old self).owes(kind, deadline) or (kind is :special and deadline > issue.issued_at)
    }
  }

  // A final bulletin leaves nothing overdue.
  claim every kind: Kind, deadline: Int {
    if issue.final_for is not none and @owes(kind, deadline) { deadline >= issue.issued_at }
  }

  // Rule 11. It's no earlier than its own minute allowed. It leaves the allowance as it was for any
  // other bulletin that's within a day of a deadline, and no allowance is that long.
  claim every met in result.0.met {
    lead = met.due - issue.issued_at
    if met.kind is :routine and lead > 0 { lead <= (old @timetable).allowance_at(issue.issued_at) }
  }

  claim every at: Minute, deadline: Int {
    if @owes(:routine, deadline) and deadline - at <= 1_440 {
      @timetable.allowance_at(at) == (old @timetable).allowance_at(at)
    }
  }

  // A change that happened after the bulletin went out stays owed, and isn't what the bulletin met.
  claim every call: Call {
    if (old self).awaits(call) and call.happened_after(issue.issued_at) { @awaits(call) }
  }

  claim every met in result.0.met {
    if met.kind is :special {
      old @special is some(special) and any call in special.calls {
        call.due == met.due and not call.happened_after(issue.issued_at)
      }
    }
  }

  // Neither kind of bulletin stands in for the other, unless it's the final one or is logged as
  // both.
  claim if issue.final_for is none and issue.kind is :special { @timetable == old @timetable }
  claim if issue.final_for is none and issue.kind is :routine and not issue.also_special {
    @special == old @special
  }

  Issue { bulletin_type, kind, also_special, final_for, issued_at, logged, .. } = issue
  is_final = final_for is not none
  var met = List<Met>(), missed = List<Run>()
  if kind is :routine or is_final {
    settled = @timetable.issue(issued_at)
    if settled.met is some(due) { met.push(Met { kind: :routine, due }) }
    missed = settled.missed.map(deadlines => {
      Run { bulletin_type, desk: @desk, kind: :routine, deadlines }
    })
  }

  // A bulletin that went out before a change can't have told of it.
  if (kind is :special or also_special or is_final) and @special is some(special) {
    (told, untold) = special.split(issued_at, last_observed_at)
    if told is some(part) { met.push(Met { kind: :special, due: part.due() }) }
    @special = untold
  }

  bulletin = Bulletin {
    bulletin_type,
    desk: @desk,
    kind,
    also_special,
    final_for,
    issued_at,
    met,
    logged,
  }

  (bulletin, missed)
}

// Stops owing what an excuse covers. Returns the deadlines that had passed, and any special that
// hadn't.
pub fn Series.excuse(edit self, number: Int, range: Range, now: Minute) -> (List<Run>, Upcoming?) {
  claim @is_left_by(range, range.bulletin_type, old self, now)
  claim @accounts_for(result.1, old self, now)
  claim every type_id: Text, kind: Kind, deadline: Int {
    is_listed(result.0, type_id, kind, deadline)
      == (range.includes(type_id, kind, deadline)
        and (old self).owes(kind, deadline)
        and deadline < now)
  }

  Range { bulletin_type, kind, .. } = range
  if kind is :routine {
    overdue = @timetable.withdraw(range.due, range.end_of_past(now))
    return (overdue.map(deadlines => Run { bulletin_type, desk: @desk, kind, deadlines }), none)
  }

  special = @call_off(range) else return ([], none)
  if special.due() >= now {
    @called_off_by.push(number)
    return ([], Upcoming { desk: @desk, special })
  }

  ([Run { bulletin_type, desk: @desk, kind, deadlines: Span.only(special.due()) }], none)
}

// Removes and returns the changes that are due in a range, if the special's own deadline is in it.
fn Series.call_off(edit self, range: Range) -> Special? {
  special = try @special
  if not range.has(special.due()) { return none }
  (called_off, rest) = special.split_by(call => range.has(call.due))
  @special = rest
  called_off
}

// Owes again the special that an excuse called off. Returns false if it's too late for that.
pub fn Series.reinstate(edit self, number: Int, special: Special, now: Minute) -> Bool {
  claim @is_no_later_than(old self, now)
  claim result == (special.due() >= now and (old @called_off_by).has(number))
  claim every call: Call {
    @awaits(call) == ((old self).awaits(call) or (result and special.calls.has(call)))
  }

  if special.due() < now or not @called_off_by.has(number) { return false }
  calls = special.calls + (@special?.calls else [])
  @special = Special { calls: calls.sorted_by(call => call.raised_at) }
  true
}

pub fn Series.calls_outside(self, range: Range) -> List<Call> {
  (@special else return []).calls.filter(call => not range.has(call.due))
}

// The deadlines that have passed without a bulletin.
pub fn Series.overdue(self, bulletin_type: Str, now: Minute) -> List<Run> {
  claim every kind: Kind, deadline: Int {
    is_listed(result, bulletin_type, kind, deadline) == (@owes(kind, deadline) and deadline < now)
  }

  claim every each in result { each.bulletin_type == bulletin_type and each.desk == @desk }

  var runs = @timetable.owed_before(now).map(deadlines => {
    Run { bulletin_type, desk: @desk, kind: :routine, deadlines }
  })

  if @special is some(special) and special.due() < now {
    runs.push(Run {
      bulletin_type,
      desk: @desk,
      kind: :special,
      deadlines: Span.only(special.due()),
    })
  }

  runs
}

pub spec fn Series.is_no_later_than(self, was: Series, now: Int) -> Bool {
  @timetable.is_no_later_than(was.timetable, now) and @keeps_special(was, now)
}

// A special that's overdue stays just as it is, and any other can only come forward.
spec fn Series.keeps_special(self, was: Series, now: Int) -> Bool {
  earlier = was.special else return true
  @special is some(special) and min(now, earlier.due()) <= special.due() <= earlier.due()
}

// This owes what `was` did, less the overdue routine deadlines in the range, or the changes that
// are due in it if their special was.
pub spec fn Series.is_left_by(self, range: Range, type_id: Str, was: Series, now: Int) -> Bool {
  keeps_routine = every deadline: Int {
    is_excused = range.includes(type_id, :routine, deadline) and deadline < now
    @timetable.owes(deadline) == (was.timetable.owes(deadline) and not is_excused)
  }

  is_called_off = was.special is some(special) and range.includes(type_id, :special, special.due())
  keeps_changes = every call: Call {
    @awaits(call) == (was.awaits(call) and not (is_called_off and range.has(call.due)))
  }

  keeps_routine and keeps_changes
}

// `upcoming` has just the changes that `was` no longer awaits, if its special hadn't passed.
pub spec fn Series.accounts_for(self, upcoming: Upcoming?, was: Series, now: Int) -> Bool {
  is_ahead = was.special is some(special) and special.due() >= now
  every call: Call {
    (upcoming is some(called_off) and called_off.special.calls.has(call))
      == (is_ahead and was.awaits(call) and not @awaits(call))
  }
}

// ## What older builds saved

// `reported_wind` was the type's wind baseline, which its storm now keeps.
pub data SeriesV1 {
  desk: Slug,
  timetable: TimetableV1,
  special: Special? = none,
  early_minutes: MinutesOfDay,
  reported_wind: Position? = none,
  start: Position? = none,
  called_off_by: List<Int> = [],
}

pub SeriesV1 is store.Row { removed = ["last_issued_at"] }

pub fn SeriesV1.upgraded(take self) -> Series {
  SeriesV1 { desk, timetable, special, early_minutes, start, called_off_by, .. } = take self
  Series { desk, timetable: timetable.upgraded(early_minutes), special, start, called_off_by }
}
