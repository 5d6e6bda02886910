// Saving and revoking excuses, and finding what they cover.
part of state

// Returns the excuse's number.
pub fn State.excuse(edit self, id: Str, range: Range, reason: Remark, logged: Stamp) -> Int {
  // Of the lapses that are then saved, it covers just those in its range that no other excuse does,
  // and that aren't released.
  claim if succeeds {
    @excuses.row((id, result)) is some(excuse)
      and every source: Source, type_id: Text, kind: Kind, deadline: Int {
        if @has_lapse(id, source, type_id, kind, deadline) {
          is_covered(excuse.covered, source, deadline)
            == (range.includes(type_id, kind, deadline)
              and not (old self).is_excused(id, source, deadline)
              and not @is_released(id, source, deadline))
        }
      }
  }

  number = @excuses.count_under(id) + 1

  // What's overdue is saved as missed, and then covered like any other lapse.
  var storm = @storm(id)
  (overdue, upcoming) = storm.excuse(number, range, logged.at)
  @storms.put(id, storm)
  @record_missed(id, overdue)

  coverage = @coverage(id)
  covered = @late_in(id, range, coverage) + @missing_in(id, range, coverage, @endings(id, storm))
  if covered.is_empty() and upcoming is none {
    fail error.conflict("There's nothing to excuse in that range.", "nothing_to_excuse")
  }

  @excuses.insert((id, number), Excuse { range, reason, logged, covered, upcoming })
  number
}

// The lapses that it covered are still saved, so they count again with no more to do.
pub fn State.revoke_excuse(edit self, id: Str, number: Int, revocation: Revocation) {
  excuse = error.found(@excuses.get((id, number)))
  if @is_revoked(id, number) {
    fail error.conflict("That excuse is already revoked.", "already_revoked")
  }

  if excuse.upcoming is some(upcoming) {
    var storm = @storm(id)
    storm.reinstate(number, excuse.range.bulletin_type, upcoming.special, revocation.logged.at)
    @storms.put(id, storm)
  }

  @revocations.insert((id, number), revocation)
}

pub fn State.is_revoked(self, id: Str, number: Int) -> Bool { @revocations.has((id, number)) }

pub fn State.coverage(self, id: Str) -> Coverage {
  claim @has_coverage(id, result)

  var coverage = Coverage()
  for row in @excuses.all().under(id) {
    invariant every source: Source, deadline: Int {
      coverage.has(source, deadline) == any done: Int {
        not _rest.rows_left().has((id, done))
          and @standing_excuse(id, done) is some(excuse)
          and is_covered(excuse.covered, source, deadline)
      }
    }

    number = row.key().1
    if not @is_revoked(id, number) { coverage.add(number, row.value()) }
  }

  coverage
}

// Returns a storm's finals and acknowledged handovers. Any of them may have released a deadline
// that an excuse saved as missed, as ending.stet explains.
pub fn State.endings(self, id: Str, storm: Storm) -> List<Ending> {
  proved require @storms.row(id)?.handovers == storm.handovers

  claim @has_endings(id, result)

  var endings = List<Ending>()
  for row in @bulletins.all().under(id) {
    invariant every each: Ending {
      endings.has(each) == (@has_final(id, each) and not _rest.rows_left().has((id, each.number)))
    }

    if row.read(bulletin => bulletin.final_for is not none) {
      endings.push(Ending.of_final(row.key().1, row.value()))
    }
  }

  for index, handover in storm.handovers {
    invariant every each: Ending {
      endings.has(each)
        == (@has_final(id, each) or (@has_handover(id, each) and each.number <= index))
    }

    if handover.acceptance() is some(acceptance) {
      endings.push(Ending.of_handover(index + 1, acceptance))
    }
  }

  endings
}

fn State.late_in(self, id: Str, range: Range, coverage: Coverage) -> List<Covered> {
  claim every source: Source, deadline: Int {
    is_covered(result, source, deadline)
      == (source is :met(_, _) and @is_excusable(id, range, coverage, source, deadline))
  }

  var covered = List<Covered>()
  for row in @bulletins.all().under(id) {
    invariant every source: Source, deadline: Int {
      is_covered(covered, source, deadline)
        == (source is :met(number, _)
          and not _rest.rows_left().has((id, number))
          and @is_excusable(id, range, coverage, source, deadline))
    }

    covered += late_in_bulletin(row.key().1, row.value(), range, coverage)
  }

  covered
}

fn late_in_bulletin(
  number: Int,
  bulletin: Bulletin,
  range: Range,
  coverage: Coverage,
) -> List<Covered> {
  claim every source: Source, deadline: Int {
    is_covered(result, source, deadline)
      == (source == :met(number, range.kind)
        and bulletin.meets(range.bulletin_type, range.kind, deadline)
        and deadline < bulletin.issued_at
        and range.has(deadline)
        and not coverage.has(source, deadline))
  }

  source = Source.met(number, range.kind)
  bulletin.met
    .filter(met => {
      range.is_for(bulletin.bulletin_type, met.kind)
        and range.has(met.due)
        and bulletin.minutes_late(met) > 0
        and coverage.find(source, met.due) is none
    })
    .map(met => Covered { source, deadlines: Span.only(met.due) })
}

fn State.missing_in(
  self,
  id: Str,
  range: Range,
  coverage: Coverage,
  endings: [Ending],
) -> List<Covered> {
  proved require @has_endings(id, endings)

  claim every each in result {
    each.source is :missed(index)
      and @missed.row((id, index))?.deadlines.cycle == each.deadlines.cycle
  }

  claim every source: Source, deadline: Int {
    (any each in result { each.source == source and each.deadlines.has(deadline) })
      == (source is :missed(_) and @is_excusable(id, range, coverage, source, deadline))
  }

  var covered = List<Covered>()
  for row in @missed.all().under(id) {
    invariant every each in covered {
      each.source is :missed(index)
        and @missed.row((id, index))?.deadlines.cycle == each.deadlines.cycle
    }

    invariant every source: Source, deadline: Int {
      (any each in covered { each.source == source and each.deadlines.has(deadline) })
        == (source is :missed(index)
          and not _rest.rows_left().has((id, index))
          and @is_excusable(id, range, coverage, source, deadline))
    }

    (source, missed) = (Source.missed(row.key().1), row.value())
    if range.is_for(missed.bulletin_type, missed.kind) {
      var end = range.last_due + 1
      if ending_of(missed, endings) is some(ending) { end = min(end, ending.at) }
      in_range = missed.deadlines.between(range.due, end)
      covered += coverage.unexcused(source, in_range)
        .map(deadlines => Covered { source, deadlines })
    }
  }

  covered
}

// ## Terms for the claims

pub spec fn State.standing_excuse(self, id: Str, number: Int) -> Excuse? {
  if @revocations.row((id, number)) is none { @excuses.row((id, number)) } else { none }
}

pub spec fn State.is_excused(self, id: Str, source: Source, deadline: Int) -> Bool {
  any number: Int {
    @standing_excuse(id, number) is some(excuse) and is_covered(excuse.covered, source, deadline)
  }
}

pub spec fn State.has_coverage(self, id: Str, coverage: Coverage) -> Bool {
  every source: Source, deadline: Int {
    coverage.has(source, deadline) == @is_excused(id, source, deadline)
  }
}

spec fn State.has_final(self, id: Str, ending: Ending) -> Bool {
  @bulletins.row((id, ending.number)) is some(bulletin)
    and bulletin.final_for is not none
    and ending == Ending.of_final(ending.number, bulletin)
}

spec fn State.has_handover(self, id: Str, ending: Ending) -> Bool {
  @storms.row(id) is some(storm)
    and 1 <= ending.number <= storm.handovers.size
    and storm.handovers[ending.number - 1].progress is :acknowledged(acceptance)
    and ending == Ending.of_handover(ending.number, acceptance)
}

spec fn State.has_ending(self, id: Str, ending: Ending) -> Bool {
  @has_final(id, ending) or @has_handover(id, ending)
}

pub spec fn State.has_endings(self, id: Str, endings: [Ending]) -> Bool {
  every ending: Ending { endings.has(ending) == @has_ending(id, ending) }
}

// A deadline is saved there as missed, but what ended its series had taken effect by then.
pub spec fn State.is_released(self, id: Str, source: Source, deadline: Int) -> Bool {
  source is :missed(index) and @missed.row((id, index)) is some(run) and any first: Ending {
    @has_ending(id, first)
      and first.could_have_ended(run)
      and first.at <= deadline
      and every other: Ending {
        if @has_ending(id, other) and other.could_have_ended(run) {
          first.logged.at <= other.logged.at
        }
      }
  }
}

// A deadline is saved there as late or as missed.
spec fn State.has_lapse(
  self,
  id: Str,
  source: Source,
  type_id: Str,
  kind: Kind,
  deadline: Int,
) -> Bool {
  match source {
    :met(number, met_kind) => @bulletins.row((id, number)) is some(bulletin)
      and met_kind == kind
      and bulletin.meets(type_id, kind, deadline)
      and deadline < bulletin.issued_at
    :missed(index) =>
      @missed.row((id, index)) is some(missed) and missed.lists(type_id, kind, deadline)
  }
}

spec fn State.is_excusable(
  self,
  id: Str,
  range: Range,
  coverage: Coverage,
  source: Source,
  deadline: Int,
) -> Bool {
  @has_lapse(id, source, range.bulletin_type, range.kind, deadline)
    and range.due <= deadline <= range.last_due
    and not coverage.has(source, deadline)
    and not @is_released(id, source, deadline)
}
