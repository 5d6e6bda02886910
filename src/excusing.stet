// Saving and revoking excuses, and finding what they cover.
part of state

// Returns the excuse's number.
pub fn State.excuse(edit self, id: Str, range: Range, reason: Remark, logged: Stamp) -> Int {
  number = @excuses.count_under(id) + 1

  // What's overdue is saved as missed, and then covered like any other lapse.
  var storm = @storm(id)
  (overdue, upcoming) = storm.excuse(number, range, logged.at)
  @storms.put(id, storm)
  @record_missed(id, overdue)

  coverage = @coverage(id)
  covered = @late_in(id, range, coverage) + @missing_in(id, range, coverage)
  if covered.is_empty() and upcoming is none {
    fail error.conflict("There's nothing to excuse in that range.", "nothing_to_excuse")
  }

  @excuses.insert((id, number), Excuse { range, reason, logged, covered, upcoming })
  number
}

// The lapses that it covered are still saved, so they count again with no more to do.
pub fn State.revoke_excuse(edit self, id: Str, number: Int, revocation: Revocation) {
  excuse = error.found(@excuses.get((id, number)))
  if @is_revoked(id, number) {
    fail error.conflict("That excuse is already revoked.", "already_revoked")
  }

  if excuse.upcoming is some(upcoming) {
    var storm = @storm(id)
    storm.reinstate(number, excuse.range.bulletin_type, upcoming.special, revocation.logged.at)
    @storms.put(id, storm)
  }

  @revocations.insert((id, number), revocation)
}

pub fn State.is_revoked(self, id: Str, number: Int) -> Bool { @revocations.has((id, number)) }

pub fn State.coverage(self, id: Str) -> Coverage {
  var coverage = Coverage()
  for row in @excuses.all().under(id) {
    number = row.key().1
    if not @is_revoked(id, number) { coverage.add(number, row.value()) }
  }

  coverage
}

fn State.late_in(self, id: Str, range: Range, coverage: Coverage) -> List<Covered> {
  var covered = List<Covered>()
  for row in @bulletins.all().under(id) {
    bulletin = row.value()
    for met in bulletin.met {
      source = Source.met(row.key().1, met.kind)
      if range.is_for(bulletin.bulletin_type, met.kind)
          and range.has(met.due)
          and bulletin.minutes_late(met) > 0
          and coverage.find(source, met.due) is none {
        covered.push(Covered { source, deadlines: Span.only(met.due) })
      }
    }
  }

  covered
}

fn State.missing_in(self, id: Str, range: Range, coverage: Coverage) -> List<Covered> {
  var covered = List<Covered>()
  for row in @missed.all().under(id) {
    (source, missed) = (Source.missed(row.key().1), row.value())
    if range.is_for(missed.bulletin_type, missed.kind) {
      in_range = missed.deadlines.between(range.due, range.last_due + 1)
      covered += coverage.unexcused(source, in_range)
        .map(deadlines => Covered { source, deadlines })
    }
  }

  covered
}
