// The changes that routes make to the stored data. Those for excuses are in excusing.stet.
part of state

const max_corrections = 100

pub fn State.set_rulebook(edit self, rules: Rulebook, now: Minute) {
  claim @rulebooks.row(current) == some(rules) and @follows_rulebook()

  known_types = @rulebook()?.bulletin_types.map(each => each.id) else []
  added_types = rules.bulletin_types.map(each => each.id).filter(id => not known_types.has(id))
  @rulebooks.put(current, rules)
  ids = @storms.all_with_key(it => it.status, Status.active.name).keys()
  prove every i in 0..ids.size, j in 0..i { ids[i] != ids[j] }
  for done, id in ids {
    invariant every i in done..ids.size {
      identical(@storms.row(ids[i]), (old @storms).row(ids[i]))
    }

    invariant every key: Text {
      if (old @storms).row(key) is some(was) {
        @storms.row(key) is some(storm) and storm.is_no_later_than(was, now)
      }
    }

    invariant every key: Text {
      if @storms.row(key) is some(storm) { storm.follows(rules) or ids[done..].has(key) }
    }

    _ = @storms.update(id, storm => storm.adopt(rules, added_types, now))
  }
}

// ## Storms

pub fn State.open_storm(edit self, id: Str, name: Name, season: Slug, position: Position) {
  storm = Storm(name, season, position, @rules_in_force())
  @check_name(id, storm)
  @storms.insert(id, storm)
  @add_to_track(id, position)
}

pub fn State.reopen_storm(edit self, id: Str, position: Position) {
  var storm = @storm(id)
  storm.reopen(position, @recent_track(id, position), @rules_in_force())
  @storms.put(id, storm)
  @add_to_track(id, position)
}

pub fn State.rename_storm(edit self, id: Str, name: Name) {
  var storm = @storm(id)
  storm.rename(name)
  @check_name(id, storm)
  @storms.put(id, storm)
}

fn State.check_name(self, id: Str, storm: Storm) {
  if @storms.has_conflict(id, storm) {
    fail error.conflict("That season already has a storm of that name.", "name_taken")
  }
}

pub fn State.log_position(edit self, id: Str, position: Position) {
  var storm = @storm(id)
  storm.move_to(position, @recent_track(id, position), @rules_in_force())
  @storms.put(id, storm)
  @add_to_track(id, position)
}

// The positions that a new one's wind may be compared with.
fn State.recent_track(self, id: Str, position: Position) -> List<Position> {
  since = position.observed_at - sudden.max_window_hours * 60
  @positions.all().under(id).from((id, since)).values()
}

fn State.add_to_track(edit self, id: Str, position: Position) {
  @positions.insert((id, position.observed_at, @positions.count_under(id)), position)
}

pub fn State.set_warning(edit self, id: Str, zone: Slug, level: WarningLevel, now: Minute) {
  var storm = @storm(id)
  storm.set_warning(zone, level, @rules_in_force(), now)
  @storms.put(id, storm)
}

pub fn State.lift_warning(edit self, id: Str, zone: Slug, now: Minute) {
  var storm = @storm(id)
  storm.lift_warning(zone, @rules_in_force(), now)
  @storms.put(id, storm)
}

// ## Bulletins

// Returns the bulletin's number.
pub fn State.issue_bulletin(edit self, id: Str, issue: Issue) -> Int {
  claim if succeeds { finals_come_last(old self, self) }
  claim if succeeds { blames_fairly(old self, self, issue.issued_at) }
  claim if succeeds { releases_fairly(old self, self, issue.logged.at) }

  var storm = @storm(id)
  ends_series = issue.final_for == some(:series)
  last_of_type = if ends_series { @last_issue_of_type(id, issue.bulletin_type) } else { none }
  spec was = storm.handovers
  (bulletin, missed) = storm.issue(issue, @rules_in_force(), last_of_type)
  prove keeps_answers(was, storm.handovers, issue.logged.at)
  @storms.put(id, storm)
  spec saved = bulletin
  @bulletins.insert((id, storm.last_number), bulletin)
  @record_missed(id, missed)
  prove every other: Text {
    new_bulletin(old self, self, other) == if other == id { some(saved) } else { none }
  }

  storm.last_number
}

fn State.last_issue_of_type(self, id: Str, type_id: Str) -> Minute? {
  claim every number: Int {
    if @bulletins.row((id, number)) is some(bulletin) and bulletin.bulletin_type == type_id {
      result is some(last) and bulletin.issued_at <= last
    }
  }

  var latest: Minute? = none
  for row in @bulletins.all().under(id) {
    invariant every number: Int {
      if not _rest.rows_left().has((id, number))
          and @bulletins.row((id, number)) is some(bulletin)
          and bulletin.bulletin_type == type_id {
        latest is some(last) and bulletin.issued_at <= last
      }
    }

    (is_of_type, at) = row.read(each => (each.bulletin_type == type_id, each.issued_at))
    if is_of_type { latest = max(latest else at, at) }
  }

  latest
}

fn State.record_missed(edit self, id: Str, missed: [Run]) {
  claim every type_id: Text, kind: Kind, deadline: Int {
    if is_listed(missed, type_id, kind, deadline) {
      is_newly_missed(old self, self, id, type_id, kind, deadline)
    }
  }

  claim every key: (Text, Int) {
    if (old @missed).row(key) is none and @missed.row(key) is some(row) {
      key.0 == id and missed.has(row)
    }
  }

  for done, each in missed {
    invariant every key: (Text, Int) {
      if (old @missed).row(key) is some(row) { @missed.row(key) == some(row) }
    }

    invariant every saved in missed[..done] {
      any index: Int {
        (old @missed).row((id, index)) is none and @missed.row((id, index)) == some(saved)
      }
    }

    @missed.insert((id, @missed.count_under(id)), each)
  }
}

// A correction satisfies no deadline and takes no number: all else stays as it was.
pub fn State.correct_bulletin(edit self, id: Str, number: Int, correction: Correction) {
  claim identical(self, State { ..old self, corrections: @corrections })

  if not @bulletins.has((id, number)) { fail error.not_found() }
  count = @corrections.count_under((id, number))
  if count >= max_corrections {
    fail error.conflict("That bulletin has too many corrections.", "too_many_corrections")
  }

  @corrections.insert((id, number, count + 1), correction)
}

// ## Handovers

pub fn State.receive_handover(edit self, id: Str, center: Slug, stamp: Stamp) {
  var storm = @storm(id)
  storm.receive_handover(center, @rules_in_force(), stamp)
  @storms.put(id, storm)
}

pub fn State.offer_handover(edit self, id: Str, center: Slug, stamp: Stamp) {
  var storm = @storm(id)
  storm.offer_handover(center, @rules_in_force(), stamp)
  @storms.put(id, storm)
}

pub fn State.cancel_handover(edit self, id: Str, number: Int, stamp: Stamp) {
  var storm = @storm(id)
  spec was = storm.handovers
  storm.cancel_handover(number, stamp)
  prove keeps_answers(was, storm.handovers, stamp.at)
  @storms.put(id, storm)
}

pub fn State.acknowledge_handover(edit self, id: Str, number: Int, acceptance: Acceptance) {
  claim if succeeds { new_acceptance(old self, self, id) == some(acceptance) }
  claim if succeeds { hands_over_fairly(old self, self) }
  claim if succeeds {
    handover_releases_fairly(old self, self, acceptance.logged.at)
  }

  var storm = @storm(id)
  Unmet { missed, released } = storm.acknowledge_handover(number, acceptance)
  @storms.put(id, storm)
  if not released.is_empty() { @releases.insert((id, number), Release { runs: released }) }
  @record_missed(id, missed)
}
