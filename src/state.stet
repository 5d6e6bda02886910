// The stored data, and the rules that every change to it has to pass.
part excusing, promises

import error
import unicode
import server/saved_state { Tx }
import server/store
import ./accounts { Role }
import ./bulletin { Bulletin, Correction, Issue }
import ./cycle { Span }
import ./ending { Ending, ending_of, Release, Unmet }
import ./excuse { Coverage, Covered, Excuse, is_covered, Range, Revocation, Source }
import ./handover { Acceptance, Handover }
import ./minutes { Minute, minute_of }
import ./names { Name, Remark, Slug }
import ./position { Position, Stamp }
import ./rulebook { Rulebook, WarningLevel }
import ./run { is_listed, Kind, Run }
import ./series { Series }
import ./storm { Status, Storm }
import ./sudden

// The key of `name` is a storm's season and name. One storm under two ids would have two sets of
// bulletin numbers.
data StormIndexes {
  name: store.Index<(Text, Text)>,
  season: store.Index<Text>,
  status: store.Index<Text>,
}

StormIndexes is store.Indexes<Text, Storm> {
  fn add_keys(edit self, _id: Text, storm: Storm) {
    @name.add_unique((storm.season, unicode.name_key(storm.name)))
    @season.add(storm.season)
    @status.add(storm.status.name)
  }
}

pub type State {
  // This has one row at most. It's a table because every change would copy a plain field.
  rulebooks: store.Table<Text, Rulebook> = store.Table(),
  pub readonly storms: store.Table<Text, Storm, store.InMemory, StormIndexes> = store.Table(),

  // by storm, the time of the observation, and the order of logging
  pub readonly positions: store.Table<(Text, Minute, Int), Position> = store.Table(),
  // by storm and number
  pub readonly bulletins: store.Table<(Text, Int), Bulletin> = store.Table(),
  pub readonly missed: store.Table<(Text, Int), Run> = store.Table(),  // by storm, in order

  // by storm, the bulletin's number, and the correction's own, which starts at 1
  pub readonly corrections: store.Table<(Text, Int, Int), Correction> = store.Table(),

  // both by storm and the excuse's number
  pub readonly excuses: store.Table<(Text, Int), Excuse> = store.Table(),
  pub readonly revocations: store.Table<(Text, Int), Revocation> = store.Table(),

  // By storm and the handover's number. They aren't in the storm, which most changes write whole.
  pub readonly releases: store.Table<(Text, Int), Release> = store.Table(),
}

pub State is store.Tables

pub const database = saved_state.Database<State>.new()

const current = "current"
const max_open_storms = 200
const max_corrections = 100

pub fn State.rulebook(self) -> Rulebook? { @rulebooks.get(current) }

pub fn State.rules_in_force(self) -> Rulebook {
  @rulebook() else fail error.conflict("A supervisor has to set the rulebook first.", "no_rulebook")
}

pub fn State.set_rulebook(edit self, rules: Rulebook, now: Minute) {
  claim @rulebooks.row(current) == some(rules) and @follows_rulebook()

  known_types = @rulebook()?.bulletin_types.map(each => each.id) else []
  added_types = rules.bulletin_types.map(each => each.id).filter(id => not known_types.has(id))
  @rulebooks.put(current, rules)
  ids = @storms.all_with_key(it => it.status, Status.active.name).keys()
  prove every i in 0..ids.size, j in 0..i { ids[i] != ids[j] }
  for done, id in ids {
    invariant every i in done..ids.size {
      identical(@storms.row(ids[i]), (old @storms).row(ids[i]))
    }

    invariant every key: Text {
      if (old @storms).row(key) is some(was) {
        @storms.row(key) is some(storm) and storm.keeps_deadlines(was, now)
      }
    }

    invariant every key: Text {
      if @storms.row(key) is some(storm) { storm.follows(rules) or ids[done..].has(key) }
    }

    _ = @storms.update(id, storm => storm.adopt(rules, added_types, now))
  }
}

pub fn State.storm(self, id: Str) -> Storm { error.found(@storms.get(id)) }

pub fn State.open_storms(self) -> List<(Text, Storm)> {
  @storms.all_with_key(it => it.status, Status.active.name).to_list()
}

pub fn State.storms_of_season(self, season: Str) -> List<(Text, Storm)> {
  @storms.all_with_key(it => it.season, season).to_list()
}

pub fn State.open_storm(edit self, id: Str, name: Name, season: Slug, position: Position) {
  storm = Storm(name, season, position, @rules_in_force())
  @check_name(id, storm)
  @storms.insert(id, storm)
  @add_to_track(id, position)
}

pub fn State.reopen_storm(edit self, id: Str, position: Position) {
  var storm = @storm(id)
  storm.reopen(position, @recent_track(id, position), @rules_in_force())
  @storms.put(id, storm)
  @add_to_track(id, position)
}

pub fn State.rename_storm(edit self, id: Str, name: Name) {
  var storm = @storm(id)
  storm.rename(name)
  @check_name(id, storm)
  @storms.put(id, storm)
}

fn State.check_name(self, id: Str, storm: Storm) {
  if @storms.has_conflict(id, storm) {
    fail error.conflict("That season already has a storm of that name.", "name_taken")
  }
}

pub fn State.log_position(edit self, id: Str, position: Position) {
  var storm = @storm(id)
  storm.move_to(position, @recent_track(id, position), @rules_in_force())
  @storms.put(id, storm)
  @add_to_track(id, position)
}

// The positions that a new one's wind may be compared with.
fn State.recent_track(self, id: Str, position: Position) -> List<Position> {
  since = position.observed_at - sudden.max_window_hours * 60
  @positions.all().under(id).from((id, since)).values()
}

fn State.add_to_track(edit self, id: Str, position: Position) {
  @positions.insert((id, position.observed_at, @positions.count_under(id)), position)
}

pub fn State.set_warning(edit self, id: Str, zone: Slug, level: WarningLevel, now: Minute) {
  var storm = @storm(id)
  storm.set_warning(zone, level, @rules_in_force(), now)
  @storms.put(id, storm)
}

pub fn State.lift_warning(edit self, id: Str, zone: Slug, now: Minute) {
  var storm = @storm(id)
  storm.lift_warning(zone, @rules_in_force(), now)
  @storms.put(id, storm)
}

// Returns the bulletin's number.
pub fn State.issue_bulletin(edit self, id: Str, issue: Issue) -> Int {
  claim if succeeds { finals_come_last(old self, self) }

  var storm = @storm(id)
  ends_series = issue.final_for == some(:series)
  last_of_type = if ends_series { @last_issued_at(id, issue.bulletin_type) } else { none }
  (bulletin, missed) = storm.issue(issue, @rules_in_force(), last_of_type)
  @storms.put(id, storm)
  @bulletins.insert((id, storm.last_number), bulletin)
  @record_missed(id, missed)
  storm.last_number
}

fn State.last_issued_at(self, id: Str, type_id: Str) -> Minute? {
  claim every number: Int {
    if @bulletins.row((id, number)) is some(bulletin) and bulletin.bulletin_type == type_id {
      result is some(last) and bulletin.issued_at <= last
    }
  }

  var latest: Minute? = none
  for row in @bulletins.all().under(id) {
    invariant every number: Int {
      if not _rest.rows_left().has((id, number))
          and @bulletins.row((id, number)) is some(bulletin)
          and bulletin.bulletin_type == type_id {
        latest is some(last) and bulletin.issued_at <= last
      }
    }

    (is_of_type, at) = row.read(each => (each.bulletin_type == type_id, each.issued_at))
    if is_of_type { latest = max(latest else at, at) }
  }

  latest
}

// A correction satisfies no deadline and takes no number: all else stays as it was.
pub fn State.correct_bulletin(edit self, id: Str, number: Int, correction: Correction) {
  claim identical(self, State { ..old self, corrections: @corrections })

  if not @bulletins.has((id, number)) { fail error.not_found() }
  count = @corrections.count_under((id, number))
  if count >= max_corrections {
    fail error.conflict("That bulletin has too many corrections.", "too_many_corrections")
  }

  @corrections.insert((id, number, count + 1), correction)
}

pub fn State.receive_handover(edit self, id: Str, center: Slug, stamp: Stamp) {
  var storm = @storm(id)
  storm.receive_handover(center, @rules_in_force(), stamp)
  @storms.put(id, storm)
}

pub fn State.offer_handover(edit self, id: Str, center: Slug, stamp: Stamp) {
  var storm = @storm(id)
  storm.offer_handover(center, @rules_in_force(), stamp)
  @storms.put(id, storm)
}

pub fn State.cancel_handover(edit self, id: Str, number: Int, stamp: Stamp) {
  var storm = @storm(id)
  spec was = storm.handovers
  storm.cancel_handover(number, stamp)
  prove keeps_answers(was, storm.handovers, stamp.at)
  @storms.put(id, storm)
}

pub fn State.acknowledge_handover(edit self, id: Str, number: Int, acceptance: Acceptance) {
  claim if succeeds { new_acceptance(old self, self, id) == some(acceptance) }
  claim if succeeds { hands_over_fairly(old self, self) }
  claim if succeeds {
    handover_releases_fairly(old self, self, acceptance.logged.at)
  }

  var storm = @storm(id)
  Unmet { missed, released } = storm.acknowledge_handover(number, acceptance)
  @storms.put(id, storm)
  if not released.is_empty() { @releases.insert((id, number), Release { runs: released }) }
  @record_missed(id, missed)
}

fn State.record_missed(edit self, id: Str, missed: [Run]) {
  claim every type_id: Text, kind: Kind, deadline: Int {
    if is_listed(missed, type_id, kind, deadline) {
      is_newly_missed(old self, self, id, type_id, kind, deadline)
    }
  }

  claim every key: (Text, Int) {
    if (old @missed).row(key) is none and @missed.row(key) is some(row) {
      key.0 == id and missed.has(row)
    }
  }

  for done, each in missed {
    invariant every key: (Text, Int) {
      if (old @missed).row(key) is some(row) { @missed.row(key) == some(row) }
    }

    invariant every saved in missed[..done] {
      any index: Int {
        (old @missed).row((id, index)) is none and @missed.row((id, index)) == some(saved)
      }
    }

    @missed.insert((id, @missed.count_under(id)), each)
  }
}

pub State is saved_state.Stored {
  keeps_members = true

  // If a change breaks one of these, nothing is saved.
  fn rules(before: State, after: State, edit tx: Tx) {
    // A new table won't compile until it's listed here.
    State {
      rulebooks,
      storms,
      positions,
      bulletins,
      missed,
      corrections,
      excuses,
      revocations,
      releases,
    } = after

    is_supervisor = tx.role >= Role.supervisor.rank
    by_supervisor = rulebooks.all_changes(before.rulebooks, (_, _, _) => is_supervisor)
    kept_rulebook = tx.keeps_rule("only a supervisor changes the rulebook", by_supervisor)
    proved require kept_rulebook

    is_ruled_by_supervisor = excuses.all_changes(before.excuses, (_, _, _) => is_supervisor)
      and revocations.all_changes(before.revocations, (_, _, _) => is_supervisor)
    kept_excuses = tx.keeps_rule("only a supervisor excuses or revokes", is_ruled_by_supervisor)
    proved require kept_excuses

    is_only_added = positions.all_old_rows(before.positions, _ => false)
      and bulletins.all_old_rows(before.bulletins, _ => false)
      and missed.all_old_rows(before.missed, _ => false)
      and corrections.all_old_rows(before.corrections, _ => false)
      and excuses.all_old_rows(before.excuses, _ => false)
      and revocations.all_old_rows(before.revocations, _ => false)
      and releases.all_old_rows(before.releases, _ => false)
    kept_log = tx.keeps_rule("what was logged is never edited or removed", is_only_added)
    proved require kept_log

    is_numbered = bulletins.all_changes(before.bulletins, ((id, number), _, _) => {
      number == before.last_number(id) + 1 and number == after.last_number(id)
    })

    is_counted = storms.all_changes(before.storms, (id, _, _) => {
      last = after.last_number(id)
      last == before.last_number(id)
        or (last > before.last_number(id) and bulletins.has((id, last)))
    })

    kept_numbers = tx.keeps_rule("bulletin numbers have no gaps", is_numbered and is_counted)
    proved require kept_numbers

    corrects_alone = corrections.all_changes(before.corrections, (_, _, _) => false)
      or storms.all_changes(before.storms, (_, _, _) => false)
    kept_storms = tx.keeps_rule("a correction changes no storm", corrects_alone)
    proved require kept_storms

    now = minute_of(tx.now)
    is_still_owed = storms.all_changes(before.storms, (id, was, storm) => {
      new_excuse = excuses.get((id, before.excuses.count_under(id) + 1))
      was is none
        or (was is some(earlier)
          and storm is some(later)
          and after.keeps_deadlines(id, earlier, later, new_excuse?.range, now))
    })

    tx.guard_rule(
      "only a bulletin, a handover or an excuse moves a deadline back or ends it",
      is_still_owed,
    )

    are_answers_true = storms.all_changes(before.storms, (_, was, storm) => {
      keeps_answers(was?.handovers else [], storm?.handovers else [], now)
    })

    kept_answers = tx.keeps_rule("a handover's times are in order, and are kept", are_answers_true)
    proved require kept_answers

    is_owing = storms.all_new_values(
      before.storms,
      storm => (storm.status is :active, storm.series.is_empty()),
      ((is_active, is_empty)) => is_active != is_empty,
    )
    tx.guard_rule("a storm owes bulletins for just as long as it's open", is_owing)

    tx.guard_rule(
      "there's a limit on open storms",
      storms.count_by(it => it.status, Status.active.name) <= max_open_storms,
      message: "Too many storms are open.",
    )

    if not tx.skips_proof {
      proved require postpones_nothing(before, after, now)
      proved require loses_nothing(before, after, now)
      proved require blames_fairly(before, after, now)
      proved require releases_fairly(before, after, now)
      proved require finals_come_last(before, after)
      proved require hands_over_fairly(before, after)
      proved require handover_releases_fairly(before, after, now)
      proved require excuses_fairly(before, after, now)
      proved require revokes_fairly(before, after, now)
      proved require if before.follows_rulebook() { after.follows_rulebook() }
      proved require if before.keeps_pace(now) { after.keeps_pace(now) }
    }
  }
}

fn State.last_number(self, id: Str) -> Int { @storms.get(id)?.last_number else 0 }

fn State.keeps_deadlines(
  self,
  id: Str,
  was: Storm,
  storm: Storm,
  excused: Range?,
  now: Minute,
) -> Bool {
  is_handed_over = was.pending_handover() is not none
    and storm.handovers.last()?.progress is some(:acknowledged(_))
  if is_handed_over { return true }

  new_bulletin = @bulletins.get((id, was.last_number + 1))
  if new_bulletin is some(bulletin) and bulletin.final_for == some(:storm) { return true }
  was.series.all((type_id, earlier) => {
    own_bulletin = if new_bulletin?.bulletin_type == type_id { new_bulletin } else { none }
    match storm.series.get(type_id) {
      some(series) if excused is some(range) and range.bulletin_type == type_id => {
        is_same_outside(series, earlier, range, now)
      }
      some(series) => own_bulletin is not none or is_no_later(series, earlier, now)
      none => own_bulletin?.final_for is not none
    }
  })
}

fn is_same_outside(series: Series, was: Series, range: Range, now: Minute) -> Bool {
  match range.kind {
    :routine => series.special == was.special
      and series.timetable.is_same_outside(was.timetable, range.due, range.end_of_past(now))
    :special =>
      series.timetable == was.timetable and series.calls_outside(range) == was.calls_outside(range)
  }
}

fn is_no_later(series: Series, was: Series, now: Minute) -> Bool {
  claim if result { series.is_no_later_than(was, now) }

  if not series.timetable.keeps_deadlines(was.timetable, now) { return false }
  earlier = was.special else return true
  series.special is some(special) and min(now, earlier.due()) <= special.due() <= earlier.due()
}

// No handover is removed, or added with its answer. Only one that's waiting changes, by getting an
// answer that's stamped `now`, and it's accepted between its offer and then.
fn keeps_answers(was: [Handover], handovers: [Handover], now: Minute) -> Bool {
  handovers.size >= was.size
    and every index in 0..was.size { keeps_answer(was[index], handovers[index], now) }
    and handovers[was.size..].all(handover => handover.progress is :offered | :received)
}

fn keeps_answer(was: Handover, handover: Handover, now: Minute) -> Bool {
  if handover == was { return true }
  is_same_offer = Handover { ..handover, progress: :offered } == was
  is_same_offer and match handover.progress {
    :acknowledged(acceptance) =>
      was.logged.at <= acceptance.at <= now and acceptance.logged.at == now
    :canceled(logged) => logged.at == now
    :offered | :received => false
  }
}
