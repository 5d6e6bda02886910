// A season's record of late and missing bulletins, and of deadlines that were released or excused.
// ending.stet explains the three places that a released deadline comes from.
import json { Json }
import ./bulletin { Bulletin }
import ./cycle { Span }
import ./ending { Ending, ending_of }
import ./excuse { Coverage, Source }
import ./minutes { Minute }
import ./run { is_listed, Kind, Run }
import ./state { State }
import ./storm { Storm }

// While a run of missing bulletins is still owed, a late one can meet the last of its deadlines.
pub type Outcome =
  | late(number: Int, issued_at: Minute)
  | missing(deadlines: Span, is_still_owed: Bool)
  | released(deadlines: Span, by: Ending)
  | excused(deadlines: Span, excuse: Int, was: Was)

// What an excused deadline would otherwise be.
pub type Was = late(number: Int, issued_at: Minute) | missing | upcoming

pub data Lapse {
  due: Minute,
  storm_id: Text,
  storm: Text,
  desk: Text,
  bulletin_type: Text,
  kind: Kind,
  outcome: Outcome,
}

pub data Totals is Json {
  on_time: Int = 0,
  late: Int = 0,
  missing: Int = 0,
  released: Int = 0,
  excused: Int = 0,
}

fn Totals.add(edit self, outcome: Outcome) {
  match outcome {
    :late(_, _) => @late += 1
    :missing(deadlines, _) => @missing += deadlines.count()
    :released(deadlines, _) => @released += deadlines.count()
    :excused(deadlines, _, _) => @excused += deadlines.count()
  }
}

pub type Record {
  pub readonly totals: Totals = Totals {},
  pub readonly by_desk: Map<Text, Totals> = Map(),
  pub readonly lapses: List<Lapse> = [],
}
  claim @totals.late == @lapses.sum(lapse => lapse.late_count())
  claim @totals.missing == @lapses.sum(lapse => lapse.missing_count())
  claim @totals.released == @lapses.sum(lapse => lapse.released_count())
  claim @totals.excused == @lapses.sum(lapse => lapse.excused_count())
  claim every desk: Text {
    (@by_desk.get(desk)?.late else 0)
      == @lapses.sum(lapse => if lapse.desk == desk { lapse.late_count() } else { 0 })
  }
  claim every desk: Text {
    (@by_desk.get(desk)?.missing else 0)
      == @lapses.sum(lapse => if lapse.desk == desk { lapse.missing_count() } else { 0 })
  }
  claim every desk: Text {
    (@by_desk.get(desk)?.released else 0)
      == @lapses.sum(lapse => if lapse.desk == desk { lapse.released_count() } else { 0 })
  }
  claim every desk: Text {
    (@by_desk.get(desk)?.excused else 0)
      == @lapses.sum(lapse => if lapse.desk == desk { lapse.excused_count() } else { 0 })
  }

// Returns none if the season has no storm. The lapses are in the order that they were due.
pub fn record_of(state: State, season: Str, now: Minute) -> Record? {
  claim every id: Text, charge: Charge {
    (result is some(record) and record.shows(id, charge))
      == (state.storms.row(id) is some(storm)
        and storm.season == season
        and charge.is_true(state, id, storm, now))
  }

  ids = state.storm_ids_of_season(season)
  if ids.is_empty() { return none }

  var record = Record {}
  for done, id in ids {
    invariant every other: Text, charge: Charge {
      record.shows(other, charge)
        == (ids[..done].has(other)
          and state.storms.row(other) is some(storm)
          and charge.is_true(state, other, storm, now))
    }

    _ = state.storms.read(id, storm => record.add_storm(state, id, storm, now))
  }

  spec unsorted = record
  prove every id: Text, charge: Charge {
    record.shows(id, charge)
      == (state.storms.row(id) is some(storm)
        and storm.season == season
        and charge.is_true(state, id, storm, now))
  }

  record.lapses.sort_by(lapse => lapse.due)
  prove every id: Text, charge: Charge { record.shows(id, charge) == unsorted.shows(id, charge) }
  record
}

fn Record.add_storm(edit self, state: State, id: Str, storm: Storm, now: Minute) {
  proved require state.storms.row(id) == some(storm)

  claim @adds(old self, id, charge => charge.is_true(state, id, storm, now))

  coverage = state.coverage(id)
  @add_saved_bulletins(state, id, storm, coverage)
  @add_saved_missed(state, id, storm, coverage, state.endings(id, storm))
  @add_overdue(id, storm, now)
  @add_called_off(state, id, storm)
  @add_saved_releases(state, id, storm)
}

fn Record.add_saved_bulletins(edit self, state: State, id: Str, storm: Storm, coverage: Coverage) {
  proved require state.has_coverage(id, coverage)

  claim @adds(old self, id, charge => charge.is_in_a_bulletin(state, id))

  for row in state.bulletins.all().under(id) {
    invariant @adds(old self, id, charge => any number: Int {
      not _rest.rows_left().has((id, number)) and charge.is_in_bulletin(state, id, number)
    })

    (number, bulletin) = (row.key().1, row.value())
    @add_met(id, storm, number, bulletin, coverage)
    @add_released(id, storm, bulletin.released, Ending.of_final(number, bulletin))
  }
}

fn Record.add_saved_missed(
  edit self,
  state: State,
  id: Str,
  storm: Storm,
  coverage: Coverage,
  endings: [Ending],
) {
  proved require state.has_coverage(id, coverage) and state.has_endings(id, endings)

  claim @adds(old self, id, charge => charge.was_missed(state, id))

  for row in state.missed.all().under(id) {
    invariant @adds(old self, id, charge => any index: Int {
      not _rest.rows_left().has((id, index)) and charge.is_in_missed_row(state, id, index)
    })

    (source, missed) = (Source.missed(row.key().1), row.value())
    ended_by = ending_of(missed, endings)
    prove every deadline: Int {
      state.is_released(id, source, deadline)
        == (ended_by is some(ending) and ending.at <= deadline)
    }

    spec was = self
    match ended_by {
      some(ending) => @add_ended_parts(id, storm, source, missed, coverage, ending)
      none => @add_unexcused_parts(id, storm, source, missed, coverage)
    }

    @add_excused_parts(id, storm, source, missed, coverage)
    prove @adds(was, id, charge => charge.is_in_missed_row(state, id, row.key().1))
  }
}

// What no excuse covers is missing until the ending took effect, and released from then on.
fn Record.add_ended_parts(
  edit self,
  id: Str,
  storm: Storm,
  source: Source,
  missed: Run,
  coverage: Coverage,
  ending: Ending,
) {
  claim @adds(old self, id, charge => {
    is_in_run = if charge.deadline < ending.at {
      charge.is_missed_in(missed)
    } else {
      charge.is_released_in([missed])
    }

    is_in_run and not coverage.has(source, charge.deadline)
  })

  owed = missed.deadlines.between(missed.deadlines.from, ending.at)
  @add_unexcused_parts(id, storm, source, Run { ..missed, deadlines: owed }, coverage)
  released = coverage.unexcused(source, missed.deadlines.starting_at(ending.at))
  @add_released(id, storm, released.map(deadlines => Run { ..missed, deadlines }), ending)
}

fn Record.add_unexcused_parts(
  edit self,
  id: Str,
  storm: Storm,
  source: Source,
  missed: Run,
  coverage: Coverage,
) {
  claim @adds(old self, id, charge => {
    charge.is_missed_in(missed) and not coverage.has(source, charge.deadline)
  })

  runs = coverage.unexcused(source, missed.deadlines)
  for done, deadlines in runs {
    invariant @adds(old self, id, charge => any run in runs[..done] {
      charge.is_missed_in(Run { ..missed, deadlines: run })
    })

    @add_missed(id, storm, Run { ..missed, deadlines }, is_still_owed: false)
  }
}

fn Record.add_excused_parts(
  edit self,
  id: Str,
  storm: Storm,
  source: Source,
  missed: Run,
  coverage: Coverage,
) {
  claim @adds(old self, id, charge => {
    charge.is_excused_in(missed) and coverage.has(source, charge.deadline)
  })

  covers = coverage.of(source)
  for done, cover in covers {
    invariant @adds(old self, id, charge => {
      charge.is_excused_in(missed)
        and any each in covers[..done] { each.deadlines.surrounds(charge.deadline) }
    })

    deadlines = missed.deadlines.between(cover.deadlines.from, cover.deadlines.until)
    @add_excused(id, storm, Run { ..missed, deadlines }, cover.excuse, was: :missing)
  }
}

fn Record.add_overdue(edit self, id: Str, storm: Storm, now: Minute) {
  claim @adds(old self, id, charge => charge.is_overdue(storm, now))

  overdue = storm.overdue(now)
  for done, missed in overdue {
    invariant @adds(old self, id, charge => any each in overdue[..done] {
      charge.is_missed_in(each)
    })

    @add_missed(id, storm, missed, is_still_owed: true)
  }

  prove every charge: Charge {
    charge.is_overdue(storm, now)
      == (charge.status is :missing
        and is_listed(overdue, charge.bulletin_type, charge.kind, charge.deadline))
  }
}

fn Record.add_called_off(edit self, state: State, id: Str, storm: Storm) {
  claim @adds(old self, id, charge => charge.was_called_off(state, id))

  for row in state.excuses.all().under(id) {
    invariant @adds(old self, id, charge => any number: Int {
      not _rest.rows_left().has((id, number)) and charge.is_called_off_by(state, id, number)
    })

    (number, excuse) = (row.key().1, row.value())
    if excuse.upcoming is some(upcoming) and not state.is_revoked(id, number) {
      run = Run {
        bulletin_type: excuse.range.bulletin_type,
        desk: upcoming.desk,
        kind: :special,
        deadlines: Span.only(upcoming.special.due()),
      }

      @add_excused(id, storm, run, number, was: :upcoming)
    }
  }
}

fn Record.add_saved_releases(edit self, state: State, id: Str, storm: Storm) {
  claim @adds(old self, id, charge => charge.was_handed_over(state, id))

  for row in state.releases.all().under(id) {
    invariant @adds(old self, id, charge => any number: Int {
      not _rest.rows_left().has((id, number)) and charge.is_released_by_handover(state, id, number)
    })

    number = row.key().1
    acceptance = storm.handovers[number - 1].acceptance()
      else panic("only an acknowledged handover releases deadlines")
    @add_released(id, storm, row.value().runs, Ending.of_handover(number, acceptance))
  }
}

fn Record.add_met(
  edit self,
  id: Str,
  storm: Storm,
  number: Int,
  bulletin: Bulletin,
  coverage: Coverage,
) {
  claim @adds(old self, id, charge => {
    charge.is_late_in(bulletin, coverage.has(:met(number, charge.kind), charge.deadline))
  })

  for done, met in bulletin.met {
    invariant @adds(old self, id, charge => {
      is_excused = coverage.has(:met(number, charge.kind), charge.deadline)
      charge.is_late_in(Bulletin { ..bulletin, met: bulletin.met[..done] }, is_excused)
    })

    if bulletin.minutes_late(met) == 0 {
      @add_on_time(bulletin.desk)
      continue
    }

    Bulletin { bulletin_type, desk, issued_at, .. } = bulletin
    run = Run { bulletin_type, desk, kind: met.kind, deadlines: Span.only(met.due) }
    match coverage.find(:met(number, met.kind), met.due) {
      some(excuse) => @add_excused(id, storm, run, excuse, was: :late(number, issued_at))
      none => @add_lapse(id, storm, run, :late(number, issued_at))
    }
  }
}

fn Record.add_released(edit self, id: Str, storm: Storm, runs: [Run], ending: Ending) {
  claim @adds(old self, id, charge => charge.is_released_in(runs))

  for done, run in runs {
    invariant @adds(old self, id, charge => charge.is_released_in(runs[..done]))

    @add_lapse(id, storm, run, :released(run.deadlines, ending))
  }
}

fn Record.add_missed(edit self, id: Str, storm: Storm, missed: Run, is_still_owed: Bool) {
  claim @adds(old self, id, charge => charge.is_missed_in(missed))

  @add_lapse(id, storm, missed, :missing(missed.deadlines, is_still_owed))
}

fn Record.add_excused(edit self, id: Str, storm: Storm, run: Run, excuse: Int, was: Was) {
  claim @adds(old self, id, charge => charge.is_excused_in(run))

  @add_lapse(id, storm, run, :excused(run.deadlines, excuse, was))
}

fn Record.add_lapse(edit self, id: Str, storm: Storm, take run: Run, take outcome: Outcome) {
  @totals.add(outcome)
  @by_desk.get_or_insert(run.desk, Totals {}).add(outcome)
  Run { bulletin_type, desk, kind, deadlines } = take run
  due = deadlines.first()
  @lapses.push(Lapse { due, storm_id: id, storm: storm.name, desk, bulletin_type, kind, outcome })
}

// A deadline that was met on time is counted, but isn't listed.
fn Record.add_on_time(edit self, desk: Str) {
  @totals.on_time += 1
  @by_desk.get_or_insert(desk, Totals {}).on_time += 1
}

// ## Terms for the claims

spec fn Lapse.late_count(self) -> Int {
  if @outcome is :late(_, _) { 1 } else { 0 }
}

spec fn Lapse.missing_count(self) -> Int {
  if @outcome is :missing(deadlines, _) { deadlines.size() } else { 0 }
}

spec fn Lapse.released_count(self) -> Int {
  if @outcome is :released(deadlines, _) { deadlines.size() } else { 0 }
}

spec fn Lapse.excused_count(self) -> Int {
  if @outcome is :excused(deadlines, _, _) { deadlines.size() } else { 0 }
}

type Status = late | missing | released | excused

// What may be said of one deadline of a storm.
data Charge { bulletin_type: Text, kind: Kind, deadline: Int, status: Status }

spec fn Lapse.shows(self, id: Str, charge: Charge) -> Bool {
  is_same = match @outcome {
    :late(_, _) => charge.status is :late and @due == charge.deadline
    :missing(deadlines, _) => charge.status is :missing and deadlines.has(charge.deadline)
    :released(deadlines, _) => charge.status is :released and deadlines.has(charge.deadline)
    :excused(deadlines, _, _) => charge.status is :excused and deadlines.has(charge.deadline)
  }

  is_same and @storm_id == id and @bulletin_type == charge.bulletin_type and @kind == charge.kind
}

spec fn Record.shows(self, id: Str, charge: Charge) -> Bool {
  any lapse in @lapses { lapse.shows(id, charge) }
}

spec fn Charge.is_late_in(self, bulletin: Bulletin, is_excused: Bool) -> Bool {
  (if is_excused { @status is :excused } else { @status is :late })
    and bulletin.meets(@bulletin_type, @kind, @deadline)
    and @deadline < bulletin.issued_at
}

spec fn Charge.is_released_in(self, runs: [Run]) -> Bool {
  @status is :released and is_listed(runs, @bulletin_type, @kind, @deadline)
}

spec fn Charge.is_missed_in(self, missed: Run) -> Bool {
  @status is :missing and missed.lists(@bulletin_type, @kind, @deadline)
}

spec fn Charge.is_excused_in(self, run: Run) -> Bool {
  @status is :excused and run.lists(@bulletin_type, @kind, @deadline)
}

spec fn Charge.is_in_bulletin(self, state: State, id: Str, number: Int) -> Bool {
  is_excused = state.is_excused(id, :met(number, @kind), @deadline)
  state.bulletins.row((id, number)) is some(bulletin)
    and (@is_late_in(bulletin, is_excused) or @is_released_in(bulletin.released))
}

spec fn Charge.is_in_missed_row(self, state: State, id: Str, index: Int) -> Bool {
  is_excused = state.is_excused(id, :missed(index), @deadline)
  state.missed.row((id, index)) is some(missed)
    and if is_excused {
      @is_excused_in(missed)
    } else if state.is_released(id, :missed(index), @deadline) {
      @is_released_in([missed])
    } else {
      @is_missed_in(missed)
    }
}

spec fn Charge.is_called_off_by(self, state: State, id: Str, number: Int) -> Bool {
  @status is :excused
    and @kind is :special
    and state.standing_excuse(id, number) is some(excuse)
    and excuse.range.bulletin_type == @bulletin_type
    and excuse.upcoming is some(upcoming)
    and upcoming.special.due() == @deadline
}

spec fn Charge.is_released_by_handover(self, state: State, id: Str, number: Int) -> Bool {
  state.releases.row((id, number)) is some(release) and @is_released_in(release.runs)
}

spec fn Charge.is_in_a_bulletin(self, state: State, id: Str) -> Bool {
  any number: Int { @is_in_bulletin(state, id, number) }
}

spec fn Charge.was_missed(self, state: State, id: Str) -> Bool {
  any index: Int { @is_in_missed_row(state, id, index) }
}

spec fn Charge.was_called_off(self, state: State, id: Str) -> Bool {
  any number: Int { @is_called_off_by(state, id, number) }
}

spec fn Charge.was_handed_over(self, state: State, id: Str) -> Bool {
  any number: Int { @is_released_by_handover(state, id, number) }
}

spec fn Charge.is_overdue(self, storm: Storm, now: Int) -> Bool {
  @status is :missing and storm.owes(@bulletin_type, @kind, @deadline) and @deadline < now
}

spec fn Charge.is_true(self, state: State, id: Str, storm: Storm, now: Int) -> Bool {
  @is_in_a_bulletin(state, id)
    or @was_missed(state, id)
    or @is_overdue(storm, now)
    or @was_called_off(state, id)
    or @was_handed_over(state, id)
}

// This shows what `was` did, and these charges against one storm, and nothing else.
spec fn Record.adds(self, was: Record, id: Str, is_added: fn(Charge) -> Bool) -> Bool {
  every other: Text, charge: Charge {
    @shows(other, charge) == (was.shows(other, charge) or (other == id and is_added(charge)))
  }
}
