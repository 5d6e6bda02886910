// The rules that every change to the stored data has to pass.
part of state

const max_open_storms = 200

pub State is saved_state.Stored {
  keeps_members = true

  // If a change breaks one of these, nothing is saved.
  fn rules(before: State, after: State, edit tx: Tx) {
    now = minute_of(tx.now)
    is_supervisor = tx.role >= Role.supervisor.rank

    // These are proved of every route, and are checked as it runs too.
    kept_rulebook = tx.keeps_rule(
      "only a supervisor changes the rulebook",
      is_supervisor or leaves_rulebook(before, after),
    )
    proved require kept_rulebook

    kept_excuses = tx.keeps_rule(
      "only a supervisor excuses or revokes",
      is_supervisor or leaves_excuses(before, after),
    )
    proved require kept_excuses

    kept_log = tx.keeps_rule("what was logged is never edited or removed", only_adds(before, after))
    proved require kept_log

    kept_numbers = tx.keeps_rule("bulletin numbers have no gaps", numbers_in_order(before, after))
    proved require kept_numbers

    kept_storms = tx.keeps_rule("a correction changes no storm", corrects_alone(before, after))
    proved require kept_storms

    kept_answers = tx.keeps_rule(
      "a handover's times are in order, and are kept",
      keeps_handovers(before, after, now),
    )
    proved require kept_answers

    // These are checked as it runs.
    tx.guard_rule(
      "only a bulletin, a handover or an excuse moves a deadline back or ends it",
      moves_deadlines_for_cause(before, after, now),
    )

    tx.guard_rule(
      "a storm owes bulletins for just as long as it's open",
      owes_while_open(before, after),
    )

    tx.guard_rule(
      "there's a limit on open storms",
      after.storms.count_by(it => it.status, Status.active.name) <= max_open_storms,
      message: "Too many storms are open.",
    )

    // These, from promises.stet, are only proved.
    if not tx.skips_proof {
      proved require postpones_nothing(before, after, now)
      proved require loses_nothing(before, after, now)
      proved require blames_fairly(before, after, now)
      proved require releases_fairly(before, after, now)
      proved require finals_come_last(before, after)
      proved require hands_over_fairly(before, after)
      proved require handover_releases_fairly(before, after, now)
      proved require excuses_fairly(before, after, now)
      proved require revokes_fairly(before, after, now)
      proved require if before.follows_rulebook() { after.follows_rulebook() }
      proved require if before.keeps_pace(now) { after.keeps_pace(now) }
    }
  }
}

fn leaves_rulebook(before: State, after: State) -> Bool {
  after.rulebooks.all_changes(before.rulebooks, (_, _, _) => false)
}

fn leaves_excuses(before: State, after: State) -> Bool {
  after.excuses.all_changes(before.excuses, (_, _, _) => false)
    and after.revocations.all_changes(before.revocations, (_, _, _) => false)
}

fn only_adds(before: State, after: State) -> Bool {
  // A new table won't compile until it's listed here.
  State {
    rulebooks: _,
    storms: _,
    positions,
    bulletins,
    missed,
    corrections,
    excuses,
    revocations,
    releases,
  } = after

  positions.all_old_rows(before.positions, _ => false)
    and bulletins.all_old_rows(before.bulletins, _ => false)
    and missed.all_old_rows(before.missed, _ => false)
    and corrections.all_old_rows(before.corrections, _ => false)
    and excuses.all_old_rows(before.excuses, _ => false)
    and revocations.all_old_rows(before.revocations, _ => false)
    and releases.all_old_rows(before.releases, _ => false)
}

fn numbers_in_order(before: State, after: State) -> Bool {
  is_numbered = after.bulletins.all_changes(before.bulletins, ((id, number), _, _) => {
    number == before.last_number(id) + 1 and number == after.last_number(id)
  })

  is_numbered and after.storms.all_changes(before.storms, (id, _, _) => {
    last = after.last_number(id)
    last == before.last_number(id)
      or (last > before.last_number(id) and after.bulletins.has((id, last)))
  })
}

fn State.last_number(self, id: Str) -> Int { @storms.read(id, storm => storm.last_number) else 0 }

fn corrects_alone(before: State, after: State) -> Bool {
  after.corrections.all_changes(before.corrections, (_, _, _) => false)
    or after.storms.all_changes(before.storms, (_, _, _) => false)
}

fn owes_while_open(before: State, after: State) -> Bool {
  after.storms.all_new_values(
    before.storms,
    storm => (storm.status is :active, storm.series.is_empty()),
    ((is_active, is_empty)) => is_active != is_empty,
  )
}

// ## Deadlines

fn moves_deadlines_for_cause(before: State, after: State, now: Minute) -> Bool {
  after.storms.all_changes(before.storms, (id, was, storm) => {
    new_excuse = after.excuses.get((id, before.excuses.count_under(id) + 1))
    was is none
      or (was is some(earlier)
        and storm is some(later)
        and after.explains_deadlines(id, earlier, later, new_excuse?.range, now))
  })
}

// Each type that `was` owed keeps its deadlines, unless a handover, a bulletin or an excuse in the
// same change explains why it doesn't.
fn State.explains_deadlines(
  self,
  id: Str,
  was: Storm,
  storm: Storm,
  excused: Range?,
  now: Minute,
) -> Bool {
  is_handed_over = was.pending_handover() is not none
    and storm.handovers.last()?.progress is some(:acknowledged(_))
  if is_handed_over { return true }

  new_bulletin = @bulletins.get((id, was.last_number + 1))
  if new_bulletin is some(bulletin) and bulletin.final_for == some(:storm) { return true }
  was.series.all((type_id, earlier) => {
    own_bulletin = if new_bulletin?.bulletin_type == type_id { new_bulletin } else { none }
    match storm.series.get(type_id) {
      some(series) if excused is some(range) and range.bulletin_type == type_id => {
        is_same_outside(series, earlier, range, now)
      }
      some(series) => own_bulletin is not none or is_no_later(series, earlier, now)
      none => own_bulletin?.final_for is not none
    }
  })
}

fn is_same_outside(series: Series, was: Series, range: Range, now: Minute) -> Bool {
  match range.kind {
    :routine => series.special == was.special
      and series.timetable.is_same_outside(was.timetable, range.due, range.end_of_past(now))
    :special =>
      series.timetable == was.timetable and series.calls_outside(range) == was.calls_outside(range)
  }
}

fn is_no_later(series: Series, was: Series, now: Minute) -> Bool {
  claim if result { series.is_no_later_than(was, now) }

  if not series.timetable.keeps_deadlines(was.timetable, now) { return false }
  earlier = was.special else return true
  series.special is some(special) and min(now, earlier.due()) <= special.due() <= earlier.due()
}

// ## Handovers

fn keeps_handovers(before: State, after: State, now: Minute) -> Bool {
  after.storms.all_changes(before.storms, (_, was, storm) => {
    keeps_answers(was?.handovers else [], storm?.handovers else [], now)
  })
}

// No handover is removed, or added with its answer. Only one that's waiting changes, by getting an
// answer that's stamped `now`, and it's accepted between its offer and then.
fn keeps_answers(was: [Handover], handovers: [Handover], now: Minute) -> Bool {
  handovers.size >= was.size
    and every index in 0..was.size { keeps_answer(was[index], handovers[index], now) }
    and handovers[was.size..].all(handover => handover.progress is :offered | :received)
}

fn keeps_answer(was: Handover, handover: Handover, now: Minute) -> Bool {
  if handover == was { return true }
  is_same_offer = Handover { ..handover, progress: :offered } == was
  is_same_offer and match handover.progress {
    :acknowledged(acceptance) =>
      was.logged.at <= acceptance.at <= now and acceptance.logged.at == now
    :canceled(logged) => logged.at == now
    :offered | :received => false
  }
}
