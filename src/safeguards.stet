// The rules that every change to the stored data has to pass.
part of state

const max_open_storms = 200

pub State is saved_state.Stored {
  keeps_members = true

  // If a change breaks one of these, nothing is saved.
  fn rules(before: State, after: State, edit tx: Tx) {
    // A new table won't compile until it's listed here.
    State {
      rulebooks,
      storms,
      positions,
      bulletins,
      missed,
      corrections,
      excuses,
      revocations,
      releases,
    } = after

    is_supervisor = tx.role >= Role.supervisor.rank
    by_supervisor = rulebooks.all_changes(before.rulebooks, (_, _, _) => is_supervisor)
    kept_rulebook = tx.keeps_rule("only a supervisor changes the rulebook", by_supervisor)
    proved require kept_rulebook

    is_ruled_by_supervisor = excuses.all_changes(before.excuses, (_, _, _) => is_supervisor)
      and revocations.all_changes(before.revocations, (_, _, _) => is_supervisor)
    kept_excuses = tx.keeps_rule("only a supervisor excuses or revokes", is_ruled_by_supervisor)
    proved require kept_excuses

    is_only_added = positions.all_old_rows(before.positions, _ => false)
      and bulletins.all_old_rows(before.bulletins, _ => false)
      and missed.all_old_rows(before.missed, _ => false)
      and corrections.all_old_rows(before.corrections, _ => false)
      and excuses.all_old_rows(before.excuses, _ => false)
      and revocations.all_old_rows(before.revocations, _ => false)
      and releases.all_old_rows(before.releases, _ => false)
    kept_log = tx.keeps_rule("what was logged is never edited or removed", is_only_added)
    proved require kept_log

    is_numbered = bulletins.all_changes(before.bulletins, ((id, number), _, _) => {
      number == before.last_number(id) + 1 and number == after.last_number(id)
    })

    is_counted = storms.all_changes(before.storms, (id, _, _) => {
      last = after.last_number(id)
      last == before.last_number(id)
        or (last > before.last_number(id) and bulletins.has((id, last)))
    })

    kept_numbers = tx.keeps_rule("bulletin numbers have no gaps", is_numbered and is_counted)
    proved require kept_numbers

    corrects_alone = corrections.all_changes(before.corrections, (_, _, _) => false)
      or storms.all_changes(before.storms, (_, _, _) => false)
    kept_storms = tx.keeps_rule("a correction changes no storm", corrects_alone)
    proved require kept_storms

    now = minute_of(tx.now)
    is_still_owed = storms.all_changes(before.storms, (id, was, storm) => {
      new_excuse = excuses.get((id, before.excuses.count_under(id) + 1))
      was is none
        or (was is some(earlier)
          and storm is some(later)
          and after.keeps_deadlines(id, earlier, later, new_excuse?.range, now))
    })

    tx.guard_rule(
      "only a bulletin, a handover or an excuse moves a deadline back or ends it",
      is_still_owed,
    )

    are_answers_true = storms.all_changes(before.storms, (_, was, storm) => {
      keeps_answers(was?.handovers else [], storm?.handovers else [], now)
    })

    kept_answers = tx.keeps_rule("a handover's times are in order, and are kept", are_answers_true)
    proved require kept_answers

    is_owing = storms.all_new_values(
      before.storms,
      storm => (storm.status is :active, storm.series.is_empty()),
      ((is_active, is_empty)) => is_active != is_empty,
    )
    tx.guard_rule("a storm owes bulletins for just as long as it's open", is_owing)

    tx.guard_rule(
      "there's a limit on open storms",
      storms.count_by(it => it.status, Status.active.name) <= max_open_storms,
      message: "Too many storms are open.",
    )

    if not tx.skips_proof {
      proved require postpones_nothing(before, after, now)
      proved require loses_nothing(before, after, now)
      proved require blames_fairly(before, after, now)
      proved require releases_fairly(before, after, now)
      proved require finals_come_last(before, after)
      proved require hands_over_fairly(before, after)
      proved require handover_releases_fairly(before, after, now)
      proved require excuses_fairly(before, after, now)
      proved require revokes_fairly(before, after, now)
      proved require if before.follows_rulebook() { after.follows_rulebook() }
      proved require if before.keeps_pace(now) { after.keeps_pace(now) }
    }
  }
}

fn State.last_number(self, id: Str) -> Int { @storms.get(id)?.last_number else 0 }

fn State.keeps_deadlines(
  self,
  id: Str,
  was: Storm,
  storm: Storm,
  excused: Range?,
  now: Minute,
) -> Bool {
  is_handed_over = was.pending_handover() is not none
    and storm.handovers.last()?.progress is some(:acknowledged(_))
  if is_handed_over { return true }

  new_bulletin = @bulletins.get((id, was.last_number + 1))
  if new_bulletin is some(bulletin) and bulletin.final_for == some(:storm) { return true }
  was.series.all((type_id, earlier) => {
    own_bulletin = if new_bulletin?.bulletin_type == type_id { new_bulletin } else { none }
    match storm.series.get(type_id) {
      some(series) if excused is some(range) and range.bulletin_type == type_id => {
        is_same_outside(series, earlier, range, now)
      }
      some(series) => own_bulletin is not none or is_no_later(series, earlier, now)
      none => own_bulletin?.final_for is not none
    }
  })
}

fn is_same_outside(series: Series, was: Series, range: Range, now: Minute) -> Bool {
  match range.kind {
    :routine => series.special == was.special
      and series.timetable.is_same_outside(was.timetable, range.due, range.end_of_past(now))
    :special =>
      series.timetable == was.timetable and series.calls_outside(range) == was.calls_outside(range)
  }
}

fn is_no_later(series: Series, was: Series, now: Minute) -> Bool {
  claim if result { series.is_no_later_than(was, now) }

  if not series.timetable.keeps_deadlines(was.timetable, now) { return false }
  earlier = was.special else return true
  series.special is some(special) and min(now, earlier.due()) <= special.due() <= earlier.due()
}

// No handover is removed, or added with its answer. Only one that's waiting changes, by getting an
// answer that's stamped `now`, and it's accepted between its offer and then.
fn keeps_answers(was: [Handover], handovers: [Handover], now: Minute) -> Bool {
  handovers.size >= was.size
    and every index in 0..was.size { keeps_answer(was[index], handovers[index], now) }
    and handovers[was.size..].all(handover => handover.progress is :offered | :received)
}

fn keeps_answer(was: Handover, handover: Handover, now: Minute) -> Bool {
  if handover == was { return true }
  is_same_offer = Handover { ..handover, progress: :offered } == was
  is_same_offer and match handover.progress {
    :acknowledged(acceptance) =>
      was.logged.at <= acceptance.at <= now and acceptance.logged.at == now
    :canceled(logged) => logged.at == now
    :offered | :received => false
  }
}
