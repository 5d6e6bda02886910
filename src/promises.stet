// The rules about deadlines that `State.rules` proves of every route. None of this is ever run.
part of state

spec fn State.series(self, id: Str, type_id: Str) -> Series? {
  storm = try @storms.row(id)
  storm.series.get(type_id)
}

// The bulletin that a change logged for a storm.
spec fn new_bulletin(before: State, after: State, id: Str) -> Bulletin? {
  key = (id, (try after.storms.row(id)).last_number)
  if before.bulletins.row(key) is none { after.bulletins.row(key) } else { none }
}

spec fn is_acknowledged(before: State, after: State, id: Str) -> Bool {
  before.storms.row(id)?.handovers.last()?.progress is some(:offered)
    and after.storms.row(id)?.handovers.last()?.progress is some(:acknowledged(_))
}

spec fn new_excuse(before: State, after: State, key: (Text, Int)) -> Excuse? {
  if before.excuses.row(key) is none { after.excuses.row(key) } else { none }
}

// Rules 1 and 2. Only a bulletin of a type or an excuse for it puts its deadlines back, and only a
// final bulletin or an acknowledged handover ends them.
spec fn postpones_nothing(before: State, after: State, now: Int) -> Bool {
  every id: Text, type_id: Text {
    if before.series(id, type_id) is some(was) {
      bulletin = new_bulletin(before, after, id)
      is_own = bulletin?.bulletin_type == type_id
      is_excused = any number: Int {
        new_excuse(before, after, (id, number))?.range.bulletin_type == type_id
      }

      match after.series(id, type_id) {
        some(series) => is_own or is_excused or series.is_no_later_than(was, now)
        none => is_acknowledged(before, after, id)
          or bulletin?.final_for == some(:storm)
          or (is_own and bulletin?.final_for == some(:series))
      }
    }
  }
}

// Rule 9. A change that saves an excuse ends none of its storm's types, and takes just what the
// excuse covers off the desk. If that's a special that hasn't passed, the excuse records it.
spec fn excuses_fairly(before: State, after: State, now: Int) -> Bool {
  every id: Text, number: Int, type_id: Text {
    if new_excuse(before, after, (id, number)) is some(excuse)
        and before.series(id, type_id) is some(was) {
      after.series(id, type_id) is some(series)
        and series.is_left_by(excuse.range, type_id, was, now)
        and (excuse.range.bulletin_type != type_id
          or series.accounts_for(excuse.upcoming, was, now))
    }
  }
}

// Rule 5 again. A special that was called off only leaves the record to be owed again, in time.
spec fn revokes_fairly(before: State, after: State, now: Int) -> Bool {
  every id: Text, number: Int {
    if not before.is_revoked(id, number)
        and after.is_revoked(id, number)
        and after.excuses.row((id, number)) is some(excuse)
        and excuse.upcoming is some(upcoming) {
      after.series(id, excuse.range.bulletin_type) is some(series)
        and every call in upcoming.special.calls { call.due >= now and series.awaits(call) }
    }
  }
}

spec fn State.owes(self, id: Str, type_id: Str, kind: Kind, deadline: Int) -> Bool {
  @storms.row(id) is some(storm) and storm.owes(type_id, kind, deadline)
}

spec fn is_newly_missed(
  before: State,
  after: State,
  id: Str,
  type_id: Str,
  kind: Kind,
  deadline: Int,
) -> Bool {
  any index: Int {
    before.missed.row((id, index)) is none
      and after.missed.row((id, index)) is some(missed)
      and missed.lists(type_id, kind, deadline)
  }
}

spec fn new_release(before: State, after: State, key: (Text, Int)) -> Release? {
  if before.releases.row(key) is none { after.releases.row(key) } else { none }
}

// Rule 5. A deadline that has passed stays owed, or this change saves what became of it. One that's
// excused is saved as missed, and the record shows it as excused for as long as the excuse stands.
spec fn loses_nothing(before: State, after: State, now: Int) -> Bool {
  every id: Text, type_id: Text, kind: Kind, deadline: Int {
    if before.owes(id, type_id, kind, deadline) and deadline < now {
      after.owes(id, type_id, kind, deadline)
        or is_newly_missed(before, after, id, type_id, kind, deadline)
        or (new_bulletin(before, after, id) is some(bulletin)
          and (bulletin.meets(type_id, kind, deadline)
            or bulletin.releases(type_id, kind, deadline)))
        or (after.storms.row(id) is some(storm)
          and new_release(before, after, (id, storm.handovers.size)) is some(release)
          and is_listed(release.runs, type_id, kind, deadline))
    }
  }
}

// The harm in the other direction. What a change saves as missed was owed and has passed, and it's
// no longer owed, so the record doesn't show it as overdue too.
spec fn blames_fairly(before: State, after: State, now: Int) -> Bool {
  every id: Text, type_id: Text, kind: Kind, deadline: Int {
    if is_newly_missed(before, after, id, type_id, kind, deadline) {
      deadline < now
        and before.owes(id, type_id, kind, deadline)
        and not after.owes(id, type_id, kind, deadline)
    }
  }
}

// Nor does a bulletin release a deadline unless it's a final that ended it, and it had passed by
// the time that was logged but not by the time it went out.
spec fn releases_fairly(before: State, after: State, now: Int) -> Bool {
  every id: Text, type_id: Text, kind: Kind, deadline: Int {
    if new_bulletin(before, after, id) is some(bulletin)
        and bulletin.releases(type_id, kind, deadline) {
      bulletin.final_for is not none
        and bulletin.issued_at <= deadline < now
        and not after.owes(id, type_id, kind, deadline)
        and not is_newly_missed(before, after, id, type_id, kind, deadline)
    }
  }
}

// A final for a series isn't dated before any bulletin of its type that the storm has ever had.
spec fn finals_come_last(before: State, after: State) -> Bool {
  every id: Text, number: Int {
    if new_bulletin(before, after, id) is some(final)
        and final.final_for == some(:series)
        and before.bulletins.row((id, number)) is some(earlier)
        and earlier.bulletin_type == final.bulletin_type {
      earlier.issued_at <= final.issued_at
    }
  }
}

// The acknowledgement that a change logged for a storm.
spec fn new_acceptance(before: State, after: State, id: Str) -> Acceptance? {
  if not is_acknowledged(before, after, id) { return none }
  (try after.storms.row(id)?.handovers.last()).acceptance()
}

// Rule 2 again. An acknowledgement saves as missed just what was due before the neighbor accepted,
// and nothing is owed after it.
spec fn hands_over_fairly(before: State, after: State) -> Bool {
  every id: Text, type_id: Text, kind: Kind, deadline: Int {
    if new_acceptance(before, after, id) is some(acceptance) {
      not after.owes(id, type_id, kind, deadline)
        and is_newly_missed(before, after, id, type_id, kind, deadline)
          == (before.owes(id, type_id, kind, deadline) and deadline < acceptance.at)
    }
  }
}

// A handover releases deadlines only as it's acknowledged, and only those that were owed and had
// passed by then, but not by the time that the neighbor accepted.
spec fn handover_releases_fairly(before: State, after: State, now: Int) -> Bool {
  every id: Text, number: Int, type_id: Text, kind: Kind, deadline: Int {
    if new_release(before, after, (id, number)) is some(release)
        and is_listed(release.runs, type_id, kind, deadline) {
      after.storms.row(id)?.handovers.size == number
        and new_acceptance(before, after, id) is some(acceptance)
        and acceptance.at <= deadline < now
        and before.owes(id, type_id, kind, deadline)
    }
  }
}

// Rule 6. Each open storm is on the cycles that the rulebook in force gives it.
spec fn State.follows_rulebook(self) -> Bool {
  every id: Text {
    if @storms.row(id) is some(storm) {
      @rulebooks.row(current) is some(rules) and storm.follows(rules)
    }
  }
}

// Rule 6 again. Being on a cycle means owing its times.
spec fn State.keeps_pace(self, now: Int) -> Bool {
  every id: Text {
    if @storms.row(id) is some(storm) { storm.keeps_pace(now) }
  }
}

// Each change keeps those two true, so they always are.
pub proof fn new_center_is_on_schedule(now: Int) {
  claim State {}.follows_rulebook() and State {}.keeps_pace(now)
}

pub proof fn waiting_keeps_pace(state: State, now: Int, later: Int) {
  require state.keeps_pace(now) and now <= later

  claim state.keeps_pace(later)
}
