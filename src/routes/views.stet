// How storms and their deadlines are shown.
import json { Json }
import /src/handover { Handover }
import /src/minutes { Minute, moment_of }
import /src/position { Degrees, Position, Stamp }
import /src/rulebook { WarningLevel }
import /src/run { Kind }
import /src/state { State }
import /src/storm { Status, Storm }
import /src/sudden { Change }

pub data PositionView is Json {
  observed_at: Moment,
  latitude: Degrees,
  longitude: Degrees,
  wind_kt: Int,
  land_km: Int,
  logged_at: Moment,
  logged_by: Text,
}

pub fn position_view(position: Position) -> PositionView {
  PositionView {
    observed_at: moment_of(position.observed_at),
    latitude: position.latitude,
    longitude: position.longitude,
    wind_kt: position.wind_kt,
    land_km: position.land_km,
    logged_at: moment_of(position.logged.at),
    logged_by: position.logged.by,
  }
}

pub data ChangeView is Json { reason: Change, due: Moment }

pub data Deadline is Json {
  due: Moment,
  is_overdue: Bool,
  storm_id: Text,
  storm: Text,
  desk: Text,
  bulletin_type: Text,
  kind: Kind,
  every_minutes: Int? = none,
  next_due: Moment? = none,  // If a routine bulletin is overdue, this is the upcoming deadline.
  reasons: List<Change>? = none,
  changes: List<ChangeView>? = none,
}

// Returns the storm's next deadlines, soonest first.
pub fn deadlines_of(id: Str, storm: Storm, now: Minute) -> List<Deadline> {
  var deadlines = List<Deadline>()
  for type_id, series in storm.series {
    due = series.timetable.due()
    routine = Deadline {
      due: moment_of(due),
      is_overdue: due < now,
      storm_id: id,
      storm: storm.name,
      desk: series.desk,
      bulletin_type: type_id,
      kind: :routine,
      every_minutes: series.timetable.cycle.every_minutes,
      next_due: if due < now { moment_of(series.timetable.upcoming(now)) } else { none },
    }

    deadlines.push(routine)
    if series.special is some(special) {
      deadlines.push(Deadline {
        ..routine,
        due: moment_of(special.due()),
        is_overdue: special.due() < now,
        kind: :special,
        every_minutes: none,
        next_due: none,
        reasons: special.reasons(),
        changes: special.changes().map(((reason, at)) => ChangeView { reason, due: moment_of(at) }),
      })
    }
  }

  deadlines.sorted_by(deadline => deadline.due)
}

pub data HandoverView is Json {
  number: Int,
  center: Text,
  status: Text,
  logged_at: Moment,
  logged_by: Text,
  accepted_at: Moment?,
  answered_at: Moment?,
  answer_logged_by: Text?,
  contact: Text?,
}

pub fn handover_view(number: Int, handover: Handover) -> HandoverView {
  (status, answer): (Text, Stamp?) = match handover.progress {
    :received => ("received", none)
    :offered => ("offered", none)
    :canceled(stamp) => ("canceled", stamp)
    :acknowledged(acceptance) => ("acknowledged", acceptance.logged)
  }

  HandoverView {
    number,
    center: handover.center,
    status,
    logged_at: moment_of(handover.logged.at),
    logged_by: handover.logged.by,
    accepted_at: handover.acceptance().map(acceptance => moment_of(acceptance.at)),
    answered_at: answer.map(stamp => moment_of(stamp.at)),
    answer_logged_by: answer?.by,
    contact: handover.acceptance()?.contact,
  }
}

pub data StormView is Json {
  id: Text,
  name: Text,
  season: Text,
  status: Status,
  last_number: Int,
  position: PositionView,
  in_area_of: Text?,  // a neighboring center
  warnings: Map<Text, WarningLevel>,
  handovers: List<HandoverView>,
  deadlines: List<Deadline>,
}

pub fn storm_view(state: State, id: Str, now: Minute) -> StormView {
  storm = state.storm(id)
  StormView {
    id,
    name: storm.name,
    season: storm.season,
    status: storm.status,
    last_number: storm.last_number,
    position: position_view(storm.position),
    in_area_of: state.rules_in_force().neighbor_at(storm.position),
    warnings: storm.warnings,
    handovers: List.filled_by(
      storm.handovers.size,
      index => handover_view(index + 1, storm.handovers[index]),
    ),
    deadlines: deadlines_of(id, storm, now),
  }
}
