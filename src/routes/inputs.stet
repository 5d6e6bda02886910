// What several routes read from a request.
import json { Json }
import server/http
import server/saved_state { Tx }
import /src/minutes { check_not_future, Minute, minute_of }
import /src/position { Latitude, Longitude, Position, Stamp }
import /src/rulebook { Kilometers, Knots }

pub type PageSize = Int where 1 <= it <= 1_000
pub data Paging is http.Query { from: Text = "", limit: PageSize = 100 }

pub fn stamp_of(tx: Tx) -> Stamp {
  member = tx.members.get(tx.user_id) else panic("accounts are never removed")
  Stamp { by: member.name, at: minute_of(tx.now) }
}

// Reads the time at which something happened. It's `now` if none was sent.
pub fn time_of_event(sent: Moment?, now: Minute) -> Minute {
  minute = sent.map(minute_of) else now
  check_not_future(minute, now)
  minute
}

pub data NewPosition is Json {
  observed_at: Moment? = none,
  latitude: Latitude,
  longitude: Longitude,
  wind_kt: Knots,
  land_km: Kilometers,
}

pub fn NewPosition.logged(self, stamp: Stamp) -> Position {
  Position {
    observed_at: time_of_event(@observed_at, stamp.at),
    latitude: @latitude,
    longitude: @longitude,
    wind_kt: @wind_kt,
    land_km: @land_km,
    logged: stamp,
  }
}
