// What several routes read from a request.
import json { Json }
import server/http
import server/saved_state { Tx }
import /src/minutes { check_not_future, Minute, minute_of }
import /src/position { Kilometers, Knots, Latitude, Longitude, Position, Stamp }

pub type PageSize = Int where 1 <= it <= 1_000
pub data Paging is http.Query { from: Text = "", limit: PageSize = 100 }

// Replies are in UTC, and RFC 3339 has only four digits for the year.
pub type SentTime = Moment
  where -62_167_219_200_000_000 <= it.micros() < 253_402_300_800_000_000,
    "must be in the years 0000 to 9999 in UTC"

pub fn stamp_of(tx: Tx) -> Stamp {
  member = tx.members.get(tx.user_id) else panic("accounts are never removed")
  Stamp { by: member.name, at: minute_of(tx.now) }
}

// Reads the time at which something happened. It's `now` if none was sent.
pub fn time_of_event(sent: Moment?, now: Minute) -> Minute {
  minute = sent.map(minute_of) else now
  check_not_future(minute, now)
  minute
}

pub data NewPosition is Json {
  observed_at: SentTime? = none,
  latitude: Latitude,
  longitude: Longitude,
  wind_kt: Knots,
  land_km: Kilometers,
}

pub fn NewPosition.logged(self, stamp: Stamp) -> Position {
  Position {
    observed_at: time_of_event(@observed_at, stamp.at),
    latitude: @latitude,
    longitude: @longitude,
    wind_kt: @wind_kt,
    land_km: @land_km,
    logged: stamp,
  }
}
