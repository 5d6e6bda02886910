// Where a storm was at one time, and how strong.
import ./minutes { Minute }

pub type Degrees = Decimal(4)
pub type Latitude = Degrees where -90 <= it <= 90
pub type Longitude = Degrees where -180 <= it <= 180
pub type Knots = Int where 0 <= it <= 300
pub type Kilometers = Int where 0 <= it <= 20_000

// Who logged something, and when by the server's clock.
pub data Stamp { by: Text, at: Minute }

pub data Position {
  observed_at: Minute,
  latitude: Latitude,
  longitude: Longitude,
  wind_kt: Knots,
  land_km: Kilometers,
  logged: Stamp,
}
