// Helpers that make values for the tests of several modules.
import random
import ./minutes { Minute }
import ./position { Kilometers, Knots, Position, Stamp }

pub fn draw<T: Copy>(edit rng: random.Rng, items: [T]) -> T {
  rng.choice(items) else panic("there's something to draw")
}

// A position that's logged as it's observed.
pub fn fix(now: Minute, wind_kt: Knots, land_km: Kilometers = 900) -> Position {
  logged = Stamp { by: "ann", at: now }
  Position { observed_at: now, latitude: 0, longitude: 0, wind_kt, land_km, logged }
}
