// The bulletin types that scenes make their rulebooks from. To vary one, name the field that
// differs, as in `BulletinType { ..advisory, early_minutes: 60 }`.
import /src/area { Bounds, Neighbor }
import /src/cycle { Interval }
import /src/rulebook { BulletinType, Condition, FasterCycle }
import /src/sudden { SpecialRule }

pub const on_surge = SpecialRule { within_minutes: 45, wind_rise_kt: 30, wind_fall_kt: 30 }
pub const on_any_threat = SpecialRule { ..on_surge, on_landfall: true, on_new_warning: true }

pub const advisory = BulletinType {
  id: "advisory",
  desk: "public",
  every_minutes: 360,
  special: on_surge,
}

pub const coastal = BulletinType {
  ..advisory,
  id: "coastal",
  desk: "marine",
  starts_when: Condition { min_warning: :warning },
}

pub const alert_advisory = BulletinType { ..advisory, special: on_any_threat }
pub const shipping = BulletinType { id: "shipping", desk: "marine", every_minutes: 1_440 }

// These two have no specials, and are for scenes about cycles.
pub const paced_advisory = BulletinType {
  ..advisory,
  special: none,
  faster: [
    FasterCycle { when: Condition { min_wind_kt: 64 }, every_minutes: 240 },
    FasterCycle { when: Condition { min_warning: :warning }, every_minutes: 60 },
  ],
}

pub const inshore_coastal = BulletinType {
  ..coastal,
  special: none,
  starts_when: Condition { max_land_km: 300 },
  every_minutes: 180,
  offset_minutes: 30,
}

pub const paced_types: List<BulletinType> = [paced_advisory, inshore_coastal]

// Gives a type this cycle from 64 knots.
pub fn when_severe(base: BulletinType, every_minutes: Interval) -> BulletinType {
  severe = FasterCycle { when: Condition { min_wind_kt: 64 }, every_minutes }
  BulletinType { ..base, faster: [severe] }
}

// Storms are at 15 south and 150 east unless a scene says otherwise, which is in neither area.
pub const nadi = Neighbor {
  id: "nadi",
  area: [Bounds { south: -25, north: 0, west: 160, east: -120 }],
}

pub const reunion = Neighbor {
  id: "reunion",
  area: [Bounds { south: -40, north: 0, west: 30, east: 90 }],
}
