// The neighboring centers, and the parts of the ocean that they answer for.
import ./names { Slug }
import ./position { Latitude, Longitude }

// It includes its south and west edges but not the others, so boxes can touch without overlapping.
// If `west` is greater than `east`, it crosses the date line.
pub data Bounds { south: Latitude, north: Latitude, west: Longitude, east: Longitude }
  where south < north and west != east and not (west == 180 and east == -180), "can't be empty"

pub data Neighbor { id: Slug, area: List<Bounds> }

pub fn Bounds.has(self, latitude: Latitude, longitude: Longitude) -> Bool {
  meridian: Longitude = if longitude == 180 { -180 } else { longitude }
  is_between = if @west < @east {
    @west <= meridian < @east
  } else {
    meridian >= @west or meridian < @east
  }

  is_between and @south <= latitude < @north
}
