// Places on the Earth.

const units_per_degree = 10_000_000.0

// In ten-millionths of a degree, north and east.
pub type Position { latitude: Int, longitude: Int }

pub Position is Equal

pub fn Position.of(latitude: F64, longitude: F64) -> Position? {
  if not (latitude.abs() <= 90.0 and longitude.abs() <= 180.0) { return none }

  Position { latitude: to_units(latitude), longitude: to_units(longitude) }
}

fn to_units(degrees: F64) -> Int {
  (degrees * units_per_degree).round().to_int() else panic("the range was checked")
}

const meters_per_degree = 111_195.0

// Returns the distance to the nearest point of a straight line. It treats the ground as flat, which
// it is over the length of a walk.
pub fn Position.meters_to_line(self, start: Position, end: Position) -> F64 {
  (x, y) = start.meters_to(self)
  (line_x, line_y) = start.meters_to(end)
  length_squared = line_x * line_x + line_y * line_y
  along = if length_squared == 0.0 {
    0.0
  } else {
    ((x * line_x + y * line_y) / length_squared).clamp(0.0, 1.0)
  }

  (x - along * line_x).hypot(y - along * line_y)
}

// Returns how far east and how far north `other` is.
fn Position.meters_to(self, other: Position) -> (F64, F64) {
  east = to_degrees(other.longitude - @longitude)
  shorter_way = east - 360.0 * (east / 360.0).round()
  (
    shorter_way * meters_per_degree * to_degrees(@latitude).to_radians().cos(),
    to_degrees(other.latitude - @latitude) * meters_per_degree,
  )
}

fn to_degrees(units: Int) -> F64 { F64(units) / units_per_degree }
