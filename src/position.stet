// Places on the Earth.

const units_per_degree = 10_000_000.0

// In ten-millionths of a degree, north and east.
pub type Position { latitude: Int, longitude: Int }

pub Position is Equal

pub fn Position.of(latitude: F64, longitude: F64) -> Position? {
  if not (latitude.abs() <= 90.0 and longitude.abs() <= 180.0) { return none }

  Position { latitude: to_units(latitude), longitude: to_units(longitude) }
}

fn to_units(degrees: F64) -> Int {
  (degrees * units_per_degree).round().to_int() else panic("the range was checked")
}
