// Finds the stretch of the path on which a sighting was made.
import csv
import time
import ./position { Position }
import ./sighting { Sighting }

pub type Place = stretch(Text) | off_path | unknown

pub fn Place.label(self) -> Text {
  match self {
    :stretch(name) => name
    :off_path => "(off the path)"
    :unknown => "(no position)"
  }
}

// A straight piece of the path.
pub data Leg { stretch: Text, start: Position, end: Position }

// When the walker entered a stretch, or left the path if `stretch` is empty.
pub data Arrival { stretch: Text, start: time.TimeOfDay }

Arrival is csv.Csv

pub type Route = by_position(legs: List<Leg>, max_meters: Int) | by_time(List<Arrival>)

pub data Invalid { reason: Text }

pub Invalid is Shown {
  fn text(self) -> Text { @reason }
}

data Waypoint { stretch: Text, latitude: F64, longitude: F64 }

Waypoint is csv.Csv

// Reads path.csv. The path runs from each row's point to the next, under the first one's name.
pub fn parse_path(text: Str, max_meters: Int) -> Route {
  waypoints = csv.decode<Waypoint>(text, ',', csv.RecordOptions { trim_cells: true })
  if waypoints.size < 2 { fail Invalid { reason: "a path needs at least two points" } }

  var legs = List<Leg>()
  for index in 1..waypoints.size {
    (start, end) = (waypoints[index - 1], waypoints[index])
    if start.stretch.is_empty() {
      fail Invalid { reason: "only the last point can have no stretch" }
    }

    legs.push(Leg { stretch: start.stretch, start: start.position(), end: end.position() })
  }

  :by_position(legs, max_meters)
}

fn Waypoint.position(self) -> Position {
  Position.of(@latitude, @longitude)
    else fail Invalid { reason: "{@latitude}, {@longitude} isn't a latitude and a longitude" }
}

// Reads times.csv, which takes the path's place for a camera that has no GPS.
pub fn parse_times(text: Str) -> Route {
  arrivals = csv.decode<Arrival>(text, ',', csv.RecordOptions { trim_cells: true })
  if arrivals.is_empty() { fail Invalid { reason: "no stretch is listed" } }
  if not arrivals.map(arrival => arrival.start.ms_since_midnight()).is_sorted() {
    fail Invalid { reason: "the times must be in order, on a 24-hour clock" }
  }

  :by_time(arrivals)
}

// A sighting that crosses a boundary belongs where it began.
pub fn Route.place_of(self, sighting: Sighting) -> Place {
  match self {
    :by_position(legs, max_meters) => {
      position = sighting.photos.filter_map(photo => photo.position).first() else return :unknown
      nearest = legs.min_by(leg => leg.meters_from(position)) else panic("a path has a leg")
      if nearest.meters_from(position) <= F64(max_meters) {
        :stretch(nearest.stretch)
      } else {
        :off_path
      }
    }
    :by_time(arrivals) => {
      seen = time.time_of_day(sighting.start()).ms_since_midnight()
      latest = arrivals.last_where(arrival => arrival.start.ms_since_midnight() <= seen)
        else return :off_path
      if latest.stretch.is_empty() { :off_path } else { :stretch(latest.stretch) }
    }
  }
}

fn Leg.meters_from(self, position: Position) -> F64 { position.meters_to_line(@start, @end) }

// Returns each stretch once, in the order in which it's first walked.
pub fn Route.stretches(self) -> List<Place> {
  names = match self {
    :by_position(legs, _) => legs.map(leg => leg.stretch)
    :by_time(arrivals) => arrivals.map(arrival => arrival.stretch)
  }

  Set.of(names).keys().filter(name => not name.is_empty()).map(name => Place.stretch(name))
}
