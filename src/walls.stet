// Uneven settlement along a wall.
import ./differential { Pair }
import ./state { State, Station, Wall }
import ./units { Mm, Name }

// Both figures are positive if the end that's further along the wall has sunk more.
pub data Lean {
  at: Moment,  // The last round that measured both ends.
  differential: Mm,
  tilt: Mm,  // Per meter, so 2.00 is 1 in 500.
}

pub data Span { name: Text, lean: Lean? }

// Returns the wall from end to end, and then each bay between two markers, since a wall that sags
// in the middle can have level ends.
pub fn spans(state: State, name: Name, wall: Wall, at: Moment) -> List<Span> {
  stations = wall.stations
  var found: List<Span> = [
    Span { name, lean: lean(state, stations[0], stations[stations.size - 1], at) },
  ]
  if stations.size == 2 { return found }

  for i in 1..stations.size {
    (near, far) = (stations[i - 1], stations[i])
    found.push(Span { name: "{name}:{near.marker}:{far.marker}", lean: lean(state, near, far, at) })
  }

  found
}

fn lean(state: State, near: Station, far: Station, at: Moment) -> Lean? {
  comparison = try differential.compare(state, Pair { near: near.marker, far: far.marker }, at)
  centimeters = (far.distance - near.distance).units
  Lean {
    at: comparison.levels.at,
    differential: comparison.differential,
    tilt: units.scale_up(comparison.differential, 100, centimeters),
  }
}
