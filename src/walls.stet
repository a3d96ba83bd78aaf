// Uneven settlement along a wall.
import ./differential { Pair, Progress }
import ./state { State, Station, Wall }
import ./units { Mm, Name }

// Both figures are positive if the end that's further along the wall has sunk more.
pub data Lean {
  at: Moment,  // The last round that measured both ends.
  differential: Mm,
  tilt: Mm,  // Per meter, so 2.00 is 1 in 500.
}

pub data Span { name: Text, lean: Lean?, pair: Pair, progress: Progress }

// Returns the wall from end to end, and then each bay between two markers, since a wall that sags
// in the middle can have level ends.
pub fn spans(
  state: State,
  name: Name,
  wall: Wall,
  at: Moment,
  earlier: Map<Pair, Progress>,
) -> List<Span> {
  stations = wall.stations
  var found: List<Span> = [span(state, name, stations[0], stations[stations.size - 1], at, earlier)]
  if stations.size == 2 { return found }

  for i in 1..stations.size {
    (near, far) = (stations[i - 1], stations[i])
    found.push(span(state, "{name}:{near.marker}:{far.marker}", near, far, at, earlier))
  }

  found
}

fn span(
  state: State,
  name: Str,
  near: Station,
  far: Station,
  at: Moment,
  earlier: Map<Pair, Progress>,
) -> Span {
  pair = Pair { near: near.marker, far: far.marker }
  progress = differential.compare(state, pair, at, earlier.get(pair))
  centimeters = (far.distance - near.distance).units
  lean = progress.comparison.map(last => Lean {
    at: last.levels.at,
    differential: last.differential,
    tilt: units.scale_up(last.differential, 100, centimeters),
  })

  Span { name, lean, pair, progress }
}
