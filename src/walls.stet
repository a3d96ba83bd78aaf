// Uneven settlement along a wall.
import ./state { State, Station, Wall }
import ./units { Mm, Name }

// Both figures are positive if the end that's further along the wall has sunk more.
pub data Lean {
  at: Moment,
  differential: Mm,
  tilt: Mm,  // Per meter, so 2.00 is 1 in 500.
}

pub data Span { name: Text, lean: Lean? }

// Returns the wall from end to end, and then each bay between two markers, since a wall that sags
// in the middle can have level ends.
pub fn spans(state: State, name: Name, wall: Wall, at: Moment) -> List<Span> {
  stations = wall.stations
  var found: List<Span> = [
    Span { name, lean: lean(state, stations[0], stations[stations.size - 1], at) },
  ]
  if stations.size == 2 { return found }

  for i in 1..stations.size {
    (near, far) = (stations[i - 1], stations[i])
    found.push(Span { name: "{name}:{near.marker}:{far.marker}", lean: lean(state, near, far, at) })
  }

  found
}

// Two markers are compared only over the time that both were being read. Otherwise a building that
// sinks evenly would seem to lean toward whichever was watched for longer.
fn lean(state: State, near: Station, far: Station, at: Moment) -> Lean? {
  start = max((try state.first_sample(near.marker)).at, (try state.first_sample(far.marker)).at)
  end = min(
    (try state.sample_as_of(near.marker, at)).at,
    (try state.sample_as_of(far.marker, at)).at,
  )
  if end < start { return none }

  differential = sank(state, far.marker, start, end) - sank(state, near.marker, start, end)
  centimeters = (far.distance - near.distance).units
  Lean { at: end, differential, tilt: units.scale_up(differential, 100, centimeters) }
}

fn sank(state: State, marker: Name, start: Moment, end: Moment) -> Mm {
  first = state.sample_as_of(marker, start) else panic("the marker was read by the start")
  last = state.sample_as_of(marker, end) else panic("the end isn't before the start")
  last.settlement - first.settlement
}
