// Uneven settlement along a wall.
import ./differential { Comparison, Pair, Progress }
import ./history
import ./leaning
import ./state { State, Station, Wall }
import ./units { Limit, Mm, Name }
import ./verdict

// Both figures are positive if the end that's further along the wall has sunk more.
pub data Lean {
  at: Moment,  // The last round that measured both ends.
  differential: Mm,
  tilt: Mm,  // Per meter, so 2.00 is 1 in 500.
}

pub data Span { name: Text, lean: Lean?, pair: Pair, progress: Progress }

// A wall is checked from end to end, from each station to the next, and in the spans that it kept.
pub spec fn is_span(wall: Wall, near: Int, far: Int) -> Bool {
  0 <= near < far < wall.stations.size
    and (far == near + 1
      or (near == 0 and far == wall.stations.size - 1)
      or wall.kept.has((near, far)))
}

spec fn has_marker(stations: [Station], marker: Name) -> Bool {
  any it in stations { it.marker == marker }
}

spec fn has_span(wall: Wall, near: Name, far: Name) -> Bool {
  any i, one in wall.stations {
    any j, other in wall.stations {
      is_span(wall, i, j) and one.marker == near and other.marker == far
    }
  }
}

// Two markers that were a span still are, one way or the other, if both are still on the wall.
pub spec fn keeps_spans(was: Wall, now: Wall) -> Bool {
  every one: Name, other: Name {
    if has_span(was, one, other)
        and one != other
        and has_marker(now.stations, one)
        and has_marker(now.stations, other) {
      has_span(now, one, other) or has_span(now, other, one)
    }
  }
}

// The differential is in hundredths of a millimeter, and the distances in hundredths of a meter.
pub spec fn keeps_tilt(differential: Int, near: Station, far: Station, limit: Limit) -> Bool {
  differential.abs() * 100 <= limit.units * (far.distance.units - near.distance.units)
}

// The tilt is within a limit exactly when the differential is, for the distance between the two.
spec fn Lean.is_between(self, near: Station, far: Station) -> Bool {
  every limit: Limit {
    verdict.is_within(@tilt, limit) == keeps_tilt(@differential.units, near, far, limit)
  }
}

pub spec fn Span.joins(self, near: Station, far: Station) -> Bool {
  @pair == Pair { near: near.marker, far: far.marker }
    and if @lean is some(lean) { lean.is_between(near, far) }
}

pub spec fn Span.is_on(self, wall: Wall) -> Bool {
  any i, near in wall.stations {
    any j, far in wall.stations { is_span(wall, i, j) and @joins(near, far) }
  }
}

pub spec fn cover(found: [Span], wall: Wall) -> Bool {
  every i, near in wall.stations {
    every j, far in wall.stations {
      if is_span(wall, i, j) {
        any span in found { span.joins(near, far) }
      }
    }
  }
}

// Returns the markers at the wall's ends, then those of each bay, since a wall that sags in the
// middle can have no tilt between its ends, and then those of each span that it kept.
fn span_ends(wall: Wall) -> List<(Station, Station)> {
  claim every it in result {
    any i, near in wall.stations {
      any j, far in wall.stations { is_span(wall, i, j) and it == (near, far) }
    }
  }

  claim every i, near in wall.stations {
    every j, far in wall.stations {
      if is_span(wall, i, j) { result.has((near, far)) }
    }
  }

  stations = wall.stations
  ends: List<(Station, Station)> = [(stations[0], stations[stations.size - 1])]
  if stations.size == 2 { return ends }

  bays = List.filled_by(stations.size - 1, i => (stations[i], stations[i + 1]))
  ends + bays + wall.kept.map(((near, far)) => (stations[near], stations[far]))
}

// Returns the wall's new layout, with each of its old spans whose markers are both still on it.
pub fn lay_out_again(was: Wall, stations: [Station]) -> Wall {
  claim result.building == was.building and result.stations == stations
  claim keeps_spans(was, result)

  found = span_ends(was).filter_map(((near, far)) => find_both(stations, near.marker, far.marker))
  kept = found.filter(((near, far)) => 1 < far - near < stations.size - 1).sorted()
  wall = Wall { building: was.building, stations, kept }
  prove every it in found { it.0 == it.1 or is_span(wall, it.0, it.1) }
  prove every one: Name, other: Name {
    if has_span(was, one, other) and find_both(stations, one, other) is some(it) { found.has(it) }
  }

  wall
}

// Returns the indexes of two markers, with the nearer first.
fn find_both(stations: [Station], one: Name, other: Name) -> (Int, Int)? {
  claim (result is not none) == (has_marker(stations, one) and has_marker(stations, other))
  claim if result is some((near, far)) {
    0 <= near <= far < stations.size
      and ((stations[near].marker == one and stations[far].marker == other)
        or (stations[near].marker == other and stations[far].marker == one))
  }

  i = try stations.find_where(it => it.marker == one)
  j = try stations.find_where(it => it.marker == other)
  (min(i, j), max(i, j))
}

// The samples and the saved progress can be trusted, and so can the caller's `earlier` progress.
pub spec fn can_start_from(state: State, earlier: Map<Pair, Progress>) -> Bool {
  every pair: Pair { differential.can_start_from(state, pair, earlier.get(pair)) }
}

spec fn shows(lean: Lean?, comparison: Comparison?) -> Bool {
  lean?.at == comparison?.elevations.at and lean?.differential == comparison?.differential
}

// The span's figures are what its whole history gives.
pub spec fn Span.is_right(self, state: State, at: Moment) -> Bool {
  @progress.through == at
    and leaning.is_right(@progress, state, @pair)
    and shows(@lean, @progress.comparison)
}

pub fn spans(
  state: State,
  name: Name,
  wall: Wall,
  at: Moment,
  earlier: Map<Pair, Progress>,
) -> List<Span> {
  claim cover(result, wall) and every span in result { span.is_on(wall) }
  claim if can_start_from(state, earlier) {
    every span in result { span.is_right(state, at) }
  }

  ends = span_ends(wall)
  var found = List<Span>()
  for i, (near, far) in ends {
    invariant found.size == i and every j, span in found { span.joins(ends[j].0, ends[j].1) }

    pair = Pair { near: near.marker, far: far.marker }
    progress = differential.compare(state, pair, at, earlier.get(pair))
    lean = lean_of(progress.comparison, near, far)
    label: Text = if i == 0 { name } else { "{name}:{near.marker}:{far.marker}" }
    found.push(Span { name: label, lean, pair, progress })
  }

  found
}

fn lean_of(comparison: Comparison?, near: Station, far: Station) -> Lean? {
  claim shows(result, comparison)
  claim if result is some(lean) { lean.is_between(near, far) }

  last = try comparison
  centimeters = (far.distance - near.distance).units
  tilt = units.scale_up(last.differential, 100, centimeters)
  Lean { at: last.elevations.at, differential: last.differential, tilt }
}

// Works out the progress of spans that have none, and returns false if the time runs out first. It
// does at least one, so calling it again always gets further.
pub fn catch_up(edit state: State, allowed: Duration) -> Bool {
  claim identical(state, State { ..old state, progress: state.progress })
  claim if history.is_consistent(old state) { leaning.saved_progress_is_right(state) }

  (latest, _) = state.latest_round() else return true
  deadline = Clock.monotonic() + allowed
  for wall in state.walls.all().values() {
    invariant if history.is_consistent(old state) { leaning.saved_progress_is_right(state) }

    for (near, far) in span_ends(wall) {
      pair = Pair { near: near.marker, far: far.marker }
      if state.progress.has(pair) { continue }
      state.progress.insert(pair, differential.compare(state, pair, latest, none))
      if Clock.monotonic() >= deadline { return false }
    }
  }

  true
}
