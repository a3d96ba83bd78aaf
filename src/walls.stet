// Uneven settlement along a wall.
import ./differential { Pair, Progress }
import ./history
import ./leaning
import ./state { State, Station, Wall }
import ./units { Mm, Name }

// Both figures are positive if the end that's further along the wall has sunk more.
pub data Lean {
  at: Moment,  // The last round that measured both ends.
  differential: Mm,
  tilt: Mm,  // Per meter, so 2.00 is 1 in 500.
}

pub data Span { name: Text, lean: Lean?, pair: Pair, progress: Progress }

// Returns the markers at the wall's ends, and then those of each bay, since a wall that sags in the
// middle can have level ends.
fn span_ends(wall: Wall) -> List<(Station, Station)> {
  stations = wall.stations
  var ends: List<(Station, Station)> = [(stations[0], stations[stations.size - 1])]
  if stations.size == 2 { return ends }

  for i in 1..stations.size { ends.push((stations[i - 1], stations[i])) }
  ends
}

// The samples and the saved progress can be trusted, and so can the caller's `earlier` progress.
pub spec fn can_start_from(state: State, earlier: Map<Pair, Progress>) -> Bool {
  every pair: Pair { differential.can_start_from(state, pair, earlier.get(pair)) }
}

// The span's figures are what its whole history gives.
pub spec fn Span.is_right(self, state: State, at: Moment) -> Bool {
  @progress.through == at
    and leaning.is_right(@progress, state, @pair)
    and @lean.map(it => (it.at, it.differential))
      == @progress.comparison.map(it => (it.levels.at, it.differential))
}

pub fn spans(
  state: State,
  name: Name,
  wall: Wall,
  at: Moment,
  earlier: Map<Pair, Progress>,
) -> List<Span> {
  claim if can_start_from(state, earlier) {
    every span in result { span.is_right(state, at) }
  }

  var found = List<Span>()
  for i, (near, far) in span_ends(wall) {
    invariant if can_start_from(state, earlier) {
      every span in found { span.is_right(state, at) }
    }

    pair = Pair { near: near.marker, far: far.marker }
    progress = differential.compare(state, pair, at, earlier.get(pair))
    centimeters = (far.distance - near.distance).units
    lean = progress.comparison.map(last => Lean {
      at: last.levels.at,
      differential: last.differential,
      tilt: units.scale_up(last.differential, 100, centimeters),
    })

    label: Text = if i == 0 { name } else { "{name}:{near.marker}:{far.marker}" }
    found.push(Span { name: label, lean, pair, progress })
  }

  found
}

// Works out the progress of spans that have none, and returns false if the time runs out first. It
// does at least one, so calling it again always gets further.
pub fn catch_up(edit state: State, allowed: Duration) -> Bool {
  claim identical(state, State { ..old state, progress: state.progress })
  claim if history.is_consistent(old state) { leaning.saved_progress_is_right(state) }

  (latest, _) = state.latest_round() else return true
  deadline = Clock.monotonic() + allowed
  for wall in state.walls.all().values() {
    invariant if history.is_consistent(old state) { leaning.saved_progress_is_right(state) }

    for (near, far) in span_ends(wall) {
      invariant if history.is_consistent(old state) { leaning.saved_progress_is_right(state) }

      pair = Pair { near: near.marker, far: far.marker }
      if state.progress.has(pair) { continue }
      state.progress.insert(pair, differential.compare(state, pair, latest, none))
      if Clock.monotonic() >= deadline { return false }
    }
  }

  true
}
