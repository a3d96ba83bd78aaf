// What it takes for the site to be called safe, in terms of what's stored.
part proofs/safety

import ./differential { Pair }
import ./figures { Figures }
import ./history
import ./leaning
import ./movement
import ./state { State, Station }
import ./units { Name }
import ./verdict
import ./walls { Span }

// The round at this time measured the marker, and found it within its building's limits.
spec fn marker_is_safe(state: State, name: Name, building: Name, at: Moment) -> Bool {
  state.samples.row((name, at)) is some(sample)
    and state.buildings.row(building)?.limits is some(limits)
    and -limits.settlement <= sample.settlement <= limits.settlement
    and movement.keeps_rate(
      state.samples,
      name,
      history.replacements(state, name),
      sample,
      limits.rate,
    )
}

// The differential, from the span's whole history, is within the limit for its length.
spec fn span_is_safe(
  state: State,
  near: Station,
  far: Station,
  building: Name,
  at: Moment,
) -> Bool {
  seen = leaning.seen(state, Pair { near: near.marker, far: far.marker }, at) else return true
  state.buildings.row(building)?.limits is some(limits)
    and walls.keeps_tilt(seen.differential, near, far, limits.tilt)
}

spec fn is_covered(state: State) -> Bool {
  (any name: Name { state.buildings.row(name)?.is_retired == false }) and every name: Name {
    if state.buildings.row(name)?.is_retired == false {
      any marker: Name { history.is_watched(state, marker, name) }
    }
  }
}

spec fn markers_are_safe(state: State, at: Moment) -> Bool {
  every name: Name {
    if state.markers.row(name) is some(it) and not it.is_retired {
      marker_is_safe(state, name, it.building, at)
    }
  }
}

spec fn walls_are_safe(state: State, at: Moment) -> Bool {
  every name: Name {
    if state.walls.row(name) is some(wall) {
      every i, near in wall.stations {
        every j, far in wall.stations {
          if walls.is_span(wall, i, j) { span_is_safe(state, near, far, wall.building, at) }
        }
      }
    }
  }
}

// There are buildings, each has markers, all were measured, and nothing is over its limit.
pub spec fn is_safe(state: State, at: Moment) -> Bool {
  is_covered(state) and markers_are_safe(state, at) and walls_are_safe(state, at)
}

// A round is recorded as safe exactly when it's usable and leaves the site safe.
pub spec fn new_rounds_are_judged(before: State, after: State) -> Bool {
  every at: Moment {
    if before.rounds.row(at) is none and after.rounds.row(at) is some(round) {
      (round.verdict is :safe) == (round.shift is not none and is_safe(after, at))
    }
  }
}
