// What it takes for the site to be called safe, in terms of what's stored.
part proofs/safety

import ./alerts
import ./differential { Pair }
import ./figures { Figures }
import ./forecast
import ./history
import ./leaning
import ./movement
import ./settlement { Sample }
import ./state { State, Station, Thresholds }
import ./steps
import ./units { Mm, Name }
import ./verdict { Verdict }
import ./walls { Span }

// The round at this time measured the marker, and found it within its building's limits.
spec fn marker_is_safe(state: State, name: Name, building: Name, at: Moment) -> Bool {
  state.samples.row((name, at)) is some(sample)
    and state.buildings.row(building)?.limits is some(limits)
    and -limits.settlement <= sample.settlement <= limits.settlement
    and movement.keeps_rate(
      state.samples,
      name,
      history.replacements(state, name),
      sample,
      limits.rate,
    )
}

// The differential, from the span's whole history, is within the limit for its length.
spec fn span_is_safe(
  state: State,
  near: Station,
  far: Station,
  building: Name,
  at: Moment,
) -> Bool {
  seen = leaning.seen(state, Pair { near: near.marker, far: far.marker }, at) else return true
  state.buildings.row(building)?.limits is some(limits)
    and walls.keeps_tilt(seen.differential, near, far, limits.tilt)
}

spec fn is_covered(state: State) -> Bool {
  (any name: Name { state.buildings.row(name)?.is_retired == false }) and every name: Name {
    if state.buildings.row(name)?.is_retired == false {
      any marker: Name { history.is_watched(state, marker, name) }
    }
  }
}

// Any building that has two markers in use has a wall, so its tilt is checked.
spec fn is_walled(state: State) -> Bool {
  every building: Name, one: Name, other: Name {
    if one != other
        and history.is_watched(state, one, building)
        and history.is_watched(state, other, building) {
      any name: Name { state.walls.row(name)?.building == building }
    }
  }
}

spec fn markers_are_safe(state: State, at: Moment) -> Bool {
  every name: Name {
    if state.markers.row(name) is some(it) and not it.is_retired {
      marker_is_safe(state, name, it.building, at)
    }
  }
}

spec fn walls_are_safe(state: State, at: Moment) -> Bool {
  every name: Name {
    if state.walls.row(name) is some(wall) {
      every i, near in wall.stations {
        every j, far in wall.stations {
          if walls.is_span(wall, i, j) { span_is_safe(state, near, far, wall.building, at) }
        }
      }
    }
  }
}

// There are buildings, each has markers and any wall that it needs, all the markers were measured,
// and nothing is over its limit.
pub spec fn is_within_limits(state: State, at: Moment) -> Bool {
  is_covered(state)
    and is_walled(state)
    and markers_are_safe(state, at)
    and walls_are_safe(state, at)
}

spec fn marker_keeps(
  thresholds: Thresholds,
  state: State,
  name: Name,
  building: Name,
  at: Moment,
) -> Bool {
  sample = state.samples.row((name, at)) else return false
  limits = state.buildings.row(building)?.limits else return false
  (if thresholds.settlement is some(threshold) { -threshold <= sample.settlement <= threshold })
    and (if thresholds.rate is some(threshold) {
      movement.keeps_rate(state.samples, name, history.replacements(state, name), sample, threshold)
    })
    and if thresholds.days is some(days) {
      forecast.keeps_days(state, name, sample, limits.settlement, days)
    }
}

spec fn span_keeps(
  thresholds: Thresholds,
  state: State,
  near: Station,
  far: Station,
  at: Moment,
) -> Bool {
  seen = leaning.seen(state, Pair { near: near.marker, far: far.marker }, at) else return true
  if thresholds.tilt is some(threshold) {
    walls.keeps_tilt(seen.differential, near, far, threshold)
  } else {
    true
  }
}

spec fn building_keeps(thresholds: Thresholds, state: State, building: Name, at: Moment) -> Bool {
  (every name: Name {
    if history.is_watched(state, name, building) {
      marker_keeps(thresholds, state, name, building, at)
    }
  })
    and every name: Name {
      if state.walls.row(name) is some(wall) and wall.building == building {
        every i, near in wall.stations {
          every j, far in wall.stations {
            if walls.is_span(wall, i, j) { span_keeps(thresholds, state, near, far, at) }
          }
        }
      }
    }
}

// Nothing is over the thresholds that are in force at this time, or due sooner than they allow.
pub spec fn is_within_thresholds(state: State, at: Moment) -> Bool {
  every building: Name, thresholds: Thresholds {
    if alerts.are_in_force(thresholds, state, building, at) {
      building_keeps(thresholds, state, building, at)
    }
  }
}

// Thresholds only ever decide between `safe` and `alert`. `counts` says whether the round is usable
// and recent.
pub spec fn is_judged(judged: Verdict, counts: Bool, state: State, at: Moment) -> Bool {
  (judged is :safe | :alert) == (counts and is_within_limits(state, at))
    and if judged is :safe | :alert { (judged is :safe) == is_within_thresholds(state, at) }
}

// A round is recorded as safe exactly when it's usable and leaves the site within its limits and
// its thresholds.
pub spec fn new_rounds_are_judged(before: State, after: State) -> Bool {
  every at: Moment {
    if before.rounds.row(at) is none and after.rounds.row(at) is some(round) {
      is_judged(round.verdict, round.shift is not none, after, at)
    }
  }
}
