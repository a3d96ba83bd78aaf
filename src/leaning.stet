// What a span's figures have to be, going through its whole history. Only claims use this.
part proofs/leaning

import ./differential { Comparison, Elevations, Pair, Progress }
import ./history { Samples }
import ./state { State }
import ./units { Name }

// The differential is in hundredths of a millimeter.
pub spec data Seen { elevations: Elevations, differential: Int }

// The two markers' elevations at this time, if a round then measured both.
pub spec fn elevations_at(samples: Samples, pair: Pair, at: Moment) -> Elevations? {
  near = try samples.row((pair.near, at))
  far = try samples.row((pair.far, at))
  Elevations { at, near: near.elevation, far: far.elevation }
}

pub spec fn gap(elevations: Elevations) -> Int { elevations.near.units - elevations.far.units }

// The differential starts at zero, stands still across a replacement, and otherwise changes by how
// much more the far marker sank.
pub spec fn step(previous: Seen?, elevations: Elevations, replaced: [Moment]) -> Seen {
  last = previous else return Seen { elevations, differential: 0 }
  if any time in replaced { last.elevations.at < time <= elevations.at } {
    Seen { elevations, differential: last.differential }
  } else {
    Seen { elevations, differential: last.differential + gap(elevations) - gap(last.elevations) }
  }
}

// Takes that step at each microsecond, from the beginning of time, when both markers were measured.
pub spec fn seen_by(at: Moment, samples: Samples, pair: Pair, replaced: [Moment]) -> Seen? {
  opaque

  decreases at.micros() + (1 << 59)
  claim if result is some(it) {
    it.elevations.at <= at and elevations_at(samples, pair, it.elevations.at) == it.elevations
  }

  claim every time: Moment {
    if time <= at and elevations_at(samples, pair, time) is not none {
      result is some(it) and time <= it.elevations.at
    }
  }

  previous = if at - 1us < at { seen_by(at - 1us, samples, pair, replaced) } else { none }
  elevations = elevations_at(samples, pair, at) else return previous
  step(previous, elevations, replaced)
}

pub spec fn replacements(state: State, pair: Pair) -> [Moment] {
  history.replacements(state, pair.near) + history.replacements(state, pair.far)
}

pub spec fn seen(state: State, pair: Pair, at: Moment) -> Seen? {
  seen_by(at, state.samples, pair, replacements(state, pair))
}

pub spec fn as_seen(comparison: Comparison?) -> Seen? {
  it = try comparison
  Seen { elevations: it.elevations, differential: it.differential.units }
}

pub spec fn is_right(progress: Progress, state: State, pair: Pair) -> Bool {
  as_seen(progress.comparison) == seen(state, pair, progress.through)
}

// Each row is what the history gives, through the time of some round.
pub spec fn saved_progress_is_right(state: State) -> Bool {
  every pair: Pair {
    if state.progress.row(pair) is some(it) {
      is_right(it, state, pair) and state.rounds.row(it.through) is not none
    }
  }
}

// ## What must never happen

// A building that sinks evenly never shows a tilt. `sunk` says how far it had sunk at each time,
// and each marker stays at a fixed height on it, which changes only when that marker is replaced.
// The markers may have been measured in any rounds at all.
pub proof fn even_sinking_is_never_tilt(
  state: State,
  pair: Pair,
  at: Moment,
  sunk: fn(Moment) -> Int,
) {
  require sinks_with(state, pair.near, sunk), sinks_with(state, pair.far, sunk)
  decreases at.micros() + (1 << 59)
  claim if seen(state, pair, at) is some(it) { it.differential == 0 }

  if at - 1us < at { even_sinking_is_never_tilt(state, pair, at - 1us, sunk) }
}

spec fn sinks_with(state: State, marker: Name, sunk: fn(Moment) -> Int) -> Bool {
  every from: Moment, to: Moment {
    if from < to
        and state.samples.row((marker, from)) is some(first)
        and state.samples.row((marker, to)) is some(last)
        and not any time in history.replacements(state, marker) { from < time <= to } {
      first.elevation.units - last.elevation.units == sunk(to) - sunk(from)
    }
  }
}

// A replacement neither adds to a tilt nor takes away from it. At the first round to measure the
// new marker with its neighbor, the differential is what it was just before the replacement.
pub proof fn replacing_keeps_the_tilt(state: State, pair: Pair, replaced_at: Moment, at: Moment) {
  require history.replacements(state, pair.near).has(replaced_at)
    or history.replacements(state, pair.far).has(replaced_at)
  require replaced_at - 1us < replaced_at <= at
  require every time: Moment {
    if replaced_at <= time < at { elevations_at(state.samples, pair, time) is none }
  }

  claim (seen(state, pair, at)?.differential else 0)
    == (seen(state, pair, replaced_at - 1us)?.differential else 0)

  stands_still(replaced_at - 1us, at - 1us, state.samples, pair, replacements(state, pair))
}
