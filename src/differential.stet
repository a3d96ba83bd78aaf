// Follows two markers from each round that measured both to the next. A round that measured only
// one is left out, or a building that sinks evenly would seem to lean toward that marker.
import server/store
import ./history
import ./leaning
import ./state { State }
import ./units { Elevation, Mm, Name }

// The far marker is the one that's further along the wall.
pub data Pair { near: Name, far: Name }

pub Pair is Ordered

// The two markers' elevations in a round that measured both.
pub data Elevations { at: Moment, near: Elevation, far: Elevation }

// The differential is how much more the far marker had been seen to sink by that round.
pub data Comparison { elevations: Elevations, differential: Mm }

pub Comparison is store.Row { elevations as "levels" }

// The comparison at the last round, through a time, that measured both markers.
pub data Progress { through: Moment, comparison: Comparison? }

pub type Saved = store.Table<Pair, Progress>

// `replacements` has the times when either marker was replaced.
fn next_comparison(
  previous: Comparison?,
  elevations: Elevations,
  replacements: [Moment],
) -> Comparison {
  claim leaning.as_seen(result) == leaning.step(leaning.as_seen(previous), elevations, replacements)

  // Sinking evenly never makes a wall lean, and never straightens one.
  claim if previous is some(last)
      and last.elevations.far - elevations.far == last.elevations.near - elevations.near {
    result.differential == last.differential
  }

  last = previous else return Comparison { elevations, differential: 0 }
  if replacements.any(time => last.elevations.at < time <= elevations.at) {
    return Comparison { ..last, elevations }
  }

  change = (elevations.near - elevations.far) - (last.elevations.near - last.elevations.far)
  Comparison { elevations, differential: last.differential + change }
}

pub spec fn can_start_from(state: State, pair: Pair, earlier: Progress?) -> Bool {
  history.is_filed_by_time(state.samples)
    and (if state.progress.row(pair) is some(it) { leaning.is_right(it, state, pair) })
    and if earlier is some(it) { leaning.is_right(it, state, pair) }
}

// Compares two markers as of a time. It carries on from the latest round's progress, or from the
// caller's `earlier` one if that's missing or has gone past the time. From there it visits only the
// first and last rounds between one replacement and the next.
pub fn compare(state: State, pair: Pair, at: Moment, earlier: Progress?) -> Progress {
  require if earlier is some(progress) { progress.through <= at }
  claim result.through == at
  claim if can_start_from(state, pair, earlier) { leaning.is_right(result, state, pair) }

  var known = state.progress.get(pair) else earlier
  if known?.comparison?.elevations.at is some(latest) and latest > at { known = earlier }

  replacements = state.replacements_of(pair.near) + state.replacements_of(pair.far)
  spec is_sound = can_start_from(state, pair, earlier)
  var comparison = known?.comparison, through = known?.through
  while first_elevations(state, pair, through, at) is some(first) {
    invariant if is_sound {
      leaning.as_seen(comparison)
        == leaning.seen_through(through, state.samples, pair, replacements)
    }

    invariant if is_sound and comparison is some(it) { it.elevations.at <= at }

    next_replacement = replacements.filter(time => first.at < time <= at).min()
    end = if next_replacement is some(time) { time - 1us } else { at }
    last = last_elevations(state, pair, end) else panic("both were measured at `first`")

    proof if is_sound {
      leaning.takes_one_step(through, first, state.samples, pair, replacements)
      leaning.skips_to_the_last(first.at, end, state.samples, pair, replacements)
    }

    comparison = next_comparison(comparison, first, replacements)
    comparison = next_comparison(comparison, last, replacements)
    through = end
  }

  proof if is_sound and through is some(time) {
    leaning.stands_still(min(time, at), max(time, at), state.samples, pair, replacements)
  }

  Progress { through: at, comparison }
}

// Whether the progress counted a round that a marker's replacement or discard at this time changes.
fn Progress.is_spoiled(self, pair: Pair, marker: Name, at: Moment) -> Bool {
  (pair.near == marker or pair.far == marker)
    and @comparison is some(last)
    and last.elevations.at >= at
}

pub spec fn has_forgotten(was: Saved, now: Saved, marker: Name, at: Moment) -> Bool {
  every pair: Pair {
    if now.row(pair) is some(it) { was.row(pair) == it and not it.is_spoiled(pair, marker, at) }
  }
}

// Drops the progress that a marker's replacement or discard at this time makes wrong.
pub fn forget_from(edit saved: Saved, marker: Name, at: Moment) {
  claim has_forgotten(old saved, saved, marker, at)

  rows = saved.all().to_list()
  for done, (pair, progress) in rows {
    invariant every other: Pair {
      saved.row(other) is none or saved.row(other) == (old saved).row(other)
    }

    invariant every i in 0..done {
      if rows[i].1.is_spoiled(rows[i].0, marker, at) { saved.row(rows[i].0) is none }
    }

    if progress.is_spoiled(pair, marker, at) { saved.remove(pair) }
  }
}

// Finds the first round after `after` and through `end` that measured both markers. Each marker
// skips to the other's next sample, so a long gap costs no more than a short one.
fn first_elevations(state: State, pair: Pair, after: Moment?, end: Moment) -> Elevations? {
  claim if history.is_filed_by_time(state.samples) and result is some(it) {
    leaning.is_after(it.at, after)
      and it.at <= end
      and leaning.elevations_at(state.samples, pair, it.at) == it
  }

  claim if history.is_filed_by_time(state.samples) {
    every time: Moment {
      if leaning.is_after(time, after)
          and time <= end
          and leaning.elevations_at(state.samples, pair, time) is not none {
        result is some(it) and it.at <= time
      }
    }
  }

  if after is some(time) and time >= end { return none }
  var at = if after is some(time) { time + 1us } else { (try state.first_sample(pair.near)).at }
  while at <= end {
    invariant if history.is_filed_by_time(state.samples) {
      leaning.is_after(at, after) and every time: Moment {
        if leaning.is_after(time, after) and time < at {
          leaning.elevations_at(state.samples, pair, time) is none
        }
      }
    }

    near = try state.first_sample_from(pair.near, at)
    far = try state.first_sample_from(pair.far, near.at)
    at = far.at
    if near.at == at <= end {
      return Elevations { at, near: near.elevation, far: far.elevation }
    }
  }

  none
}

// Finds the last round through `end` that measured both markers, in the same way.
fn last_elevations(state: State, pair: Pair, end: Moment) -> Elevations? {
  claim if history.is_filed_by_time(state.samples) and result is some(it) {
    it.at <= end
      and leaning.elevations_at(state.samples, pair, it.at) == it
      and every time: Moment {
        if it.at < time <= end { leaning.elevations_at(state.samples, pair, time) is none }
      }
  }

  var at = end
  loop {
    // No round that was skipped measured both.
    invariant if history.is_filed_by_time(state.samples) {
      at <= end and every time: Moment {
        if at < time <= end { leaning.elevations_at(state.samples, pair, time) is none }
      }
    }

    near = try state.sample_as_of(pair.near, at)
    far = try state.sample_as_of(pair.far, near.at)
    at = far.at
    if near.at == at {
      return Elevations { at, near: near.elevation, far: far.elevation }
    }
  }
}
