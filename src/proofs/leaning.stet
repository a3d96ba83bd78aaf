part of leaning

// Nothing changes from one round that measured both markers until the next.
pub proof fn stands_still(
  from: Moment,
  to: Moment,
  samples: Samples,
  pair: Pair,
  replaced: [Moment],
) {
  require from <= to
  require every time: Moment {
    if from < time <= to { elevations_at(samples, pair, time) is none }
  }

  decreases to.micros() - from.micros()
  claim seen_by(to, samples, pair, replaced) == seen_by(from, samples, pair, replaced)

  if from < to { stands_still(from, to - 1us, samples, pair, replaced) }
}

// The first round after `from` that measured both takes one step. With no `from`, it's the first of
// all.
pub proof fn takes_one_step(
  from: Moment?,
  elevations: Elevations,
  samples: Samples,
  pair: Pair,
  replaced: [Moment],
) {
  require elevations_at(samples, pair, elevations.at) == elevations
  require if from is some(start) { start < elevations.at }
  require every time: Moment {
    if is_after(time, from) and time < elevations.at { elevations_at(samples, pair, time) is none }
  }

  claim seen_by(elevations.at, samples, pair, replaced)
    == step(seen_through(from, samples, pair, replaced), elevations, replaced)

  if from is some(start) {
    stands_still(start, elevations.at - 1us, samples, pair, replaced)
  }
}

pub spec fn is_after(time: Moment, from: Moment?) -> Bool {
  if from is some(start) { start < time } else { true }
}

pub spec fn seen_through(at: Moment?, samples: Samples, pair: Pair, replaced: [Moment]) -> Seen? {
  seen_by(try at, samples, pair, replaced)
}

// Between replacements, only the first and last rounds matter.
pub proof fn skips_to_the_last(
  from: Moment,
  to: Moment,
  samples: Samples,
  pair: Pair,
  replaced: [Moment],
) {
  require from <= to, elevations_at(samples, pair, from) is not none
  require every time in replaced { not (from < time <= to) }
  decreases to.micros() - from.micros()
  claim seen_by(from, samples, pair, replaced) is some(first)
    and seen_by(to, samples, pair, replaced) is some(last)
    and last.differential == first.differential + gap(last.elevations) - gap(first.elevations)

  if from < to { skips_to_the_last(from, to - 1us, samples, pair, replaced) }
}

// What's seen of a span depends only on its two markers' samples up to that time, and on their
// replacements up to the last round that measured both.
pub proof fn depends_on_own_past(
  at: Moment,
  pair: Pair,
  was: Samples,
  now: Samples,
  before: [Moment],
  after: [Moment],
) {
  require every time: Moment {
    if time <= at {
      elevations_at(now, pair, time) == elevations_at(was, pair, time)
    }
  }

  require every time: Moment {
    if seen_by(at, was, pair, before) is some(it) and time <= it.elevations.at {
      after.has(time) == before.has(time)
    }
  }

  decreases at.micros() + (1 << 59)
  claim seen_by(at, now, pair, after) == seen_by(at, was, pair, before)

  spec previous = if at - 1us < at { seen_by(at - 1us, was, pair, before) } else { none }
  if at - 1us < at { depends_on_own_past(at - 1us, pair, was, now, before, after) }

  if elevations_at(was, pair, at) is some(elevations) {
    prove seen_by(at, was, pair, before) == step(previous, elevations, before)

    prove every time in before {
      if time <= at { after.has(time) }
    }

    prove every time in after {
      if time <= at { before.has(time) }
    }
  }
}

// Progress is still right if that's all that has changed.
pub proof fn is_still_right(progress: Progress, pair: Pair, was: State, now: State) {
  require is_right(progress, was, pair)
  require every time: Moment {
    if time <= progress.through {
      elevations_at(now.samples, pair, time) == elevations_at(was.samples, pair, time)
    }
  }

  require every time: Moment {
    if progress.comparison is some(it) and time <= it.elevations.at {
      history.replacements(now, pair.near).has(time)
          == history.replacements(was, pair.near).has(time)
        and history.replacements(now, pair.far).has(time)
          == history.replacements(was, pair.far).has(time)
    }
  }

  claim is_right(progress, now, pair)

  depends_on_own_past(
    progress.through,
    pair,
    was.samples,
    now.samples,
    replacements(was, pair),
    replacements(now, pair),
  )
}
