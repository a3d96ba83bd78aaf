// How fast a marker is sinking, and whether that's speeding up. Both are measured over a day or
// more, since between two rounds the instrument's noise would swamp them.
part proofs/movement

import ./history { Samples }
import ./settlement { Sample }
import ./state { State }
import ./units { Limit, Mm, Name }
import ./verdict

const day = 24h
const seconds_per_day = 86_400

pub data Movement {
  rate: Mm? = none,  // Per day. There's none at a marker's first sample.
  // Per day, per day. There's none until the same marker has two days of samples.
  acceleration: Mm? = none,
}

// Between the two samples, the marker moved no faster than the limit allows, up or down. It may use
// a whole day's allowance in less than a day.
spec fn is_slow_enough(start: Sample?, to: Sample, limit: Limit) -> Bool {
  from = start else return true
  moved = (to.settlement.units - from.settlement.units).abs()
  from.at >= to.at or moved * 86_400 <= limit.units * max((to.at - from.at).seconds(), 86_400)
}

// That's so since the last sample that's at least a day old, and since the first of the last day.
spec fn keeps_own_rate(samples: Samples, marker: Name, sample: Sample, limit: Limit) -> Bool {
  every start: Sample? {
    if history.is_latest(start, samples, marker, sample.at - 24h)
        or history.is_next(start, samples, marker, sample.at - 24h) {
      is_slow_enough(start, sample, limit)
    }
  }
}

// This was the last replacement by `at`, and the new marker has no sample that's a day old.
spec fn is_new_since(
  time: Moment,
  samples: Samples,
  marker: Name,
  replaced: [Moment],
  at: Moment,
) -> Bool {
  replaced.has(time)
    and time <= at
    and (every other: Moment {
      if time < other <= at { not replaced.has(other) }
    })
    and every other: Moment {
      if time <= other <= at - 24h { samples.row((marker, other)) is none }
    }
}

// The marker kept to the limit. If it's new, so did the old one at its last sample.
pub spec fn keeps_rate(
  samples: Samples,
  marker: Name,
  replaced: [Moment],
  sample: Sample,
  limit: Limit,
) -> Bool {
  decreases sample.at.micros() + (1 << 59)

  keeps_own_rate(samples, marker, sample, limit) and every time: Moment, last: Sample {
    if is_new_since(time, samples, marker, replaced, sample.at)
        and history.is_previous(last, samples, marker, time) {
      keeps_rate(samples, marker, replaced, last, limit)
    }
  }
}

// The rate is within a limit exactly when the marker kept to it.
pub spec fn is_rate_of(rate: Mm?, state: State, marker: Name, sample: Sample) -> Bool {
  every limit: Limit {
    verdict.is_within(rate, limit)
      == keeps_rate(state.samples, marker, history.replacements(state, marker), sample, limit)
  }
}

// The same, for the marker's last sample before a replacement.
pub spec fn is_old_rate(rate: Mm?, state: State, marker: Name, replaced_at: Moment) -> Bool {
  every limit: Limit {
    verdict.is_within(rate, limit) == every last: Sample {
      if history.is_previous(last, state.samples, marker, replaced_at) {
        keeps_rate(state.samples, marker, history.replacements(state, marker), last, limit)
      }
    }
  }
}

// A new marker's first sample is over any rate limit that the old one's last sample was over.
pub proof fn replacing_keeps_a_rate_alarm(
  samples: Samples,
  marker: Name,
  replaced: [Moment],
  last: Sample,
  first: Sample,
  limit: Limit,
) {
  require history.is_previous(last, samples, marker, first.at)
  require any time in replaced { last.at < time <= first.at }
  claim if not keeps_rate(samples, marker, replaced, last, limit) {
    not keeps_rate(samples, marker, replaced, first, limit)
  }

  if replaced.filter(time => time <= first.at).max() is some(time) {
    prove is_new_since(time, samples, marker, replaced, first.at)
    prove history.is_previous(last, samples, marker, time)
  }
}

pub fn at_sample(state: State, marker: Name, sample: Sample) -> Movement {
  claim if history.can_trust_handovers(state) { is_rate_of(result.rate, state, marker, sample) }

  day_before = state.sample_as_of(marker, sample.at - day)
  var movement = Movement { rate: shown_rate(state, marker, day_before, sample) }
  if day_before is some(middle)
      and state.sample_as_of(marker, middle.at - day) is some(first)
      and state.replaced_between(marker, first, sample) is none {
    movement.acceleration = acceleration(first, middle, sample)
  }

  movement
}

fn shown_rate(state: State, marker: Name, day_before: Sample?, sample: Sample) -> Mm? {
  claim if history.can_trust_handovers(state)
      and history.is_latest(day_before, state.samples, marker, sample.at - 24h) {
    is_rate_of(result, state, marker, sample)
  }

  // After a long gap, the rate since `day_before` would spread a sudden drop over the whole gap. So
  // the day's first sample is tried too, and the faster rate counts.
  first_of_day = state.first_sample_from(marker, sample.at - day)
  measured = faster(rate(day_before, sample), rate(first_of_day, sample))

  // Settlement stands still across a replacement, so until the new marker has a day of its own,
  // that rate can be too low.
  replaced_at = state.replaced_between(marker, day_before, sample) else return measured
  prove if history.is_latest(day_before, state.samples, marker, sample.at - 24h) {
    is_new_since(replaced_at, state.samples, marker, history.replacements(state, marker), sample.at)
  }

  // allow(may-not-terminate): each step goes to an earlier one of at most 1,000 replacements
  faster(measured, old_rate(state, marker, replaced_at))
}

// The rate that's shown for the last sample before a replacement. The old marker may have been new
// itself, and so on back, as far as a handover that was saved.
pub fn old_rate(state: State, marker: Name, replaced_at: Moment) -> Mm? {
  claim if history.can_trust_handovers(state) { is_old_rate(result, state, marker, replaced_at) }

  if state.handovers.get((marker, replaced_at)) is some(saved) { return saved.rate }
  last = try state.sample_before(marker, replaced_at)
  shown_rate(state, marker, state.sample_as_of(marker, last.at - day), last)
}

// A change in less than a day counts as that day's whole movement.
fn rate(start: Sample?, to: Sample) -> Mm? {
  claim every limit: Limit {
    verdict.is_within(result, limit) == is_slow_enough(start, to, limit)
  }

  from = try start
  if from.at >= to.at { return none }
  seconds = max((to.at - from.at).seconds(), seconds_per_day)
  units.scale_up(to.settlement - from.settlement, seconds_per_day, seconds)
}

fn faster(one: Mm?, other: Mm?) -> Mm? {
  claim every limit: Limit {
    verdict.is_within(result, limit)
      == (verdict.is_within(one, limit) and verdict.is_within(other, limit))
  }

  first = one else return other
  second = other else return one
  if second.abs() > first.abs() { second } else { first }
}

// The change from the first interval's rate to the second's, over the time between their middles.
fn acceleration(first: Sample, middle: Sample, last: Sample) -> Mm {
  early_days = (middle.at - first.at).float_seconds() / F64(seconds_per_day)
  late_days = (last.at - middle.at).float_seconds() / F64(seconds_per_day)
  early_rate = F64(middle.settlement - first.settlement) / early_days
  late_rate = F64(last.settlement - middle.settlement) / late_days
  Mm.from_float((late_rate - early_rate) / ((early_days + late_days) / 2), :half_even)
    else panic("each interval is at least a day")
}
