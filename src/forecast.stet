// When a marker's settlement will reach its limit, if it goes on as it has for the last week.
import ./history
import ./settlement { Sample }
import ./state { State }
import ./steps
import ./units { Limit, Mm, Name }

const day = 24h
const week = 168h
const max_due = 365

pub data Forecast {
  trend: Mm? = none,  // Per day.
  due: Int? = none,   // In whole days from the last sample.
}

// The steps from one sample to the next, since `start`. The time leaves out those across a
// replacement, in which settlement stands still.
data Steps { start: Sample, time: Duration }

// It's within its limit now, and wouldn't be after this many days at its trend.
pub spec fn passes_within(days: Int, settlement: Mm, trend: Mm?, limit: Limit) -> Bool {
  trend is some(daily)
    and -limit <= settlement <= limit
    and (settlement.units + daily.units * days).abs() > limit.units
}

// At this sample, the marker isn't due to reach its limit in fewer than this many days.
pub spec fn keeps_days(state: State, marker: Name, last: Sample, limit: Limit, days: Int) -> Bool {
  every trend: Mm? {
    if steps.is_trend(trend, last, state, marker) {
      not passes_within(days, last.settlement, trend, limit)
    }
  }
}

pub spec fn is_sample_of(state: State, marker: Name, sample: Sample) -> Bool {
  history.can_trust_handovers(state) and state.samples.row((marker, sample.at)) == sample
}

pub fn at_sample(state: State, marker: Name, last: Sample, limit: Limit) -> Forecast {
  claim if is_sample_of(state, marker, last) { steps.is_trend(result.trend, last, state, marker) }
  claim if is_sample_of(state, marker, last) {
    every trend: Mm? {
      if steps.is_trend(trend, last, state, marker) { trend == result.trend }
    }
  }

  claim if result.due is some(days) { 0 <= days <= 365 }
  claim every days in 1..=366 {
    (result.due is some(it) and it < days)
      == passes_within(days, last.settlement, result.trend, limit)
  }

  Steps { start, time } = latest_steps(state, marker, last)

  // The steps can start at only one sample, so there's only one trend.
  prove if is_sample_of(state, marker, last) {
    every other: Sample {
      if steps.is_start(other, last, state, marker) { other == start }
    }
  }

  trend = if time <= week {
    per_day(last.settlement - start.settlement, time)
  } else {
    next = state.first_sample_from(marker, start.at + 1us) else panic("there are steps")
    prove if is_sample_of(state, marker, last) {
      every other: Sample {
        steps.is_step(start, other, state, marker) == (other == next)
      }
    }

    some(per_day_of_week(start, next, last, time))
  }

  Forecast { trend, due: due(last.settlement, trend, limit) }
}

fn per_day(sunk: Mm, time: Duration) -> Mm? {
  claim steps.is_trend_over(result, sunk.units, time.micros())

  if time < day { none } else { units.scale_up(sunk, day.micros(), time.micros()) }
}

// The steps total `time`, which is over a week. So the oldest, from `start` to `next`, loses that
// much of its time, and the same share of its settlement.
fn per_day_of_week(start: Sample, next: Sample, last: Sample, time: Duration) -> Mm {
  require start.at < next.at, time > week
  claim steps.is_trend_of_week(result, start, next, last, time.micros())

  // Both are multiplied by the oldest step's time, so that nothing is rounded until the end.
  oldest = i128((next.at - start.at).micros())
  sunk = oldest * (last.settlement - start.settlement).units
  too_old = i128((time - week).micros()) * (next.settlement - start.settlement).units
  Mm.units(divide_up(sunk - too_old, 7 * oldest))
}

// Rounds away from zero.
fn divide_up(value: i128, by: i128) -> Int {
  require by > 0
  claim result == steps.rounded(value, by)

  Int(value.div_round(by, :up) else never)
}

fn due(settlement: Mm, daily: Mm?, limit: Limit) -> Int? {
  claim if result is some(days) { 0 <= days <= 365 }
  claim every days in 1..=366 {
    (result is some(it) and it < days) == passes_within(days, settlement, daily, limit)
  }

  trend = try daily
  if trend == 0 or settlement.abs() > limit { return none }
  left = if trend > 0 { limit - settlement } else { limit + settlement }
  days = left.units / trend.abs().units
  if days > max_due { none } else { days }
}

// Finds the latest steps that total a week, or else all of them. It reads only a few samples,
// however many rounds and replacements there were.
fn latest_steps(state: State, marker: Name, last: Sample) -> Steps {
  claim if is_sample_of(state, marker, last) {
    steps.is_start(result.start, last, state, marker)
      and result.time.micros() == steps.time_between(result.start.at, last.at, state, marker)
  }

  // Usually one marker has been there all week. Subtracting stops at the earliest Moment, so the
  // week is tested too.
  spec is_sound = is_sample_of(state, marker, last)
  if state.sample_as_of(marker, last.at - week) is some(start)
      and last.at - start.at >= week
      and state.replaced_between(marker, start, last) is none {
    proof if is_sound { steps.starts_at(start, last, last, state, marker) }
    return Steps { start, time: last.at - start.at }
  }

  total = step_time(state, marker, last)
  if total < week {
    return Steps { start: state.first_sample(marker) else panic("it has `last`"), time: total }
  }

  surplus = total - week
  end = first_past(state, marker, last, surplus)
  since_end = total - step_time(state, marker, end)
  start = state.sample_as_of(marker, end.at - (week - since_end)) else panic("there's a surplus")
  proof if is_sound {
    steps.has_the_rest(end.at, surplus.micros(), state, marker)
    steps.starts_at(start, end, last, state, marker)
  }

  Steps { start, time: since_end + (end.at - start.at) }
}

// Of the markers that have been in this place, finds the first whose steps took the total past this
// time, and returns its last sample.
fn first_past(state: State, marker: Name, last: Sample, time: Duration) -> Sample {
  spec is_sound =
    is_sample_of(state, marker, last) and 0 <= time.micros() < steps.time_by(last.at, state, marker)
  claim if is_sound {
    is_sample_of(state, marker, result)
      and result.at <= last.at
      and steps.time_by(result.at, state, marker) > time.micros()
  }

  claim if is_sound {
    every at: Moment {
      if any it in history.replacements(state, marker) { at < it <= result.at } {
        steps.time_by(at, state, marker) <= time.micros()
      }
    }
  }

  replacements = state.replacements_of(marker).filter(at => at <= last.at).sorted()

  // A proof can't follow `partition_point` through reads of the disk.
  var low = 0, high = replacements.size
  while low < high {
    invariant if is_sound and low > 0 {
      steps.time_before(replacements[low - 1], state, marker) <= time.micros()
    }

    invariant if is_sound and high < replacements.size {
      steps.time_before(replacements[high], state, marker) > time.micros()
    }

    middle = (low + high) / 2
    if step_time_before(state, marker, replacements[middle]) <= time {
      low = middle + 1
    } else {
      high = middle
    }
  }

  proof if low > 0 { steps.all_before(replacements[low - 1], state, marker) }
  replaced_at = replacements.get(low) else return last
  end = state.sample_before(marker, replaced_at) else panic("there were steps before it")
  proof if is_sound { steps.stands_still(end.at, replaced_at - 1us, state, marker) }
  end
}

// The time in all of a marker's steps up to a sample, except those across a replacement.
fn step_time(state: State, marker: Name, sample: Sample) -> Duration {
  claim if is_sample_of(state, marker, sample) {
    result.micros() == steps.time_by(sample.at, state, marker)
  }

  spec is_sound = is_sample_of(state, marker, sample)
  replaced_at = state.replaced_between(marker, none, sample) else {
    first = state.first_sample(marker) else panic("it has `sample`")
    proof if is_sound { steps.counts_all(first.at, sample.at, state, marker) }
    return sample.at - first.at
  }

  first = state.first_sample_from(marker, replaced_at) else panic("it has `sample`")
  proof if is_sound {
    steps.skips_a_replacement(replaced_at, first, state, marker)
    steps.counts_all(first.at, sample.at, state, marker)
  }

  // allow(may-not-terminate): each step goes to an earlier one of at most 1,000 replacements
  step_time_before(state, marker, replaced_at) + (sample.at - first.at)
}

// The same, up to the last sample before a replacement.
pub fn step_time_before(state: State, marker: Name, replaced_at: Moment) -> Duration {
  claim if history.can_trust_handovers(state) {
    result.micros() == steps.time_before(replaced_at, state, marker)
  }

  if state.handovers.get((marker, replaced_at))?.step_time is some(saved) { return saved }
  last = state.sample_before(marker, replaced_at) else return 0s
  proof if history.can_trust_handovers(state) {
    steps.stands_still(last.at, replaced_at - 1us, state, marker)
  }

  step_time(state, marker, last)
}
