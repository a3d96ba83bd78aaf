// When a marker's settlement will reach its limit, if it goes on as it has for the last week.
import ./movement
import ./settlement { Sample }
import ./state { State }
import ./units { Limit, Mm, Name }

const day = 24h
const week = 168h
const max_due = 365

pub data Forecast {
  trend: Mm? = none,  // Per day.
  due: Int? = none,   // In whole days from the last sample.
}

// The steps from one sample to the next, since `start`. The time leaves out those across a
// replacement, in which settlement stands still.
data Steps { start: Sample, time: Duration }

pub fn at_sample(state: State, marker: Name, last: Sample, limit: Limit) -> Forecast {
  Steps { start, time } = latest_steps(state, marker, last)
  if time < day { return Forecast {} }
  trend = units.scale_up(last.settlement - start.settlement, day.micros(), time.micros())
  Forecast { trend, due: due(last.settlement, trend, limit) }
}

fn due(settlement: Mm, trend: Mm, limit: Limit) -> Int? {
  if trend == 0 or settlement.abs() > limit { return none }
  left = if trend > 0 { limit - settlement } else { limit + settlement }
  days = left.units / trend.abs().units
  if days > max_due { none } else { days }
}

// Finds the latest steps that total a week, or else all of them. It reads only a few samples,
// however many rounds and replacements there were.
fn latest_steps(state: State, marker: Name, last: Sample) -> Steps {
  week_before = state.sample_as_of(marker, last.at - week)
  if week_before is some(start) and movement.replaced_between(state, marker, start, last) is none {
    return Steps { start, time: last.at - start.at }
  }

  total = step_time(state, marker, last)
  if total < week {
    return Steps { start: state.first_sample(marker) else panic("it has `last`"), time: total }
  }

  // The steps start at one of the samples of the first marker to take the total past the surplus.
  surplus = total - week
  replacements = state.replacements_of(marker).filter(at => at <= last.at).sorted()
  n = replacements.partition_point(at => step_time_before(state, marker, at) <= surplus)
  end = if replacements.get(n) is some(at) {
    state.sample_before(marker, at) else panic("there were steps before it")
  } else {
    last
  }

  since_end = total - step_time(state, marker, end)
  start = state.sample_as_of(marker, end.at - (week - since_end)) else panic("there's a surplus")
  Steps { start, time: since_end + (end.at - start.at) }
}

// The time in all of a marker's steps up to a sample, except those across a replacement.
fn step_time(state: State, marker: Name, sample: Sample) -> Duration {
  replaced_at = movement.replaced_between(state, marker, none, sample)
    else return sample.at - (state.first_sample(marker) else panic("it has `sample`")).at
  first = state.first_sample_from(marker, replaced_at) else panic("it has `sample`")

  // allow(may-not-terminate): each step goes to an earlier one of at most 1,000 replacements
  step_time_before(state, marker, replaced_at) + (sample.at - first.at)
}

// The same, up to the last sample before a replacement.
pub fn step_time_before(state: State, marker: Name, replaced_at: Moment) -> Duration {
  if state.old_rates.get((marker, replaced_at))?.step_time is some(saved) { return saved }
  last = state.sample_before(marker, replaced_at) else return 0s
  step_time(state, marker, last)
}
