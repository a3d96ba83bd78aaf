// When a marker's settlement will reach its limit, if it goes on as it has for the last week.
import ./movement
import ./settlement { Sample }
import ./state { State }
import ./units { Limit, Mm, Name }

const day = 24h
const week = 168h
const max_due = 365

pub data Forecast {
  trend: Mm? = none,  // Per day.
  due: Int? = none,   // In whole days from the last sample.
}

// The steps from one sample to the next, since `start`. The time leaves out those across a
// replacement, in which settlement stands still.
data Steps { start: Sample, time: Duration }

pub fn at_sample(state: State, marker: Name, last: Sample, limit: Limit) -> Forecast {
  Steps { start, time } = latest_steps(state, marker, last)
  if time < day { return Forecast {} }
  trend = units.scale_up(last.settlement - start.settlement, day.micros(), time.micros())
  Forecast { trend, due: due(last.settlement, trend, limit) }
}

fn due(settlement: Mm, trend: Mm, limit: Limit) -> Int? {
  if trend == 0 or settlement.abs() > limit { return none }
  left = if trend > 0 { limit - settlement } else { limit + settlement }
  days = left.units / trend.abs().units
  if days > max_due { none } else { days }
}

// Finds the latest steps that total a week, or else all of them. Between replacements only the
// first and last samples matter, so it skips the rest.
fn latest_steps(state: State, marker: Name, last: Sample) -> Steps {
  var end = last, time = 0s
  loop {
    enough = state.sample_as_of(marker, end.at - (week - time))
    replaced_at = movement.replaced_between(state, marker, enough, end)
    found = if replaced_at is some(at) {
      state.first_sample_from(marker, at)
    } else {
      enough else state.first_sample(marker)
    }

    start = found else panic("`end` is a sample")
    time += end.at - start.at
    if time >= week { return Steps { start, time } }
    end = state.sample_before(marker, start.at) else return Steps { start, time }
  }
}
