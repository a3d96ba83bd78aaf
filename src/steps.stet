// What a marker's trend has to be, going through its whole history. Only claims use this.
part proofs/steps

import ./history { Samples }
import ./settlement { Sample }
import ./state { State }
import ./units { Mm, Name }

// Times here are in microseconds.
const day = 86_400_000_000
const week = 604_800_000_000

// A marker's last sample so far, its first since it was replaced, and the time in all its steps.
pub spec data Walk { at: Moment, since: Moment, time: Int }

// Goes through each microsecond from the beginning of time, and leaves out the steps across a
// replacement.
pub spec fn walk(at: Moment, samples: Samples, marker: Name, replaced: [Moment]) -> Walk? {
  opaque

  decreases at.micros() + (1 << 59)
  claim if result is some(it) {
    it.at <= at
      and samples.row((marker, it.at)) is not none
      and 0 <= it.time <= it.at.micros() + (1 << 59)
  }

  claim every time: Moment {
    if time <= at and samples.row((marker, time)) is not none {
      result is some(it) and time <= it.at
    }
  }

  previous = if at - 1us < at { walk(at - 1us, samples, marker, replaced) } else { none }
  if samples.row((marker, at)) is none { return previous }
  last = previous else return Walk { at, since: at, time: 0 }
  if any time in replaced { last.at < time <= at } {
    return Walk { at, since: at, time: last.time }
  }

  Walk { ..last, at, time: last.time + at.micros() - last.at.micros() }
}

pub spec fn time_by(at: Moment, state: State, marker: Name) -> Int {
  walk(at, state.samples, marker, history.replacements(state, marker))?.time else 0
}

pub spec fn time_before(at: Moment, state: State, marker: Name) -> Int {
  if at - 1us < at { time_by(at - 1us, state, marker) } else { 0 }
}

pub spec fn time_between(from: Moment, to: Moment, state: State, marker: Name) -> Int {
  time_by(to, state, marker) - time_by(from, state, marker)
}

// The steps from `start` to `last` total a week, or are all that there are, and no fewer would do.
pub spec fn is_start(start: Sample, last: Sample, state: State, marker: Name) -> Bool {
  start.at <= last.at and state.samples.row((marker, start.at)) == start and every at: Moment {
    if state.samples.row((marker, at)) is not none {
      (if at < start.at { time_between(start.at, last.at, state, marker) >= week })
        and if start.at < at <= last.at { time_between(at, last.at, state, marker) < week }
    }
  }
}

// The quotient, rounded away from zero.
pub spec fn rounded(value: Int, by: Int) -> Int {
  if by > 0 { value.sign() * value.abs().ceil_div(by) } else { 0 }
}

// It's the settlement over the time, in millimeters a day and rounded away from zero.
pub spec fn is_trend_over(trend: Mm?, sunk: Int, time: Int) -> Bool {
  if time < day { return trend is none }
  trend is some(it) and it.units == sunk.sign() * (sunk.abs() * day).ceil_div(time)
}

// The same over exactly a week, when the steps total `time`, which is more. The oldest runs from
// `start` to `next`, and the same share counts of its settlement as of its time.
pub spec fn is_trend_of_week(
  trend: Mm?,
  start: Sample,
  next: Sample,
  last: Sample,
  time: Int,
) -> Bool {
  oldest = next.at.micros() - start.at.micros()
  counted = oldest - (time - week)
  scaled = (next.settlement.units - start.settlement.units) * counted
    + (last.settlement.units - next.settlement.units) * oldest
  oldest > 0 and trend is some(it) and it.units == rounded(scaled, 7 * oldest)
}

// A step runs from one sample to the next.
pub spec fn is_step(from: Sample, to: Sample, state: State, marker: Name) -> Bool {
  state.samples.row((marker, to.at)) == to
    and history.is_previous(from, state.samples, marker, to.at)
}

// Settlement stands still across a replacement, so those steps add none.
pub spec fn is_trend_from(
  trend: Mm?,
  start: Sample,
  last: Sample,
  state: State,
  marker: Name,
) -> Bool {
  time = time_between(start.at, last.at, state, marker)
  if time <= week {
    return is_trend_over(trend, last.settlement.units - start.settlement.units, time)
  }

  any next: Sample {
    is_step(start, next, state, marker) and is_trend_of_week(trend, start, next, last, time)
  }
}

pub spec fn is_trend(trend: Mm?, last: Sample, state: State, marker: Name) -> Bool {
  any start: Sample {
    is_start(start, last, state, marker) and is_trend_from(trend, start, last, state, marker)
  }
}

// ## What must never happen

// A new marker's first sample has the settlement and the trend of the old one's last, and so it has
// the same `due`.
pub proof fn replacing_keeps_the_forecast(
  state: State,
  marker: Name,
  last: Sample,
  first: Sample,
  trend: Mm?,
) {
  require history.samples_are_right(state), state.samples.row((marker, first.at)) == first
  require history.is_previous(last, state.samples, marker, first.at)
  require any time in history.replacements(state, marker) { last.at < time <= first.at }
  claim first.settlement == last.settlement
  claim if is_trend(trend, last, state, marker) { is_trend(trend, first, state, marker) }

  stands_still(last.at, first.at - 1us, state, marker)
  prove time_by(first.at, state, marker) == time_by(last.at, state, marker)
}
