// How fast a marker is sinking, and whether that's speeding up. Both are measured over a day or
// more, since between two rounds the instrument's noise would swamp them.
import ./settlement { Sample }
import ./state { State }
import ./units { Mm, Name }

const day = 24h
const seconds_per_day = 86_400

pub data Movement {
  rate: Mm? = none,  // Per day. There's none at a marker's first sample.
  // Per day, per day. There's none until the marker has two days of samples.
  acceleration: Mm? = none,
}

pub fn at_sample(state: State, marker: Name, sample: Sample) -> Movement {
  day_before = state.sample_as_of(marker, sample.at - day)

  // After a long gap, the rate since `day_before` would spread a sudden drop over the whole gap. So
  // the day's first sample is tried too, and the faster rate counts.
  first_of_day = state.first_sample_from(marker, sample.at - day)
  var rates = List<Mm>()
  for start in [day_before, first_of_day] {
    if start is some(earlier) and earlier.at < sample.at { rates.push(rate(earlier, sample)) }
  }

  var movement = Movement { rate: rates.max_by(each => each.abs()) }
  if day_before is some(middle) and state.sample_as_of(marker, middle.at - day) is some(first) {
    movement.acceleration = acceleration(first, middle, sample)
  }

  movement
}

// A change in less than a day counts as that day's whole movement.
fn rate(from: Sample, to: Sample) -> Mm {
  seconds = max((to.at - from.at).seconds(), seconds_per_day)
  units.scale_up(to.settlement - from.settlement, seconds_per_day, seconds)
}

// The change from the first interval's rate to the second's, over the time between their middles.
fn acceleration(first: Sample, middle: Sample, last: Sample) -> Mm {
  early_days = (middle.at - first.at).float_seconds() / F64(seconds_per_day)
  late_days = (last.at - middle.at).float_seconds() / F64(seconds_per_day)
  early_rate = F64(middle.settlement - first.settlement) / early_days
  late_rate = F64(last.settlement - middle.settlement) / late_days
  Mm.from_float((late_rate - early_rate) / ((early_days + late_days) / 2), :half_even)
    else panic("each interval is at least a day")
}
