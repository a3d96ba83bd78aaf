// What a figure can depend on. Only claims use this.
//
// `site.apply` claims that a discard takes away one elevation and changes no other. So its marker's
// figures are then those of a site that never took the reading, and the other markers', and those
// of the spans between them, are as they were.
import ./differential { Pair }
import ./history
import ./leaning
import ./movement
import ./settlement { Sample }
import ./state { State }
import ./steps
import ./units { Limit, Mm, Name }

// On both sites, the marker has the same elevations and replacements. Anything else may differ.
spec fn reads_alike(one: State, other: State, marker: Name) -> Bool {
  history.samples_are_right(one) and history.samples_are_right(other) and every at: Moment {
    one.samples.row((marker, at))?.elevation == other.samples.row((marker, at))?.elevation
      and history.replacements(one, marker).has(at) == history.replacements(other, marker).has(at)
  }
}

// A marker's settlement, rate and trend depend only on its own elevations and replacements.
pub proof fn a_marker_goes_by_its_own_readings(
  one: State,
  other: State,
  marker: Name,
  sample: Sample,
) {
  require reads_alike(one, other, marker), one.samples.row((marker, sample.at)) == sample
  claim other.samples.row((marker, sample.at)) == sample
  claim every rate: Mm? {
    movement.is_rate_of(rate, one, marker, sample)
      == movement.is_rate_of(rate, other, marker, sample)
  }

  claim every trend: Mm? {
    steps.is_trend(trend, sample, one, marker) == steps.is_trend(trend, sample, other, marker)
  }

  prove every at: Moment {
    one.samples.row((marker, at)) == other.samples.row((marker, at))
  } by {
    samples_match(one, other, marker, at)
  }

  prove every at: Moment {
    steps.time_by(at, one, marker) == steps.time_by(at, other, marker)
  } by {
    steps.depends_on_own_past(at, one, other, marker)
  }

  spec (before, after) = (history.replacements(one, marker), history.replacements(other, marker))
  prove every limit: Limit {
    movement.keeps_rate(one.samples, marker, before, sample, limit)
      == movement.keeps_rate(other.samples, marker, after, sample, limit)
  } by {
    movement.depends_on_own_past(one.samples, other.samples, marker, before, after, sample, limit)
  }
}

// A span's differential depends only on those of its two markers.
pub proof fn a_span_goes_by_its_own_readings(one: State, other: State, pair: Pair, at: Moment) {
  require reads_alike(one, other, pair.near), reads_alike(one, other, pair.far)
  claim leaning.seen(one, pair, at) == leaning.seen(other, pair, at)

  leaning.depends_on_own_past(
    at,
    pair,
    one.samples,
    other.samples,
    leaning.replacements(one, pair),
    leaning.replacements(other, pair),
  )
}

proof fn samples_match(one: State, other: State, marker: Name, at: Moment) {
  require reads_alike(one, other, marker)
  decreases at.micros() + (1 << 59)
  claim every time: Moment {
    if time <= at {
      one.samples.row((marker, time)) == other.samples.row((marker, time))
    }
  }

  if at - 1us < at { samples_match(one, other, marker, at - 1us) }

  // The walk finds the sample before this one, which is the same on both sites.
  spec last = if at - 1us < at { steps.walk(at - 1us, one.samples, marker, []) } else { none }
  spec previous = if last is some(it) { one.samples.row((marker, it.at)) } else { none }
  prove history.is_previous(previous, one.samples, marker, at)
  prove history.is_previous(previous, other.samples, marker, at)
}
