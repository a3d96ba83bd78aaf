// Compares the buildings' figures with their thresholds, which warn that a limit is near.
import ./figures { Figures, MarkerFigures }
import ./forecast
import ./history
import ./settlement { Sample }
import ./state { Limits, no_stage, State, Thresholds }
import ./units { Days, Limit, Mm, Name }
import ./verdict { Breach, Finding, Measure }
import ./walls { Span }

// ## What's on alert

// No stage that starts at `start` has begun by `at` with thresholds for the building.
spec fn gives_no_thresholds(start: Moment, state: State, building: Name, at: Moment) -> Bool {
  stage = state.stages.row(start) else return true
  start > at or state.thresholds.row((building, stage.name)) is none
}

// They're those of the last stage to have begun that has any, or else those from before all stages.
pub spec fn are_in_force(thresholds: Thresholds, state: State, building: Name, at: Moment) -> Bool {
  if every start: Moment { gives_no_thresholds(start, state, building, at) } {
    return thresholds == (state.thresholds.row((building, no_stage)) else Thresholds {})
  }

  any start: Moment {
    start <= at
      and state.stages.row(start) is some(stage)
      and state.thresholds.row((building, stage.name)) == thresholds
      and every later: Moment {
        later <= start or gives_no_thresholds(later, state, building, at)
      }
  }
}

spec fn is_near(figure: Mm?, threshold: Limit?, limit: Limit) -> Bool {
  threshold is some(it) and not verdict.is_within(figure, it) and verdict.is_within(figure, limit)
}

pub spec fn marker_is_calm(
  state: State,
  marker: MarkerFigures,
  thresholds: Thresholds,
  limits: Limits,
) -> Bool {
  sample = marker.sample else return true
  not is_near(sample.settlement, thresholds.settlement, limits.settlement)
    and not is_near(marker.movement.rate, thresholds.rate, limits.rate)
    and if thresholds.days is some(days) {
      forecast.keeps_days(state, marker.name, sample, limits.settlement, days)
    }
}

pub spec fn keeps_thresholds(state: State, building: Figures, thresholds: Thresholds) -> Bool {
  (every marker in building.markers { marker_is_calm(state, marker, thresholds, building.limits) })
    and every span in building.spans {
      not is_near(span.lean?.tilt, thresholds.tilt, building.limits.tilt)
    }
}

// Nothing of the building's is on alert.
pub spec fn is_calm(state: State, building: Figures, at: Moment) -> Bool {
  every thresholds: Thresholds {
    if are_in_force(thresholds, state, building.name, at) {
      keeps_thresholds(state, building, thresholds)
    }
  }
}

spec fn has_its_sample(state: State, marker: MarkerFigures) -> Bool {
  if marker.sample is some(it) { forecast.is_sample_of(state, marker.name, it) } else { true }
}

// ## Finding the alerts

// Uses the thresholds that are in force at this time. Like an exceeded limit, an alert stands until
// its figure is measured again.
pub fn of_site(state: State, buildings: [Figures], at: Moment) -> List<Finding> {
  spec is_sound = history.can_trust_handovers(state)
    and every it in buildings { it.are_right(state, at) }
  claim if is_sound {
    result.is_empty() == every it in buildings { is_calm(state, it, at) }
  }

  var found = List<Finding>()
  for done, building in buildings {
    invariant if is_sound {
      found.is_empty() == every i in 0..done { is_calm(state, buildings[i], at) }
    }

    breaches = of_building(state, building, in_force(state, building.name, at))
    found.append(breaches.map(breach => Finding { building: building.name, breach }))
  }

  found
}

fn in_force(state: State, building: Name, at: Moment) -> Thresholds {
  claim are_in_force(result, state, building, at)
  claim every thresholds: Thresholds {
    if are_in_force(thresholds, state, building, at) { thresholds == result }
  }

  if state.thresholds.count_under(building) == 0 { return Thresholds {} }
  for row in state.stages.all().through(at).reversed() {
    invariant every start: Moment {
      if _rest.rows_left().get(start) is none { gives_no_thresholds(start, state, building, at) }
    }

    if state.thresholds.get((building, row.value().name)) is some(thresholds) { return thresholds }
  }

  state.thresholds.get((building, no_stage)) else Thresholds {}
}

fn of_building(state: State, building: Figures, thresholds: Thresholds) -> List<Breach> {
  spec is_sound = every it in building.markers { has_its_sample(state, it) }
  claim if is_sound {
    result.is_empty() == keeps_thresholds(state, building, thresholds)
  }

  var found = List<Breach>()
  for done, marker in building.markers {
    invariant if is_sound {
      found.is_empty() == every i in 0..done {
        marker_is_calm(state, building.markers[i], thresholds, building.limits)
      }
    }

    found.append(of_marker(state, marker, thresholds, building.limits))
  }

  found + building.spans.filter_map(span => of_span(span, thresholds, building.limits))
}

fn of_marker(
  state: State,
  marker: MarkerFigures,
  thresholds: Thresholds,
  limits: Limits,
) -> List<Breach> {
  claim if has_its_sample(state, marker) {
    result.is_empty() == marker_is_calm(state, marker, thresholds, limits)
  }

  sample = marker.sample else return []
  (name, at) = (marker.name, sample.at)
  [
    if_near(name, :settlement, at, sample.settlement, thresholds.settlement, limits.settlement),
    if_near(name, :rate, at, marker.movement.rate, thresholds.rate, limits.rate),
    if_due(state, name, sample, thresholds.days, limits.settlement),
  ].filter_map(it => it)
}

fn of_span(span: Span, thresholds: Thresholds, limits: Limits) -> Breach? {
  lean = try span.lean
  if_near(span.name, :tilt, lean.at, lean.tilt, thresholds.tilt, limits.tilt)
}

// A figure that's over its limit too is an alarm instead.
fn if_near(
  subject: Str,
  measure: Measure,
  at: Moment,
  figure: Mm?,
  threshold: Limit?,
  limit: Limit,
) -> Breach? {
  claim (result is not none) == is_near(figure, threshold, limit)

  if figure is some(value) and value.abs() > limit { return none }
  verdict.if_over(subject, measure, at, figure, try threshold)
}

fn if_due(state: State, marker: Name, last: Sample, threshold: Days?, limit: Limit) -> Breach? {
  claim if forecast.is_sample_of(state, marker, last) {
    (result is none)
      == if threshold is some(days) {
        forecast.keeps_days(state, marker, last, limit, days)
      } else {
        true
      }
  }

  days = try threshold
  due = try forecast.at_sample(state, marker, last, limit).due
  if due >= days { return none }
  Breach { subject: marker, measure: :due, at: last.at, value: Mm(due), limit: Mm(days) }
}
