// Compares the buildings' figures with their alert levels, which warn that a limit is near.
import ./figures { Figures, MarkerFigures }
import ./forecast
import ./movement
import ./settlement { Sample }
import ./state { AlertLevels, Limits, no_stage, State }
import ./units { Days, Limit, Mm, Name }
import ./verdict { Breach, Measure }
import ./walls { Span }

// The breach has the level in place of a limit.
pub data Alert { building: Name, breach: Breach }

// ## What's on alert

// No stage that starts at `start` has begun by `at` with levels for the building.
spec fn gives_no_levels(start: Moment, state: State, building: Name, at: Moment) -> Bool {
  stage = state.stages.row(start) else return true
  start > at or state.alert_levels.row((building, stage.name)) is none
}

// They're those of the last stage to have begun that has any, or else those from before all stages.
pub spec fn are_in_force(levels: AlertLevels, state: State, building: Name, at: Moment) -> Bool {
  if every start: Moment { gives_no_levels(start, state, building, at) } {
    return levels == (state.alert_levels.row((building, no_stage)) else AlertLevels {})
  }

  any start: Moment {
    start <= at
      and state.stages.row(start) is some(stage)
      and state.alert_levels.row((building, stage.name)) == levels
      and every later: Moment {
        later <= start or gives_no_levels(later, state, building, at)
      }
  }
}

spec fn is_near(figure: Mm?, level: Limit?, limit: Limit) -> Bool {
  level is some(it) and not verdict.is_within(figure, it) and verdict.is_within(figure, limit)
}

pub spec fn marker_is_calm(
  state: State,
  marker: MarkerFigures,
  levels: AlertLevels,
  limits: Limits,
) -> Bool {
  sample = marker.sample else return true
  not is_near(sample.settlement, levels.settlement, limits.settlement)
    and not is_near(marker.movement.rate, levels.rate, limits.rate)
    and if levels.days is some(days) {
      forecast.keeps_days(state, marker.name, sample, limits.settlement, days)
    }
}

pub spec fn keeps_levels(state: State, building: Figures, levels: AlertLevels) -> Bool {
  (every marker in building.markers { marker_is_calm(state, marker, levels, building.limits) })
    and every span in building.spans {
      not is_near(span.lean?.tilt, levels.tilt, building.limits.tilt)
    }
}

// Nothing of the building's is on alert.
pub spec fn is_calm(state: State, building: Figures, at: Moment) -> Bool {
  every levels: AlertLevels {
    if are_in_force(levels, state, building.name, at) { keeps_levels(state, building, levels) }
  }
}

spec fn has_its_sample(state: State, marker: MarkerFigures) -> Bool {
  if marker.sample is some(it) { forecast.is_sample_of(state, marker.name, it) } else { true }
}

// ## Finding the alerts

// Uses the levels that are in force at this time. Like an exceeded limit, an alert stands until its
// figure is measured again.
pub fn of_site(state: State, buildings: [Figures], at: Moment) -> List<Alert> {
  spec is_sound = movement.can_be_trusted(state)
    and every it in buildings { it.are_right(state, at) }
  claim if is_sound {
    result.is_empty() == every it in buildings { is_calm(state, it, at) }
  }

  var found = List<Alert>()
  for done, building in buildings {
    invariant if is_sound {
      found.is_empty() == every i in 0..done { is_calm(state, buildings[i], at) }
    }

    breaches = of_building(state, building, levels_at(state, building.name, at))
    found.append(breaches.map(breach => Alert { building: building.name, breach }))
  }

  found
}

fn levels_at(state: State, building: Name, at: Moment) -> AlertLevels {
  claim are_in_force(result, state, building, at)
  claim every levels: AlertLevels {
    if are_in_force(levels, state, building, at) { levels == result }
  }

  if state.alert_levels.count_under(building) == 0 { return AlertLevels {} }
  for row in state.stages.all().through(at).reversed() {
    invariant every start: Moment {
      if _rest.rows_left().get(start) is none { gives_no_levels(start, state, building, at) }
    }

    if state.alert_levels.get((building, row.value().name)) is some(levels) { return levels }
  }

  state.alert_levels.get((building, no_stage)) else AlertLevels {}
}

fn of_building(state: State, building: Figures, levels: AlertLevels) -> List<Breach> {
  spec is_sound = every it in building.markers { has_its_sample(state, it) }
  claim if is_sound { result.is_empty() == keeps_levels(state, building, levels) }

  var found = List<Breach>()
  for done, marker in building.markers {
    invariant if is_sound {
      found.is_empty() == every i in 0..done {
        marker_is_calm(state, building.markers[i], levels, building.limits)
      }
    }

    found.append(of_marker(state, marker, levels, building.limits))
  }

  found + building.spans.filter_map(span => of_span(span, levels, building.limits))
}

fn of_marker(
  state: State,
  marker: MarkerFigures,
  levels: AlertLevels,
  limits: Limits,
) -> List<Breach> {
  claim if has_its_sample(state, marker) {
    result.is_empty() == marker_is_calm(state, marker, levels, limits)
  }

  sample = marker.sample else return []
  (name, at) = (marker.name, sample.at)
  [
    if_near(name, :settlement, at, sample.settlement, levels.settlement, limits.settlement),
    if_near(name, :rate, at, marker.movement.rate, levels.rate, limits.rate),
    if_due(state, name, sample, levels.days, limits.settlement),
  ].filter_map(it => it)
}

fn of_span(span: Span, levels: AlertLevels, limits: Limits) -> Breach? {
  lean = try span.lean
  if_near(span.name, :tilt, lean.at, lean.tilt, levels.tilt, limits.tilt)
}

// A figure that's over its limit too is an alarm instead.
fn if_near(
  subject: Str,
  measure: Measure,
  at: Moment,
  figure: Mm?,
  level: Limit?,
  limit: Limit,
) -> Breach? {
  claim (result is not none) == is_near(figure, level, limit)

  (value, over) = (try figure, try level)
  if over < value.abs() <= limit {
    Breach { subject, measure, at, value, limit: over }
  } else {
    none
  }
}

fn if_due(state: State, marker: Name, last: Sample, level: Days?, limit: Limit) -> Breach? {
  claim if forecast.is_sample_of(state, marker, last) {
    (result is none)
      == if level is some(days) {
        forecast.keeps_days(state, marker, last, limit, days)
      } else {
        true
      }
  }

  days = try level
  due = try forecast.at_sample(state, marker, last, limit).due
  if due >= days { return none }
  Breach { subject: marker, measure: :due, at: last.at, value: Mm(due), limit: Mm(days) }
}
