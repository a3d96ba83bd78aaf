// Compares the buildings' figures with their alert levels, which warn that a limit is near.
import ./figures { Figures, MarkerFigures }
import ./forecast
import ./settlement { Sample }
import ./state { AlertLevels, Limits, no_stage, State }
import ./units { Days, Limit, Mm, Name }
import ./verdict { Breach, Measure }
import ./walls { Span }

// The breach has the level in place of a limit.
pub data Alert { building: Name, breach: Breach }

// Uses the levels that are in force at this time. Like an exceeded limit, an alert stands until its
// figure is measured again.
pub fn of_site(state: State, buildings: [Figures], at: Moment) -> List<Alert> {
  buildings.flat_map(building => {
    found = of_building(state, building, levels_at(state, building.name, at))
    found.map(breach => Alert { building: building.name, breach })
  })
}

fn levels_at(state: State, building: Name, at: Moment) -> AlertLevels {
  if state.alert_levels.count_under(building) == 0 { return AlertLevels {} }
  for row in state.stages.all().through(at).reversed() {
    if state.alert_levels.get((building, row.value().name)) is some(levels) { return levels }
  }

  state.alert_levels.get((building, no_stage)) else AlertLevels {}
}

fn of_building(state: State, building: Figures, levels: AlertLevels) -> List<Breach> {
  building.markers.flat_map(marker => of_marker(state, marker, levels, building.limits))
    + building.spans.filter_map(span => of_span(span, levels, building.limits))
}

fn of_marker(
  state: State,
  marker: MarkerFigures,
  levels: AlertLevels,
  limits: Limits,
) -> List<Breach> {
  sample = marker.sample else return []
  (name, at) = (marker.name, sample.at)
  [
    if_near(name, :settlement, at, sample.settlement, levels.settlement, limits.settlement),
    if_near(name, :rate, at, marker.movement.rate, levels.rate, limits.rate),
    if_due(state, name, sample, levels.days, limits.settlement),
  ].filter_map(it => it)
}

fn of_span(span: Span, levels: AlertLevels, limits: Limits) -> Breach? {
  lean = try span.lean
  if_near(span.name, :tilt, lean.at, lean.tilt, levels.tilt, limits.tilt)
}

// A figure that's over its limit too is an alarm instead.
fn if_near(
  subject: Str,
  measure: Measure,
  at: Moment,
  figure: Mm?,
  level: Limit?,
  limit: Limit,
) -> Breach? {
  (value, over) = (try figure, try level)
  if over < value.abs() <= limit {
    Breach { subject, measure, at, value, limit: over }
  } else {
    none
  }
}

fn if_due(state: State, marker: Name, last: Sample, level: Days?, limit: Limit) -> Breach? {
  days = try level
  due = try forecast.at_sample(state, marker, last, limit).due
  if due >= days { return none }
  Breach { subject: marker, measure: :due, at: last.at, value: Mm(due), limit: Mm(days) }
}
