// Compares the buildings' figures with their limits, and decides whether the site is safe.
import ./figures { Figures, MarkerFigures }
import ./state { Limits }
import ./units { Limit, Mm, Name }
import ./walls { Span }

pub type Verdict =
  | unusable    // Too few references agreed, or a rival group as large agreed on another shift.
  | exceeded    // Some figure is over its limit.
  | stale       // The instrument has gone quiet.
  | incomplete  // The round didn't measure every marker, or a building lacks markers or a wall.
  | alert       // Some figure is near its limit.
  | safe

pub type Measure = settlement | rate | tilt | due

// The subject is a marker, a wall or one of its spans. In an alert, `limit` is the threshold. For
// `due`, both numbers are whole days.
pub data Breach { subject: Text, measure: Measure, at: Moment, value: Mm, limit: Limit }

// Fewer days are worse, and so is any other figure that's larger, up or down.
pub fn Breach.is_worse_than(self, other: Breach) -> Bool {
  if @measure is :due { @value < other.value } else { @value.abs() > other.value.abs() }
}

pub data Finding { building: Name, breach: Breach }

// Heave counts as much as settlement does.
pub spec fn is_within(value: Mm?, limit: Limit) -> Bool {
  if value is some(known) { -limit <= known <= limit } else { true }
}

pub spec fn keeps_limits(building: Figures) -> Bool {
  (every marker in building.markers {
    if marker.sample is some(sample) {
      is_within(sample.settlement, building.limits.settlement)
        and is_within(marker.movement.rate, building.limits.rate)
    }
  }) and every span in building.spans { is_within(span.lean?.tilt, building.limits.tilt) }
}

pub spec fn was_all_measured(building: Figures, at: Moment) -> Bool {
  building.markers.size > 0
    and every marker in building.markers { marker.sample is some(sample) and sample.at == at }
}

pub spec fn are_walled(buildings: [Figures]) -> Bool {
  every each in buildings { each.markers.size < 2 or each.spans.size > 0 }
}

pub spec fn are_all_safe(buildings: [Figures], at: Moment) -> Bool {
  buildings.size > 0
    and are_walled(buildings)
    and every each in buildings { keeps_limits(each) and was_all_measured(each, at) }
}

// A figure stays in breach until it's measured within its limit, even if its marker is hidden.
pub fn alarms(buildings: [Figures]) -> List<Finding> {
  var found = List<Finding>()
  for building in buildings {
    for breach in take breaches(building) {
      found.push(Finding { building: building.name, breach })
    }
  }

  found
}

fn breaches(building: Figures) -> List<Breach> {
  claim result.is_empty() == keeps_limits(building)

  building.markers.flat_map(marker => of_marker(marker, building.limits))
    + building.spans.filter_map(span => of_span(span, building.limits))
}

fn of_marker(marker: MarkerFigures, limits: Limits) -> List<Breach> {
  sample = marker.sample else return []
  [
    if_over(marker.name, :settlement, sample.at, sample.settlement, limits.settlement),
    if_over(marker.name, :rate, sample.at, marker.movement.rate, limits.rate),
  ].filter_map(it => it)
}

fn of_span(span: Span, limits: Limits) -> Breach? {
  lean = try span.lean
  if_over(span.name, :tilt, lean.at, lean.tilt, limits.tilt)
}

// Compares a figure with a limit or a threshold.
pub fn if_over(subject: Str, measure: Measure, at: Moment, figure: Mm?, limit: Limit) -> Breach? {
  claim (result is none) == is_within(figure, limit)

  value = try figure
  if value > limit or value < -limit { Breach { subject, measure, at, value, limit } } else { none }
}

// The markers that the round at this time didn't measure.
pub fn unread(building: Figures, at: Moment) -> List<MarkerFigures> {
  building.markers.filter(marker => marker.sample?.at != at)
}

// The building has markers that could show a tilt, but no wall to compare them on.
pub fn is_unwalled(building: Figures) -> Bool {
  building.markers.size >= 2 and building.spans.is_empty()
}

// Judges the site by the round at this time.
pub fn judge(
  buildings: [Figures],
  at: Moment,
  is_usable: Bool,
  is_recent: Bool,
  has_alerts: Bool,
) -> Verdict {
  claim (result is :unusable) == not is_usable
  claim (result is :exceeded) == (is_usable and any each in buildings { not keeps_limits(each) })
  claim (result is :stale)
    == (is_usable and not is_recent and every each in buildings { keeps_limits(each) })

  // An alert turns `safe` into `alert`, and changes no other verdict.
  claim (result is :safe | :alert) == (is_usable and is_recent and are_all_safe(buildings, at))
  claim if result is :safe | :alert { (result is :alert) == has_alerts }

  if not is_usable { return :unusable }
  if buildings.any(each => not breaches(each).is_empty()) { return :exceeded }
  if not is_recent { return :stale }

  has_gaps = buildings.any(each => {
    each.markers.is_empty() or is_unwalled(each) or not unread(each, at).is_empty()
  })

  if buildings.is_empty() or has_gaps { return :incomplete }
  if has_alerts { :alert } else { :safe }
}
