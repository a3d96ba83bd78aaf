part of safety

// The figures that were gathered say that the site is within its limits exactly when it is.
pub proof fn figures_decide(buildings: [Figures], state: State, at: Moment) {
  require history.nothing_is_orphaned(state), figures.cover_site(buildings, state)
  require every each in buildings { each.are_right(state, at) }
  claim is_within_limits(state, at) == verdict.are_all_safe(buildings, at)

  spans_show_the_walls(buildings, state)
  prove every each in buildings {
    every span in each.spans { decides(span, each, state, at) }
  }

  if verdict.are_all_safe(buildings, at) { prove walls_are_safe(state, at) }
}

// Each marker is listed once, and a wall's ends are always a span.
proof fn spans_show_the_walls(buildings: [Figures], state: State) {
  require history.nothing_is_orphaned(state), figures.cover_site(buildings, state)
  claim is_walled(state) == verdict.are_walled(buildings)
}

spec fn decides(span: Span, building: Figures, state: State, at: Moment) -> Bool {
  every near: Station, far: Station {
    if span.joins(near, far) {
      verdict.is_within(span.lean?.tilt, building.limits.tilt)
        == span_is_safe(state, near, far, building.name, at)
    }
  }
}

// With nothing over a limit, they have no alerts exactly when the site is within its thresholds.
pub proof fn alerts_decide(buildings: [Figures], state: State, at: Moment) {
  require history.nothing_is_orphaned(state), figures.cover_site(buildings, state)
  require every each in buildings { each.are_right(state, at) }
  claim if verdict.are_all_safe(buildings, at) {
    is_within_thresholds(state, at) == every each in buildings { alerts.is_calm(state, each, at) }
  }

  if not verdict.are_all_safe(buildings, at) { return }
  prove every each in buildings {
    every thresholds: Thresholds {
      alerts.keeps_thresholds(state, each, thresholds)
        == building_keeps(thresholds, state, each.name, at)
    }
  } by {
    thresholds_decide(thresholds, each, state, at)
  }
}

proof fn thresholds_decide(thresholds: Thresholds, building: Figures, state: State, at: Moment) {
  require building.are_whole(state, false), building.are_right(state, at)
  require verdict.keeps_limits(building), verdict.was_all_measured(building, at)
  claim alerts.keeps_thresholds(state, building, thresholds)
    == building_keeps(thresholds, state, building.name, at)
}

// What a round records of itself makes no difference to what's on alert.
pub proof fn records_change_no_alert(was: State, now: State, at: Moment) {
  require identical(now.samples, was.samples), identical(now.markers, was.markers)
  require identical(now.buildings, was.buildings), identical(now.walls, was.walls)
  require identical(now.stages, was.stages), identical(now.thresholds, was.thresholds)
  claim is_within_thresholds(now, at) == is_within_thresholds(was, at)

  prove every name: Name, last: Sample, trend: Mm? {
    steps.is_trend(trend, last, now, name) == steps.is_trend(trend, last, was, name)
  }

  prove every building: Name, thresholds: Thresholds {
    building_keeps(thresholds, now, building, at) == building_keeps(thresholds, was, building, at)
  }
}
