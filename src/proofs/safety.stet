part of safety

// The figures that were gathered say that the site is safe exactly when it is.
pub proof fn figures_decide(buildings: [Figures], state: State, at: Moment) {
  require history.nothing_is_orphaned(state), figures.cover_site(buildings, state)
  require every each in buildings { each.are_right(state, at) }
  claim is_safe(state, at) == verdict.are_all_safe(buildings, at)

  prove every each in buildings {
    every span in each.spans { decides(span, each, state, at) }
  } by {
    span_decides(span, each, state, at)
  }

  if verdict.are_all_safe(buildings, at) {
    prove is_covered(state)
    prove markers_are_safe(state, at)
    prove walls_are_safe(state, at)
  }

  if is_safe(state, at) {
    prove buildings.size > 0
    prove every each in buildings { verdict.was_all_measured(each, at) }
    prove every each in buildings {
      every span in each.spans { verdict.is_within(span.lean?.tilt, each.limits.tilt) }
    }

    prove every each in buildings { verdict.keeps_limits(each) }
  }
}

spec fn decides(span: Span, building: Figures, state: State, at: Moment) -> Bool {
  every near: Station, far: Station {
    if span.joins(near, far) {
      verdict.is_within(span.lean?.tilt, building.limits.tilt)
        == span_is_safe(state, near, far, building.name, at)
    }
  }
}

proof fn span_decides(span: Span, building: Figures, state: State, at: Moment) {
  require span.is_right(state, at), state.buildings.row(building.name)?.limits == building.limits
  claim decides(span, building, state, at)
}
