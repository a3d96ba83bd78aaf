part of safety

// The figures that were gathered say that the site is safe exactly when it is.
pub proof fn figures_decide(buildings: [Figures], state: State, at: Moment) {
  require history.nothing_is_orphaned(state), figures.cover_site(buildings, state)
  require every each in buildings { each.are_right(state, at) }
  claim is_safe(state, at) == verdict.are_all_safe(buildings, at)

  prove every each in buildings {
    every span in each.spans { decides(span, each, state, at) }
  }

  if verdict.are_all_safe(buildings, at) { prove walls_are_safe(state, at) }
}

spec fn decides(span: Span, building: Figures, state: State, at: Moment) -> Bool {
  every near: Station, far: Station {
    if span.joins(near, far) {
      verdict.is_within(span.lean?.tilt, building.limits.tilt)
        == span_is_safe(state, near, far, building.name, at)
    }
  }
}
