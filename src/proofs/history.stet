part of history

// A sample that followed still does, if nothing up to its time has changed.
pub proof fn still_follows(was: State, now: State, marker: Name, at: Moment) {
  require follows_at(was.samples, marker, at, replacements(was, marker))
  require every time: Moment {
    if time <= at {
      now.samples.row((marker, time)) == was.samples.row((marker, time))
        and replacements(now, marker).has(time) == replacements(was, marker).has(time)
    }
  }

  claim follows_at(now.samples, marker, at, replacements(now, marker))
}

// Nothing of the marker's has changed before this time.
spec fn is_same_before(at: Moment, was: State, now: State, marker: Name) -> Bool {
  every time: Moment {
    if time < at {
      now.samples.row((marker, time)) == was.samples.row((marker, time))
        and replacements(now, marker).has(time) == replacements(was, marker).has(time)
    }
  }
}

proof fn handover_is_still_right(row: Handover, was: State, now: State, marker: Name, at: Moment) {
  require is_handover_at(at, row, was, marker), is_same_before(at, was, now, marker)
  claim is_handover_at(at, row, now, marker)

  if at - 1us < at { steps.depends_on_own_past(at - 1us, was, now, marker) }
  prove every last: Sample, limit: Limit {
    if is_previous(last, was.samples, marker, at) {
      movement.keeps_rate(now.samples, marker, replacements(now, marker), last, limit)
        == movement.keeps_rate(was.samples, marker, replacements(was, marker), last, limit)
    }
  } by {
    if is_previous(last, was.samples, marker, at) {
      movement.depends_on_own_past(
        was.samples,
        now.samples,
        marker,
        replacements(was, marker),
        replacements(now, marker),
        last,
        limit,
      )
    }
  }
}

// The handovers are still right if nothing has changed before any of them.
pub proof fn handovers_are_kept(was: State, now: State) {
  require can_trust_handovers(was), is_filed_by_time(now.samples)
  require every marker: Name, at: Moment {
    if now.handovers.row((marker, at)) is some(it) {
      was.handovers.row((marker, at)) == it and is_same_before(at, was, now, marker)
    }
  }

  claim can_trust_handovers(now)

  prove every marker: Name, at: Moment {
    if now.handovers.row((marker, at)) is some(it) { is_handover_at(at, it, now, marker) }
  } by {
    if now.handovers.row((marker, at)) is some(kept) {
      handover_is_still_right(kept, was, now, marker, at)
    }
  }
}
