part of corrections

// It's the same marker, except perhaps for a replacement at this time.
spec fn differs_only_at(at: Moment, was: Marker?, now: Marker?) -> Bool {
  was is some(before)
    and now is some(after)
    and after.building == before.building
    and after.is_retired == before.is_retired
    and every time: Moment {
      time == at or after.replacements.has(time) == before.replacements.has(time)
    }
}

// No marker has changed but this one, and only by a replacement at this time.
spec fn is_changed_at(at: Moment, was: State, now: State, name: Name) -> Bool {
  now.markers.differs_only_at(was.markers, name)
    and differs_only_at(at, was.markers.row(name), now.markers.row(name))
}

// The table has these samples for the marker, and is otherwise as it was.
spec fn are_put(was: Samples, now: Samples, name: Name, fresh: [Sample]) -> Bool {
  (every it in fresh { now.row((name, it.at)) == it }) and every marker: Name, at: Moment {
    now.row((marker, at)) == was.row((marker, at))
      or (marker == name and any it in fresh { it.at == at })
  }
}

// The table is as it was, except that it may have lost the marker's sample at this time.
spec fn may_have_dropped(was: Samples, now: Samples, name: Name, at: Moment) -> Bool {
  every marker: Name, time: Moment {
    now.row((marker, time)) == was.row((marker, time))
      or (marker == name and time == at and now.row((marker, time)) is none)
  }
}

// Nothing has changed but this marker's replacement or sample at this time.
spec fn is_edited_at(at: Moment, was: State, now: State, name: Name) -> Bool {
  identical(now, State { ..was, markers: now.markers, samples: now.samples })
    and is_changed_at(at, was, now, name)
    and may_have_dropped(was.samples, now.samples, name, at)
}

// The list and the table lost the same sample.
proof fn first_was_dropped(
  was: Samples,
  now: Samples,
  name: Name,
  at: Moment,
  found: [Sample],
  rest: [Sample],
) {
  require history.are_all_from(found, was, name, at), was.row((name, at)) is not none
  require may_have_dropped(was, now, name, at), now.row((name, at)) is none
  require found.size > 0, rest == found[1..]
  claim history.are_all_from(rest, now, name, at)
}

// Each sample from `at` on follows the one before it in the list, which is also the one before it
// in the table. The earlier ones are untouched.
proof fn samples_were_recalculated(
  was: State,
  remaining: Samples,
  now: State,
  name: Name,
  at: Moment,
  previous: Sample?,
  stale: [Sample],
  fresh: [Sample],
) {
  require history.samples_are_right(was),
    identical(now.rounds, was.rounds),
    is_changed_at(at, was, now, name)
  require may_have_dropped(was.samples, remaining, name, at)
  require history.is_previous(previous, remaining, name, at)
  require history.are_all_from(stale, remaining, name, at)
  require settlement.are_recalculated(fresh, previous, stale, history.replacements(now, name))
  require are_put(remaining, now.samples, name, fresh)
  claim history.samples_are_right(now)
  claim history.have_same_elevations(remaining, now.samples, none)

  prove every marker: Name, time: Moment {
    if marker != name or time < at {
      now.samples.row((marker, time)) == was.samples.row((marker, time))
    }
  }

  prove history.have_same_elevations(remaining, now.samples, none)

  // The list left no sample out, so its neighbors are neighbors in the table.
  prove every i, it in fresh {
    history.is_previous(
      if i == 0 { previous } else { some(fresh[i - 1]) },
      now.samples,
      name,
      it.at,
    )
  }

  prove every it in fresh {
    history.follows_at(now.samples, name, it.at, history.replacements(now, name))
  }

  prove every marker: Name, time: Moment {
    if marker != name or time < at {
      history.follows_at(now.samples, marker, time, history.replacements(now, marker))
    }
  } by {
    history.still_follows(was, now, marker, time)
  }
}

proof fn progress_was_forgotten(
  was: State,
  remaining: Samples,
  now: State,
  name: Name,
  at: Moment,
) {
  require leaning.saved_progress_is_right(was),
    identical(now.rounds, was.rounds),
    is_changed_at(at, was, now, name)
  require may_have_dropped(was.samples, remaining, name, at)
  require history.have_same_elevations(remaining, now.samples, none)
  require differential.has_forgotten(was.progress, now.progress, name, at)
  claim leaning.saved_progress_is_right(now)

  prove every pair: Pair {
    if now.progress.row(pair) is some(it) { leaning.is_right(it, now, pair) }
  } by {
    if now.progress.row(pair) is some(kept) { leaning.is_still_right(kept, pair, was, now) }
  }
}
