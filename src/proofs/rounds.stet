part of rounds

// The samples are right so far, and none is later than the round that's being added.
spec fn is_ready(state: State, at: Moment) -> Bool {
  history.is_filed_by_time(state.samples)
    and history.each_sample_follows(state)
    and every marker: Name, time: Moment {
      if time > at { state.samples.row((marker, time)) is none }
    }
}

// Nothing has changed but the samples at this time.
spec fn differ_only_at(was: State, now: State, at: Moment) -> Bool {
  identical(now, State { ..was, samples: now.samples }) and every marker: Name, time: Moment {
    time == at or now.samples.row((marker, time)) == was.samples.row((marker, time))
  }
}

proof fn sample_was_added(was: State, now: State, point: Name, at: Moment, previous: Sample?) {
  require is_ready(was, at), identical(now.markers, was.markers)
  require now.samples.differs_only_at(was.samples, (point, at))
  require history.is_previous(previous, was.samples, point, at)
  require now.samples.row((point, at)) is some(it)
    and it.at == at
    and history.follows(it, previous, history.replacements(now, point))
  claim is_ready(now, at)

  prove every name: Name, time: Moment {
    if name != point or time < at {
      history.follows_at(now.samples, name, time, history.replacements(now, name))
    }
  }

  prove history.is_previous(previous, now.samples, point, at)
}

spec fn comes_from(saved: Saved, buildings: [Figures]) -> Bool {
  every pair: Pair {
    if saved.row(pair) is some(progress) {
      any building in buildings {
        any span in building.spans { span.pair == pair and span.progress == progress }
      }
    }
  }
}

// The new round's samples are later than any that the saved progress and handovers counted.
proof fn progress_is_kept(was: State, now: State, at: Moment) {
  require leaning.saved_progress_is_right(was), history.is_filed_by_time(now.samples)
  require identical(now.progress, was.progress), identical(now.markers, was.markers)
  require history.handovers_are_right(was), identical(now.handovers, was.handovers)
  require every time: Moment {
    if was.rounds.row(time) is not none { time < at }
  }

  require every marker: Name, time: Moment {
    time == at or now.samples.row((marker, time)) == was.samples.row((marker, time))
  }

  claim figures.can_be_trusted(now)

  history.handovers_are_kept(was, now)
  prove every pair: Pair {
    if now.progress.row(pair) is some(it) { leaning.is_right(it, now, pair) }
  } by {
    if now.progress.row(pair) is some(kept) { leaning.is_still_right(kept, pair, was, now) }
  }
}

// This is `is_judged`, in terms of the reference's sighting.
spec fn takes_standing(
  now: Reference?,
  was: Reference,
  sighting: Sighting,
  shift: Offset,
  tolerance: Tolerance,
) -> Bool {
  reference = now else return false
  if sighting.offsets.size == 0 { return reference == was }
  reference.surveyed_height == was.surveyed_height
    and (reference.standing is :trusted) == sighting.is_within(shift - tolerance, shift + tolerance)
}
