part of steps

// Nothing changes from one sample until the next.
pub proof fn stands_still(from: Moment, to: Moment, state: State, marker: Name) {
  require from <= to
  require every time: Moment {
    if from < time <= to { state.samples.row((marker, time)) is none }
  }

  decreases to.micros() - from.micros()
  claim walk(to, state.samples, marker, history.replacements(state, marker))
    == walk(from, state.samples, marker, history.replacements(state, marker))

  if from < to { stands_still(from, to - 1us, state, marker) }
}

// Between replacements, every step counts.
pub proof fn counts_all(from: Moment, to: Moment, state: State, marker: Name) {
  require from <= to, state.samples.row((marker, from)) is not none
  require every time in history.replacements(state, marker) { not (from < time <= to) }
  decreases to.micros() - from.micros()
  claim walk(to, state.samples, marker, history.replacements(state, marker)) is some(it)
    and time_between(from, to, state, marker) == it.at.micros() - from.micros()

  if from < to { counts_all(from, to - 1us, state, marker) }
}

pub proof fn never_shrinks(from: Moment, to: Moment, state: State, marker: Name) {
  require from <= to
  decreases to.micros() - from.micros()
  claim time_between(from, to, state, marker) >= 0

  if from < to { never_shrinks(from, to - 1us, state, marker) }
}

// A new marker's first sample adds no time.
pub proof fn skips_a_replacement(replaced_at: Moment, first: Sample, state: State, marker: Name) {
  require history.replacements(state, marker).has(replaced_at)
  require history.is_next(first, state.samples, marker, replaced_at)
  claim time_by(first.at, state, marker) == time_before(replaced_at, state, marker)

  if replaced_at - 1us < replaced_at {
    stands_still(replaced_at - 1us, first.at - 1us, state, marker)
  }
}

// A marker's steps depend only on its own samples and replacements up to that time.
pub proof fn depends_on_own_past(at: Moment, was: State, now: State, marker: Name) {
  require every time: Moment {
    if time <= at {
      now.samples.row((marker, time)) == was.samples.row((marker, time))
        and history.replacements(now, marker).has(time)
          == history.replacements(was, marker).has(time)
    }
  }

  decreases at.micros() + (1 << 59)
  claim walk(at, now.samples, marker, history.replacements(now, marker))
    == walk(at, was.samples, marker, history.replacements(was, marker))

  if at - 1us < at { depends_on_own_past(at - 1us, was, now, marker) }
}

// If the steps go back far enough within one marker's samples, that's where they start.
pub proof fn starts_at(start: Sample, end: Sample, last: Sample, state: State, marker: Name) {
  require state.samples.row((marker, start.at)) == start, state.samples.row((marker, end.at)) == end
  require start.at <= end.at <= last.at
  require every time in history.replacements(state, marker) { not (start.at < time <= end.at) }
  require time_between(end.at, last.at, state, marker) < week
  require time_between(end.at, last.at, state, marker) + end.at.micros() - start.at.micros() >= week
  require every at: Moment {
    if start.at < at <= end.at and state.samples.row((marker, at)) is not none {
      time_between(end.at, last.at, state, marker) + end.at.micros() - at.micros() < week
    }
  }

  claim is_start(start, last, state, marker)
  claim time_between(start.at, end.at, state, marker) == end.at.micros() - start.at.micros()

  counts_all(start.at, end.at, state, marker)
  prove every at: Moment {
    if start.at < at <= last.at and state.samples.row((marker, at)) is not none {
      time_between(at, last.at, state, marker) < week
    }
  } by {
    if start.at < at <= end.at and state.samples.row((marker, at)) is not none {
      counts_all(at, end.at, state, marker)
    }

    if end.at < at { never_shrinks(end.at, at, state, marker) }
  }
}

// If the earlier markers' steps total no more than this, the rest are all the present marker's.
pub proof fn has_the_rest(at: Moment, earlier: Int, state: State, marker: Name) {
  require earlier >= 0
  require every time: Moment {
    if any it in history.replacements(state, marker) { time < it <= at } {
      time_by(time, state, marker) <= earlier
    }
  }

  decreases at.micros() + (1 << 59)
  claim if walk(at, state.samples, marker, history.replacements(state, marker)) is some(it) {
    it.since <= it.at
      and state.samples.row((marker, it.since)) is not none
      and it.time - earlier <= it.at.micros() - it.since.micros()
      and every time in history.replacements(state, marker) { not (it.since < time <= it.at) }
  }

  if at - 1us < at {
    has_the_rest(at - 1us, earlier, state, marker)
    if walk(at - 1us, state.samples, marker, history.replacements(state, marker)) is some(last) {
      stands_still(last.at, at - 1us, state, marker)
    }
  }
}

pub proof fn all_before(replaced_at: Moment, state: State, marker: Name) {
  claim every time: Moment {
    if time < replaced_at { time_between(time, replaced_at - 1us, state, marker) >= 0 }
  }

  prove every time: Moment {
    if time < replaced_at { time_between(time, replaced_at - 1us, state, marker) >= 0 }
  } by {
    if time < replaced_at { never_shrinks(time, replaced_at - 1us, state, marker) }
  }
}
