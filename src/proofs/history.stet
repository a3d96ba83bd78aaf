part of history

// A sample that followed still does, if nothing up to its time has changed.
pub proof fn still_follows(was: State, now: State, marker: Name, at: Moment) {
  require follows_at(was.samples, marker, at, replacements(was, marker))
  require every time: Moment {
    if time <= at {
      now.samples.row((marker, time)) == was.samples.row((marker, time))
        and replacements(now, marker).has(time) == replacements(was, marker).has(time)
    }
  }

  claim follows_at(now.samples, marker, at, replacements(now, marker))
}
