part of movement

// A sample's rate depends only on that marker's samples and replacements up to its time.
pub proof fn depends_on_own_past(
  was: Samples,
  now: Samples,
  marker: Name,
  before: [Moment],
  after: [Moment],
  sample: Sample,
  limit: Limit,
) {
  require was.row((marker, sample.at)) == sample
  require every time: Moment {
    if time <= sample.at {
      now.row((marker, time)) == was.row((marker, time)) and after.has(time) == before.has(time)
    }
  }

  decreases sample.at.micros() + (1 << 59)
  claim keeps_rate(now, marker, after, sample, limit)
    == keeps_rate(was, marker, before, sample, limit)

  prove keeps_own_rate(now, marker, sample, limit) == keeps_own_rate(was, marker, sample, limit)
  prove every time: Moment {
    is_new_since(time, now, marker, after, sample.at)
      == is_new_since(time, was, marker, before, sample.at)
  }

  prove every last: Sample {
    if last.at < sample.at and was.row((marker, last.at)) == last {
      keeps_rate(now, marker, after, last, limit) == keeps_rate(was, marker, before, last, limit)
    }
  } by {
    if last.at < sample.at and was.row((marker, last.at)) == last {
      depends_on_own_past(was, now, marker, before, after, last, limit)
    }
  }
}

// Nothing of the marker's has changed before this time.
pub spec fn is_same_before(at: Moment, was: State, now: State, marker: Name) -> Bool {
  every time: Moment {
    if time < at {
      now.samples.row((marker, time)) == was.samples.row((marker, time))
        and history.replacements(now, marker).has(time)
          == history.replacements(was, marker).has(time)
    }
  }
}

proof fn is_still_right(row: OldRate, was: State, now: State, marker: Name, at: Moment) {
  require row.is_right(was, marker, at), is_same_before(at, was, now, marker)
  claim row.is_right(now, marker, at)

  if at - 1us < at { steps.depends_on_own_past(at - 1us, was, now, marker) }
  prove every last: Sample, limit: Limit {
    if history.is_previous(last, was.samples, marker, at) {
      keeps_rate(now.samples, marker, history.replacements(now, marker), last, limit)
        == keeps_rate(was.samples, marker, history.replacements(was, marker), last, limit)
    }
  } by {
    if history.is_previous(last, was.samples, marker, at) {
      depends_on_own_past(
        was.samples,
        now.samples,
        marker,
        history.replacements(was, marker),
        history.replacements(now, marker),
        last,
        limit,
      )
    }
  }
}

// The saved rates are still right if nothing has changed before any of them.
pub proof fn rates_are_kept(was: State, now: State) {
  require can_be_trusted(was), history.is_filed_by_time(now.samples)
  require every marker: Name, at: Moment {
    if now.old_rates.row((marker, at)) is some(it) {
      was.old_rates.row((marker, at)) == it and is_same_before(at, was, now, marker)
    }
  }

  claim can_be_trusted(now)

  prove every marker: Name, at: Moment {
    if now.old_rates.row((marker, at)) is some(it) { it.is_right(now, marker, at) }
  } by {
    if now.old_rates.row((marker, at)) is some(kept) { is_still_right(kept, was, now, marker, at) }
  }
}
