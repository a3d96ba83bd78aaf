part of movement

// A sample's rate depends only on that marker's samples and replacements up to its time.
pub proof fn depends_on_own_past(
  was: Samples,
  now: Samples,
  marker: Name,
  before: [Moment],
  after: [Moment],
  sample: Sample,
  limit: Limit,
) {
  require was.row((marker, sample.at)) == sample
  require every time: Moment {
    if time <= sample.at {
      now.row((marker, time)) == was.row((marker, time)) and after.has(time) == before.has(time)
    }
  }

  decreases sample.at.micros() + (1 << 59)
  claim keeps_rate(now, marker, after, sample, limit)
    == keeps_rate(was, marker, before, sample, limit)

  prove keeps_own_rate(now, marker, sample, limit) == keeps_own_rate(was, marker, sample, limit)
  prove every time: Moment {
    is_new_since(time, now, marker, after, sample.at)
      == is_new_since(time, was, marker, before, sample.at)
  }

  prove every last: Sample {
    if last.at < sample.at and was.row((marker, last.at)) == last {
      keeps_rate(now, marker, after, last, limit) == keeps_rate(was, marker, before, last, limit)
    }
  } by {
    if last.at < sample.at and was.row((marker, last.at)) == last {
      depends_on_own_past(was, now, marker, before, after, last, limit)
    }
  }
}
