part of datum

proof fn count_grows(sightings: [Sighting], f: fn(Sighting) -> Bool, g: fn(Sighting) -> Bool) {
  require every each in sightings {
    if f(each) { g(each) }
  }

  claim sightings.count(f) <= sightings.count(g)
}

// Moving a band up to the lowest offset in it loses none of the references that were in it.
proof fn groups_start_at_an_offset(
  sightings: [Sighting],
  low: Mm,
  high: Mm,
  from: Offset,
  tolerance: Tolerance,
) {
  claim if opponents(sightings, low, high, from, tolerance) > 0 {
    any each in sightings {
      each.offsets.min() is some(start)
        and opponents(sightings, low, high, start, tolerance)
          >= opponents(sightings, low, high, from, tolerance)
    }
  }

  group = sightings.filter(each => each.is_within(from, from + 2 * tolerance))
  if group.min_by(each => each.offsets.min() else from) is some(lowest)
      and lowest.offsets.min() is some(start) {
    count_grows(
      sightings,
      each => not each.is_within(low, high) and each.is_within(from, from + 2 * tolerance),
      each => not each.is_within(low, high) and each.is_within(start, start + 2 * tolerance),
    )
  }
}

proof fn the_larger_side_wins(sightings: [Sighting], shift: Offset, tolerance: Tolerance) {
  // References that all agree with the shift have at least the opponents that it has.
  claim every low: Offset, high: Offset, from: Offset {
    if high - low <= tolerance and low <= shift <= high {
      opponents(sightings, low, high, from, tolerance)
          >= opponents(sightings, shift - tolerance, shift + tolerance, from, tolerance)
        and sightings.count(each => each.is_within(low, high))
          <= sightings.count(each => each.is_within(shift - tolerance, shift + tolerance))
    }
  } by {
    count_grows(
      sightings,
      each => not each.is_within(shift - tolerance, shift + tolerance)
        and each.is_within(from, from + 2 * tolerance),
      each => not each.is_within(low, high) and each.is_within(from, from + 2 * tolerance),
    )
    count_grows(
      sightings,
      each => each.is_within(low, high),
      each => each.is_within(shift - tolerance, shift + tolerance),
    )
  }

  // A majority that's too far from the shift to agree with it opposes it.
  claim every low: Offset, high: Offset {
    if high - low <= 2 * tolerance
        and 2 * sightings.count(each => each.is_within(low, high)) > sightings.size
        and (shift < low - tolerance or shift > high + tolerance) {
      opponents(sightings, shift - tolerance, shift + tolerance, low, tolerance)
        >= sightings.count(each => each.is_within(shift - tolerance, shift + tolerance))
    }
  } by {
    counts_overlap(
      sightings,
      each => each.is_within(low, high),
      each => each.is_within(shift - tolerance, shift + tolerance),
    )
    count_grows(
      sightings,
      each => each.is_within(low, high),
      each => not each.is_within(shift - tolerance, shift + tolerance)
        and each.is_within(low, low + 2 * tolerance),
    )
  }
}
