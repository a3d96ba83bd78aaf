// Decides which references still agree, and so how far the instrument is from the site's datum.
//
// A reference's offset is its reading minus its surveyed height. Every reference that hasn't moved
// has the same offset, the instrument's shift, wherever the instrument stands.
part proofs/datum

import ./units { Elevation, Height, Mm, Offset, Tolerance }

pub const min_agreeing = 3

// What one round saw of one reference. It has an offset for each time that it was read.
pub data Sighting { is_trusted: Bool, offsets: List<Offset> }

pub fn Sighting.agrees(self, shift: Offset, tolerance: Tolerance) -> Bool {
  claim result == @is_within(shift - tolerance, shift + tolerance)

  @lies_within(shift - tolerance, shift + tolerance)
}

fn Sighting.lies_within(self, low: Mm, high: Mm) -> Bool {
  claim result == @is_within(low, high)

  not @offsets.is_empty() and @offsets.all(offset => low <= offset <= high)
}

// It was read, and every reading gave an offset from `low` to `high`.
pub spec fn Sighting.is_within(self, low: Mm, high: Mm) -> Bool {
  @offsets.size > 0 and every offset in @offsets { low <= offset <= high }
}

// At least three references lie in this band, and they include most of the trusted ones.
pub spec fn most_are_within(sightings: [Sighting], low: Mm, high: Mm) -> Bool {
  sightings.count(each => each.is_within(low, high)) >= 3
    and 2 * sightings.count(each => each.is_trusted and each.is_within(low, high))
      > sightings.count(each => each.is_trusted)
}

// How many references outside the band agree with the shift that's the tolerance above `from`.
pub spec fn opponents(
  sightings: [Sighting],
  low: Mm,
  high: Mm,
  from: Offset,
  tolerance: Tolerance,
) -> Int {
  sightings.count(
    each => not each.is_within(low, high) and each.is_within(from, from + 2 * tolerance)
  )
}

// Of the references outside this band, as many agree with one other shift as lie in it, or more.
pub spec fn is_opposed(sightings: [Sighting], low: Mm, high: Mm, tolerance: Tolerance) -> Bool {
  any from: Offset {
    opponents(sightings, low, high, from, tolerance)
      >= sightings.count(each => each.is_within(low, high))
  }
}

// Returns the instrument's shift, or none if the round is unusable. `sightings` has every
// reference, read or not, so that a few that sank together can't win while the rest are hidden.
pub fn find_shift(sightings: [Sighting], tolerance: Tolerance) -> Offset? {
  // A round is usable only if enough references agree, and fewer agree with any other shift.
  claim if result is some(shift) {
    most_are_within(sightings, shift - tolerance, shift + tolerance)
      and not is_opposed(sightings, shift - tolerance, shift + tolerance, tolerance)
  }

  // If most of the trusted references held still, to within the tolerance of each other, nothing
  // that the others did can pull the shift outside their range. The round is usable unless as many
  // oppose them.
  claim every low: Offset, high: Offset {
    if high - low <= tolerance and most_are_within(sightings, low, high) {
      if result is some(shift) {
        low <= shift <= high
      } else {
        is_opposed(sightings, low, high, tolerance)
      }
    }
  }

  // While more than half of all the references hold and are read, trusted or not, the others can't
  // pull the shift more than the tolerance away from them.
  claim every low: Offset, high: Offset {
    if high - low <= 2 * tolerance
        and 2 * sightings.count(each => each.is_within(low, high)) > sightings.size
        and result is some(shift) {
      low - tolerance <= shift <= high + tolerance
    }
  }

  shift = try median_vote(sightings)
  trusted = sightings.count(each => each.is_trusted)
  agreeing = sightings.count(each => each.agrees(shift, tolerance))
  trusted_agreeing = sightings.count(each => each.is_trusted and each.agrees(shift, tolerance))
  if agreeing < min_agreeing or 2 * trusted_agreeing <= trusted { return none }

  // The trusted references may be the ones that sank, so here the rest count too.
  proof the_larger_side_wins(sightings, shift, tolerance)
  if has_rival(sightings, shift, tolerance) { none } else { shift }
}

// Whether as many of the references that don't agree with the shift agree with one other. Any such
// group lies within twice the tolerance above its lowest offset, so only those have to be tried.
fn has_rival(sightings: [Sighting], shift: Offset, tolerance: Tolerance) -> Bool {
  proved require sightings.count(each => each.is_within(shift - tolerance, shift + tolerance)) > 0
  claim result == is_opposed(sightings, shift - tolerance, shift + tolerance, tolerance)

  agreeing = sightings.count(each => each.agrees(shift, tolerance))
  for sighting in sightings {
    from = sighting.offsets.min() else continue
    opposing = sightings.count(each => {
      not each.agrees(shift, tolerance) and each.lies_within(from, from + 2 * tolerance)
    })

    prove opposing == opponents(sightings, shift - tolerance, shift + tolerance, from, tolerance)
    if opposing >= agreeing { return true }
  }

  prove every from: Offset {
    opponents(sightings, shift - tolerance, shift + tolerance, from, tolerance) < agreeing
  } by {
    groups_start_at_an_offset(sightings, shift - tolerance, shift + tolerance, from, tolerance)
  }

  false
}

// One reading of a round. An anchor is a reading of a trusted reference that agrees.
pub data Shot { height: Height, is_anchor: Bool }

// Returns the elevation of each shot, in the order that they were measured. The instrument could
// have been bumped before the first anchor or after the last, so those shots have none.
pub fn elevations(shots: [Shot], shift: Offset) -> List<Elevation?> {
  claim result.size == shots.size
  claim every i in 0..shots.size {
    (result[i] is not none)
      == ((any j in 0..=i { shots[j].is_anchor }) and any j in i..shots.size { shots[j].is_anchor })
  }

  claim every i in 0..shots.size {
    if result[i] is some(elevation) { elevation + shift == shots[i].height }
  }

  first = shots.find_where(shot => shot.is_anchor) else return List.filled(shots.size, none)
  last = shots.find_last_where(shot => shot.is_anchor) else panic("the first anchor was found")
  List.filled_by(shots.size, i => if first <= i <= last { shots[i].height - shift } else { none })
}

// Each trusted reference that was read votes with its first offset.
fn median_vote(sightings: [Sighting]) -> Offset? {
  claim every low: Offset, high: Offset {
    if most_are_within(sightings, low, high) { result is some(vote) and low <= vote <= high }
  }

  voters = sightings.filter(each => each.is_trusted and not each.offsets.is_empty())
  votes = voters.map(voter => voter.offsets[0])
  prove votes.size <= sightings.count(each => each.is_trusted)

  median(votes)
}

// Of two middle values this takes the higher, which shows the buildings as lower.
fn median(offsets: [Offset]) -> Offset? {
  claim every low: Offset, high: Offset {
    if 2 * offsets.count(each => low <= each <= high) > offsets.size {
      result is some(middle) and low <= middle <= high
    }
  }

  sorted = offsets.sorted()
  prove every low: Offset, high: Offset {
    if 2 * offsets.count(each => low <= each <= high) > offsets.size {
      low <= sorted[sorted.size / 2] <= high
    }
  } by {
    majority_covers_middle(sorted, low, high)
  }

  sorted.get(sorted.size / 2)
}

// If the middle of a sorted list is outside a band, so is the whole half beyond it.
proof fn majority_covers_middle(sorted: [Offset], low: Offset, high: Offset) {
  require sorted.is_sorted()
  claim if 2 * sorted.count(each => low <= each <= high) > sorted.size {
    low <= sorted[sorted.size / 2] <= high
  }

  if sorted.size > 0 {
    middle = sorted.size / 2
    if sorted[middle] < low {
      count_join(sorted[..middle + 1], sorted[middle + 1..], each => low <= each <= high)
    }

    if sorted[middle] > high {
      count_join(sorted[..middle], sorted[middle..], each => low <= each <= high)
    }
  }
}
