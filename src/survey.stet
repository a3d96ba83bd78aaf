// Turns one round's readings into elevations in the site's datum. The claims here are about the
// references and the readings as they're stored, so they cover every step in between.
import ./datum { Shot, Sighting }
import ./state { Reading, Reference }
import ./units { Elevation, Mm, Name, Offset, Tolerance }

pub type Named = (Name, Reference)

// It has a sighting for each reference, and an elevation or none for each reading.
pub data Survey { shift: Offset, sightings: List<Sighting>, elevations: List<Elevation?> }

// The reference was read, and always from `low` to `high` above its surveyed height.
pub spec fn reads_within(named: Named, readings: [Reading], low: Mm, high: Mm) -> Bool {
  (any reading in readings { reading.point == named.0 }) and every reading in readings {
    if reading.point == named.0 { low <= reading.height - named.1.surveyed_height <= high }
  }
}

// That's so of at least three references, and of more than half of the trusted ones.
pub spec fn most_read_within(references: [Named], readings: [Reading], low: Mm, high: Mm) -> Bool {
  references.count(each => reads_within(each, readings, low, high)) >= 3
    and 2 * references.count(each => is_trusted(each) and reads_within(each, readings, low, high))
      > references.count(each => is_trusted(each))
}

// How many references outside the band agree with the shift that's the tolerance above `from`.
spec fn opponents(
  references: [Named],
  readings: [Reading],
  low: Mm,
  high: Mm,
  from: Offset,
  tolerance: Tolerance,
) -> Int {
  references.count(each => {
    not reads_within(each, readings, low, high)
      and reads_within(each, readings, from, from + 2 * tolerance)
  })
}

// Of the references outside this band, as many agree with one other shift as lie in it, or more.
pub spec fn is_opposed(
  references: [Named],
  readings: [Reading],
  low: Mm,
  high: Mm,
  tolerance: Tolerance,
) -> Bool {
  any from: Offset {
    opponents(references, readings, low, high, from, tolerance)
      >= references.count(each => reads_within(each, readings, low, high))
  }
}

spec fn is_trusted(named: Named) -> Bool { named.1.standing is :trusted }

spec fn is_anchor(
  point: Name,
  references: [Named],
  readings: [Reading],
  low: Mm,
  high: Mm,
) -> Bool {
  any each in references {
    each.0 == point and is_trusted(each) and reads_within(each, readings, low, high)
  }
}

// The reading was taken between readings of trusted references that are within the band.
pub spec fn is_vouched_for(
  i: Int,
  references: [Named],
  readings: [Reading],
  low: Mm,
  high: Mm,
) -> Bool {
  (any j, it in readings {
    j <= i and is_anchor(it.point, references, readings, low, high)
  })
    and any j, it in readings {
      j >= i and is_anchor(it.point, references, readings, low, high)
    }
}

pub spec fn is_sighting_of(sighting: Sighting, named: Named, readings: [Reading]) -> Bool {
  sighting.is_trusted == is_trusted(named)
    and (sighting.offsets.size > 0) == (any reading in readings { reading.point == named.0 })
    and every low: Mm, high: Mm {
      sighting.is_within(low, high) == reads_within(named, readings, low, high)
    }
}

// Returns none if the round is unusable.
pub fn reduce(references: [Named], readings: [Reading], tolerance: Tolerance) -> Survey? {
  claim if result is some(it) {
    it.elevations.size == readings.size and it.sightings.size == references.size
  }

  claim if result is some(it) {
    every i, each in references { is_sighting_of(it.sightings[i], each, readings) }
  }

  // A round is usable only if enough references agree, and fewer agree with any other shift.
  claim if result is some(Survey { shift, .. }) {
    most_read_within(references, readings, shift - tolerance, shift + tolerance)
      and not is_opposed(references, readings, shift - tolerance, shift + tolerance, tolerance)
  }

  // If most of the trusted references held still, the shift is theirs, wherever the instrument
  // stood and whatever the others did. The round is usable unless as many oppose them.
  claim every low: Offset, high: Offset {
    if high - low <= tolerance and most_read_within(references, readings, low, high) {
      if result is some(it) {
        low <= it.shift <= high
      } else {
        is_opposed(references, readings, low, high, tolerance)
      }
    }
  }

  // While more than half of all the references hold and are read, trusted or not, the others can't
  // pull the shift more than the tolerance away from them.
  claim every low: Offset, high: Offset {
    if high - low <= 2 * tolerance
        and 2 * references.count(each => reads_within(each, readings, low, high)) > references.size
        and result is some(it) {
      low - tolerance <= it.shift <= high + tolerance
    }
  }

  // A reading gets an elevation exactly when it's between readings of trusted references that
  // agree.
  claim if result is some(Survey { shift, elevations, .. }) {
    every i in 0..readings.size {
      (elevations[i] is not none)
        == is_vouched_for(i, references, readings, shift - tolerance, shift + tolerance)
    }
  }

  claim if result is some(Survey { shift, elevations, .. }) {
    every i in 0..readings.size {
      if elevations[i] is some(elevation) { elevation + shift == readings[i].height }
    }
  }

  sightings = references.map(each => sight(each, readings))
  prove every low: Mm, high: Mm {
    datum.most_are_within(sightings, low, high) == most_read_within(references, readings, low, high)
      and sightings.count(each => each.is_within(low, high))
        == references.count(each => reads_within(each, readings, low, high))
  } by {
    counts_match(references, sightings, readings, low, high)
  }

  prove every low: Mm, high: Mm, from: Offset {
    datum.opponents(sightings, low, high, from, tolerance)
      == opponents(references, readings, low, high, from, tolerance)
  } by {
    opponents_match(references, sightings, readings, low, high, from, tolerance)
  }

  shift = try datum.find_shift(sightings, tolerance)
  anchors = pick_anchors(references, sightings, shift, tolerance)
  shots = readings.map(it => Shot { height: it.height, is_anchor: anchors.has(it.point) })
  prove every j, it in readings {
    shots[j].is_anchor
      == is_anchor(it.point, references, readings, shift - tolerance, shift + tolerance)
  }

  Survey { shift, sightings, elevations: datum.elevations(shots, shift) }
}

fn sight(named: Named, readings: [Reading]) -> Sighting {
  claim is_sighting_of(result, named, readings)

  (name, reference) = named
  own = readings.filter(reading => reading.point == name)
  offsets: List<Offset> = own.map(reading => reading.height - reference.surveyed_height)
  Sighting { is_trusted: reference.standing is :trusted, offsets }
}

fn pick_anchors(
  references: [Named],
  sightings: [Sighting],
  shift: Offset,
  tolerance: Tolerance,
) -> Set<Name> {
  require sightings.size == references.size
  claim every name: Name {
    result.has(name) == any i in 0..references.size {
      references[i].0 == name and sightings[i].is_trusted and sightings[i].agrees(shift, tolerance)
    }
  }

  var anchors = Set<Name>()
  for i, sighting in sightings {
    if sighting.is_trusted and sighting.agrees(shift, tolerance) { anchors.add(references[i].0) }
  }

  anchors
}

proof fn counts_match(
  references: [Named],
  sightings: [Sighting],
  readings: [Reading],
  low: Mm,
  high: Mm,
) {
  require sightings.size == references.size
  require every i, each in references {
    sightings[i].is_trusted == is_trusted(each)
      and sightings[i].is_within(low, high) == reads_within(each, readings, low, high)
  }

  claim sightings.count(each => each.is_trusted) == references.count(each => is_trusted(each))
  claim sightings.count(each => each.is_within(low, high))
    == references.count(each => reads_within(each, readings, low, high))
  claim sightings.count(each => each.is_trusted and each.is_within(low, high))
    == references.count(each => is_trusted(each) and reads_within(each, readings, low, high))

  if references.size > 0 {
    last = references.size - 1
    counts_match(references[..last], sightings[..last], readings, low, high)
  }
}

proof fn opponents_match(
  references: [Named],
  sightings: [Sighting],
  readings: [Reading],
  low: Mm,
  high: Mm,
  from: Offset,
  tolerance: Tolerance,
) {
  require sightings.size == references.size
  require every i, each in references { is_sighting_of(sightings[i], each, readings) }
  claim datum.opponents(sightings, low, high, from, tolerance)
    == opponents(references, readings, low, high, from, tolerance)

  if references.size > 0 {
    last = references.size - 1
    opponents_match(references[..last], sightings[..last], readings, low, high, from, tolerance)
  }
}

// Where the instrument stood for a reading, if it was knocked once during the round.
pub data Knock { before: Offset, after: Offset, at_reading: Int }

spec fn Knock.shift_at(self, i: Int) -> Offset {
  if i < @at_reading { @before } else { @after }
}

// However hard the instrument is knocked, and whenever, no elevation is wrong by more than the
// tolerance and the noise in the trusted references' readings.
pub proof fn a_knock_moves_no_marker(
  references: [Named],
  readings: [Reading],
  tolerance: Tolerance,
  knock: Knock,
  noise: Tolerance,
) {
  require every i, reading in readings {
    every each in references {
      if each.0 == reading.point and is_trusted(each) {
        -noise <= reading.height - knock.shift_at(i) - each.1.surveyed_height <= noise
      }
    }
  }

  claim if reduce(references, readings, tolerance) is some(survey) {
    every i, reading in readings {
      if survey.elevations[i] is some(elevation) {
        -tolerance - noise <= elevation - (reading.height - knock.shift_at(i)) <= tolerance + noise
      }
    }
  }
}
