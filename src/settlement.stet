// Follows one marker from each usable reading to the next.
import ./units { Level, Mm }

// Settlement counts downward from the marker's first level, so heave is negative.
pub data Sample {
  at: Moment,
  level: Level,
  settlement: Mm,
  is_replacement: Bool = false,  // The marker was replaced since the sample before this one.
}

// `replacements` has the times when a new marker was put in the old one's place.
pub fn next_sample(previous: Sample?, at: Moment, level: Level, replacements: [Moment]) -> Sample {
  claim result.at == at and result.level == level
  claim if previous is none { result.settlement == 0 }

  // A new marker carries forward the old one's settlement, at whatever height it was fixed.
  // Otherwise settlement grows by exactly what the marker sank.
  claim if previous is some(last) {
    if any time in replacements { last.at < time <= at } {
      result.settlement == last.settlement
    } else {
      result.settlement + level == last.settlement + last.level
    }
  }

  last = previous else return Sample { at, level, settlement: 0 }
  if replacements.any(time => last.at < time <= at) {
    return Sample { at, level, settlement: last.settlement, is_replacement: true }
  }

  Sample { at, level, settlement: last.settlement + (last.level - level) }
}
