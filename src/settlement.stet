// Follows one marker from each usable reading to the next.
import ./history
import ./units { Level, Mm }

// Settlement counts downward from the marker's first level, so heave is negative.
pub data Sample {
  at: Moment,
  level: Level,
  settlement: Mm,
  is_replacement: Bool = false,  // The marker was replaced since the sample before this one.
}

// `replacements` has the times when a new marker was put in the old one's place.
pub fn next_sample(previous: Sample?, at: Moment, level: Level, replacements: [Moment]) -> Sample {
  claim result.at == at and result.level == level
  claim if previous is none { result.settlement == 0 }

  // A new marker carries forward the old one's settlement, at whatever height it was fixed.
  // Otherwise settlement grows by exactly what the marker sank.
  claim if previous is some(last) {
    if any time in replacements { last.at < time <= at } {
      result.settlement == last.settlement
    } else {
      result.settlement + level == last.settlement + last.level
    }
  }

  claim history.follows(result, previous, replacements)

  last = previous else return Sample { at, level, settlement: 0 }
  if replacements.any(time => last.at < time <= at) {
    return Sample { at, level, settlement: last.settlement, is_replacement: true }
  }

  Sample { at, level, settlement: last.settlement + (last.level - level) }
}

// Each keeps its time and its level, and follows from the one before it.
pub spec fn are_recalculated(
  fresh: [Sample],
  previous: Sample?,
  stale: [Sample],
  replacements: [Moment],
) -> Bool {
  fresh.size == stale.size and every i, it in fresh {
    it.at == stale[i].at
      and it.level == stale[i].level
      and history.follows(it, if i == 0 { previous } else { some(fresh[i - 1]) }, replacements)
  }
}

pub fn recalculate(previous: Sample?, stale: [Sample], replacements: [Moment]) -> List<Sample> {
  claim are_recalculated(result, previous, stale, replacements)

  var fresh = List<Sample>()
  for done, sample in stale {
    last = if done == 0 { previous } else { some(fresh[done - 1]) }
    fresh.push(next_sample(last, sample.at, sample.level, replacements))
  }

  fresh
}
