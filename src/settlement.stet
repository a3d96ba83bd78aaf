// Follows one marker from each usable reading to the next.
import server/store
import ./history
import ./units { Elevation, Mm }

// Settlement counts downward from the marker's first elevation, so heave is negative.
pub data Sample {
  at: Moment,
  elevation: Elevation,
  settlement: Mm,
  is_replacement: Bool = false,  // The marker was replaced since the sample before this one.
}

pub Sample is store.Row { elevation as "level" }

// `replacements` has the times when a new marker was put in the old one's place.
pub fn next_sample(
  previous: Sample?,
  at: Moment,
  elevation: Elevation,
  replacements: [Moment],
) -> Sample {
  claim result.at == at and result.elevation == elevation
  claim history.follows(result, previous, replacements)

  last = previous else return Sample { at, elevation, settlement: 0 }
  if replacements.any(time => last.at < time <= at) {
    return Sample { at, elevation, settlement: last.settlement, is_replacement: true }
  }

  Sample { at, elevation, settlement: last.settlement + (last.elevation - elevation) }
}

// Each keeps its time and its elevation, and follows from the one before it.
pub spec fn are_recalculated(
  fresh: [Sample],
  previous: Sample?,
  stale: [Sample],
  replacements: [Moment],
) -> Bool {
  fresh.size == stale.size and every i, it in fresh {
    it.at == stale[i].at
      and it.elevation == stale[i].elevation
      and history.follows(it, if i == 0 { previous } else { some(fresh[i - 1]) }, replacements)
  }
}

pub fn recalculate(previous: Sample?, stale: [Sample], replacements: [Moment]) -> List<Sample> {
  claim are_recalculated(result, previous, stale, replacements)

  var fresh = List<Sample>()
  for done, sample in stale {
    last = if done == 0 { previous } else { some(fresh[done - 1]) }
    fresh.push(next_sample(last, sample.at, sample.elevation, replacements))
  }

  fresh
}
