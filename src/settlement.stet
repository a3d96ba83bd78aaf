// Follows one marker from each usable reading to the next.
import ./units { Level, Mm }

// Settlement counts downward from the marker's first level, so heave is negative.
pub data Sample { level: Level, settlement: Mm }

pub fn next_sample(previous: Sample?, level: Level) -> Sample {
  claim result.level == level
  claim match previous {
    none => result.settlement == 0
    some(last) => result.settlement + level == last.settlement + last.level
  }

  last = previous else return Sample { level, settlement: 0 }
  Sample { level, settlement: last.settlement + (last.level - level) }
}
