// What the engineer reads. Each report is a list of lines.
import ./movement { Movement }
import ./protocol { Query }
import ./rejection { reject }
import ./state { Round, State }
import ./units { Mm, Name }

const page_size = 1_000

// Returns the reply, which is "OK n" followed by n lines.
pub fn answer(state: State, query: Query) -> Text {
  lines = match query {
    :references => references(state)
    :rounds(before) => rounds(state, before)
    :readings(at) => readings(state, at)
    :history(marker, before) => history(state, marker, before)
  }

  var reply = "OK {lines.size}"
  for line in lines { reply.add("\n{line}") }
  reply
}

fn references(state: State) -> List<Text> {
  state.references.all().to_list().map(((name, it)) => {
    "reference {name} level={it.level} {it.standing.name} settlement={figure(it.settlement)}"
  })
}

fn rounds(state: State, before: Moment?) -> List<Text> {
  latest = state.rounds.all().before(before).reversed().limit(page_size).to_list()
  latest.reversed().map(((at, round)) => "round {at} {round_summary(round)}")
}

pub fn round_summary(round: Round) -> Text {
  verdict = if round.shift is none { "unusable" } else { "usable" }
  "{verdict} shift={figure(round.shift)} moved={names(round.moved)} ignored={round.ignored}"
}

fn readings(state: State, at: Moment) -> List<Text> {
  sent = state.readings.get(at) else fail reject(:missing, "{at}")
  sent.map(reading => "reading {reading.point} {reading.height}")
}

fn history(state: State, marker: Name, before: Moment?) -> List<Text> {
  if not state.markers.has(marker) { fail reject(:missing, marker) }
  var samples = state.samples.all().under(marker)
  if before is some(end) { samples = samples.before((marker, end)) }

  latest = samples.reversed().limit(page_size).values()
  latest.reversed().map(sample => {
    note = if sample.is_replacement { " replaced" } else { "" }
    motion = motion_fields(movement.at_sample(state, marker, sample))
    "sample {sample.at} level={sample.level} settlement={sample.settlement} {motion}{note}"
  })
}

fn motion_fields(motion: Movement) -> Text {
  "rate={figure(motion.rate)} acceleration={figure(motion.acceleration)}"
}

// A figure that isn't known is shown as a dash, and never as zero.
fn figure(value: Mm?) -> Text {
  if value is some(known) { "{known}" } else { "-" }
}

fn names(list: [Name]) -> Text {
  if list.is_empty() { "-" } else { list.join(",") }
}
