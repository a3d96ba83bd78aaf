// What the engineer reads. Each report is a list of lines.
import ./figures
import ./forecast
import ./history
import ./judgment { Judgment }
import ./movement { Movement }
import ./protocol { Query }
import ./rejection { reject }
import ./safety
import ./settings { Settings }
import ./stages { Alarm, Event, Peak }
import ./state { no_stage, ReferenceChange, Round, Stage, State, Thresholds }
import ./units { Mm, Name }
import ./verdict { Breach, Measure }
import ./walls { Span }

const page_size = 1_000

// Returns the reply, which is "OK n" followed by n lines.
pub fn answer(state: State, query: Query, settings: Settings, now: Moment) -> Text {
  lines = match query {
    :status => status(state, settings, now)
    :references => references(state)
    :rounds(before) => rounds(state, before)
    :readings(at) => readings(state, at)
    :stages => state.stages.all().values().map(stage => stage_line(stage))
    :alerts(building) => alert_thresholds(state, building)
    :report(building) => report(state, building)
    :show(building, at) => show(state, building, at else state.latest_round()?.0 else now)
    :forecast(building) => forecasts(state, building, state.latest_round()?.0 else now)
    :history(marker, before) => marker_history(state, marker, before)
  }

  var reply = "OK {lines.size}"
  for line in lines { reply.add("\n{line}") }
  reply
}

// Judges the latest round again, by today's limits, thresholds and stages, and with any
// replacements or discards since. Returns that round's time too.
fn judge_now(state: State, settings: Settings, now: Moment) -> (Moment, Judgment)? {
  claim every time: Moment {
    if state.rounds.row(time) is not none { result is some((at, _)) and time <= at }
  }

  claim if result is some((at, judged)) {
    state.rounds.row(at) is some(round) and (judged.verdict is :unusable) == (round.shift is none)
  }

  claim if history.is_consistent(state) and result is some((at, judged)) {
    safety.is_judged(
      judged.verdict,
      state.rounds.row(at)?.shift is not none
        and now - at <= settings.stale_after
        and at <= now + 5m,
      state,
      at,
    )
  }

  (at, round) = try state.latest_round()
  is_recent = settings.is_recent(at, now)
  (at, judgment.of_site(state, at, is_usable: round.shift is not none, is_recent: is_recent))
}

fn status(state: State, settings: Settings, now: Moment) -> List<Text> {
  (at, judged) = judge_now(state, settings, now) else return ["site stale round=- stage=-"]
  var lines: List<Text> = ["site {judged.verdict.name} round={at} {stage_field(state, at)}"]
  if not settings.is_recent(at, now) { lines.push("stale last={at}") }
  for it in judged.alarms { lines.push(breach_line(:limit, it.building, it.breach)) }
  for it in judged.alerts { lines.push(breach_line(:threshold, it.building, it.breach)) }

  for building in judged.buildings {
    if building.markers.is_empty() { lines.push("unmarked {building.name}") }
    if verdict.is_unwalled(building) { lines.push("unwalled {building.name}") }
    for marker in verdict.unread(building, at) {
      lines.push("unread {building.name} {marker.name} last={figure(marker.sample?.at)}")
    }
  }

  for (name, reference) in state.references.all().to_list() {
    if reference.standing is :moved {
      lines.push("moved {name} settlement={figure(reference.settlement)}")
    }
  }

  lines
}

// What a figure has passed, and the protocol's words for that.
table Bound | word: Str  | label: Str {
  limit     | "exceeded" | "limit"
  threshold | "alert"    | "level"
}

fn breach_line(bound: Bound, building: Name, breach: Breach) -> Text {
  Breach { subject, measure, at, value, limit } = breach
  amounts = "{measure.name}={amount(measure, value)} {bound.label}={amount(measure, limit)}"
  "{bound.word} {building} {subject} {amounts} at={at}"
}

fn amount(measure: Measure, value: Mm) -> Text {
  if measure is :due { "{value.to_int(:down)}" } else { "{value}" }
}

fn references(state: State) -> List<Text> {
  state.references.all().to_list().map(((name, it)) => {
    found = "{it.standing.name} settlement={figure(it.settlement)}"
    "reference {name} level={it.surveyed_height} {found}"
  })
}

fn rounds(state: State, before: Moment?) -> List<Text> {
  latest = state.rounds.all().before(before).reversed().limit(page_size).to_list()
  latest.reversed()
    .map(((at, round)) => "round {at} {round_summary(round)} {stage_field(state, at)}")
}

pub fn round_summary(round: Round) -> Text {
  var counts = "exceeded={round.exceeded} unread={round.unread} ignored={round.ignored}"
  if round.alerts > 0 { counts.add(" alerts={round.alerts}") }
  "{round.verdict.name} shift={figure(round.shift)} moved={names(round.moved)} {counts}"
}

fn readings(state: State, at: Moment) -> List<Text> {
  sent = state.readings.get(at) else fail reject(:missing, "{at}")
  sent.map(reading => "reading {reading.point} {reading.height}")
}

fn alert_thresholds(state: State, building: Name) -> List<Text> {
  if not state.buildings.has(building) { fail reject(:missing, building) }
  var in_order: List<Text> = [no_stage]
  for stage in state.stages.all().values() { in_order.push(stage.name) }

  in_order.filter_map(stage => {
    Thresholds { settlement, rate, tilt, days } = try state.thresholds.get((building, stage))
    sizes = "settlement={figure(settlement)} rate={figure(rate)} tilt={figure(tilt)}"
    "levels {stage} {sizes} days={figure(days)}"
  })
}

fn report(state: State, building: Name) -> List<Text> {
  if not state.buildings.has(building) { fail reject(:missing, building) }

  var lines = List<Text>()
  for summary in stages.summarize(state, building) {
    lines.push("{stage_line(summary.stage)} rounds={summary.rounds} unusable={summary.unusable}")

    settled = "settlement={peak(summary.settlement)} change={peak(summary.change)}"
    motion = "rate={peak(summary.rate)} acceleration={peak(summary.acceleration)}"
    lines.push("  {settled} {motion} tilt={peak(summary.tilt)}")
    for it in summary.alarms {
      lines.push("  {breach_line(:limit, building, it.first)} {course(it)}")
    }

    for it in summary.alerts {
      lines.push("  {breach_line(:threshold, building, it.first)} {course(it)}")
    }

    for (at, event) in summary.events { lines.push(event_line(event, at)) }
  }

  lines
}

fn course(alarm: Alarm) -> Text {
  Alarm { last, worst, .. } = alarm
  "last={last.at} worst={amount(worst.measure, worst.value)}@{worst.at}"
}

fn event_line(event: Event, at: Moment) -> Text {
  match event {
    :replaced(marker) => "  replaced {marker} at={at}"
    :discarded(marker) => "  discarded {marker} at={at}"
    :surveyed(ReferenceChange { name, surveyed_height, was }) =>
      "  reference {name} level={surveyed_height} was={figure(was)} after={at}"
  }
}

fn stage_line(stage: Stage?) -> Text {
  "stage {stage?.name else "-"} from={figure(stage?.start)} depth={figure(stage?.depth)}"
}

fn stage_field(state: State, at: Moment) -> Text { "stage={state.stage_at(at)?.name else "-"}" }

fn peak(largest: Peak?) -> Text {
  if largest is some(it) { "{it.value}@{it.subject}" } else { "-" }
}

fn show(state: State, building: Name, at: Moment) -> List<Text> {
  if not state.buildings.has(building) { fail reject(:missing, building) }
  known = figures.of_building(state, building, at)
  markers = known.markers.map(marker => {
    settled = "settlement={figure(marker.sample?.settlement)}"
    "marker {marker.name} {settled} {motion_fields(marker.movement)} at={figure(marker.sample?.at)}"
  })

  markers + known.spans.map(span => span_line(span))
}

fn span_line(span: Span) -> Text {
  lean = span.lean else return "wall {span.name} differential=- tilt=- ratio=- at=-"
  ratio: Text = if lean.tilt == 0 { "0" } else { "1:{100_000 / lean.tilt.abs().units}" }
  "wall {span.name} differential={lean.differential} tilt={lean.tilt} ratio={ratio} at={lean.at}"
}

fn forecasts(state: State, building: Name, at: Moment) -> List<Text> {
  limits = state.buildings.get(building)?.limits else fail reject(:missing, building)
  figures.of_markers(state, building, at, with_retired: false).map(marker => {
    ahead = marker.sample.map(it => forecast.at_sample(state, marker.name, it, limits.settlement))
    settled = "settlement={figure(marker.sample?.settlement)}"
    outlook = "trend={figure(ahead?.trend)} due={figure(ahead?.due)}"
    "marker {marker.name} {settled} {outlook} at={figure(marker.sample?.at)}"
  })
}

fn marker_history(state: State, marker: Name, before: Moment?) -> List<Text> {
  if not state.markers.has(marker) { fail reject(:missing, marker) }
  var samples = state.samples.all().under(marker)
  if before is some(end) { samples = samples.before((marker, end)) }

  latest = samples.reversed().limit(page_size).values()
  latest.reversed().map(sample => {
    note = if sample.is_replacement { " replaced" } else { "" }
    motion = motion_fields(movement.at_sample(state, marker, sample))
    position = "level={sample.elevation} settlement={sample.settlement}"
    "sample {sample.at} {position} {motion} {stage_field(state, sample.at)}{note}"
  })
}

fn motion_fields(motion: Movement) -> Text {
  "rate={figure(motion.rate)} acceleration={figure(motion.acceleration)}"
}

// A figure that isn't known is shown as a dash, and never as zero.
fn figure<T: Shown>(value: T?) -> Text {
  if value is some(known) { "{known}" } else { "-" }
}

fn names(list: [Name]) -> Text {
  if list.is_empty() { "-" } else { list.join(",") }
}
