// This test draws the history of a site with two buildings and three walls, and compares the
// server's replies with the slow model's.
import ./bench { Bench, Plan }
import ./handovers
import ./model { dash, Limits, Marker, Model, Round, Stage, Survey, Thresholds, Wall }
import ./units { Days, Mm }
import ./walls

table Point | building: Str {
  a         | "chawl"
  b         | "chawl"
  c         | "chawl"
  d         | "chawl"
  s         | "temple"
  t         | "temple"
}

table WallName | building: Str {
  east         | "chawl"
  north        | "chawl"
  porch        | "temple"
}

// The chawl's two walls often share a pair of markers, either way around and at another distance.
table Layout | chawl: Str          | temple: Str {
  long       | "a@0 b@3 c@7 d@7.5" | "s@0 t@3"
  backward   | "d@1 b@2 a@9"       | "t@0 s@0.7"
  shuffled   | "b@0 d@1 a@4 c@6"   | "t@1 s@2"
  short      | "a@2 b@2.3"         | "s@2 t@9"
  retired    | ""                  | ""
}

// The time from one round to the next. A rate's rule changes at exactly a day.
table Gap    | minutes: Int {
  day        | 1_440
  half_day   | 720
  minute     | 1
  nearly_day | 1_439
  hours      | 180
  days       | 4_320
}

// A time that's at a round, or just beside it. The coming round is 0 rounds ago.
type RoundsAgo = Int where 0 <= it <= 5
type Nudge = Int where -1 <= it <= 1
data When { rounds_ago: RoundsAgo, microseconds: Nudge }

type StageName = cut | deep | raft

// The first three are in hundredths, and small enough to be mostly under the limits.
type Small = Int where 0 <= it <= 50
data DrawnThresholds { settlement: Small?, rate: Small?, tilt: Small?, days: Days? }

type ReferenceIndex = Int where 0 <= it <= 2

type Chore =
  | survey(ReferenceIndex, by: Nudge, retires_first: Bool)
  | stage(StageName, When)
  | retire_stage(StageName)
  | alert(Point, StageName?, DrawnThresholds)  // for its building
  | unalert(Point, StageName?)
  | replace(Point, When)
  | unreplace(which: u8)  // of all the replacements so far
  | discard(Point, RoundsAgo)
  | lay_out(WallName, Layout)
  | retire(Point)
  | add(Point)
  | set_limits(Point, settlement: u8, rate: u8, tilt: u8)  // of its building, in hundredths
  | open_old_data                                          // It has no progress or handovers.
  | open_data_with_no_step_times
  | catch_up_one_span
  | catch_up_one_marker

type Sight =
  | clear
  | hides(Point)
  | hides_two(Point, Point)
  | sees_two_references
  | repeats(Point, place: u8, off_by: Nudge)  // The extra reading may come anywhere in the round.

type Chores = List<Chore> where it.size <= 3

// The engineer does some chores and reads the reports. Then the markers sink, the instrument is
// bumped, and there's a round.
data Turn { gap: Gap, chores: Chores, looks_at: When, sinks: [i8; 6], bump: i16, sight: Sight }
type Turns = List<Turn> where it.size <= 12

type Trial {
  site: Bench,
  model: Model = Model {},
  references: [Mm; 3] = [1000, 2000, 3000],  // Each really is at its surveyed height.
  heights: [Mm; 6] = [0; 6],
  summaries: List<Text> = [],                       // What each round was first told.
  accelerations: Map<(Text, Moment), Mm?> = Map(),  // What HISTORY showed, once it was checked.
}

fn Trial.new() -> Trial {
  var trial = Trial { site: Bench(Plan { references: [1000, 2000, 3000], has_building: false }) }
  for point in [Point.a, :s] { trial.set_limits(point.building, 2, 1, 0.5) }
  for point in Point.all {
    trial.site.set_up(["MARKER {point.name} {point.building}"])
    trial.model.markers.push(Marker { name: point.name, building: point.building })
  }

  for name in [WallName.north, :porch] { trial.lay_out(name, :long) }
  trial.set_thresholds("temple", "-", DrawnThresholds {
    settlement: 50,
    rate: 50,
    tilt: 25,
    days: 5,
  })

  trial
}

// ## Commands

fn Trial.time_of(self, when: When) -> Moment {
  times = @model.rounds.map(round => round.at) + [@site.now]
  times[max(times.size - 1 - when.rounds_ago, 0)] + 1us * when.microseconds
}

fn Trial.set_limits(edit self, building: Str, settlement: Mm, rate: Mm, tilt: Mm) {
  @site.set_up(["BUILDING {building} settlement={settlement} rate={rate} tilt={tilt}"])
  @model.buildings[building] = Limits { settlement, rate, tilt }
}

fn Trial.survey(edit self, index: ReferenceIndex, by: Nudge, retires_first: Bool) {
  reference = "R{index + 1}"
  was: Mm? = if retires_first { none } else { @references[index] }
  @references[index] += Mm.units(by)
  height = @references[index]
  if retires_first { @site.set_up(["RETIRE {reference}"]) }
  @site.set_up(["REFERENCE {reference} {height}"])
  if was != height and not @model.rounds.is_empty() {
    @model.rounds[@model.rounds.size - 1].surveys.push(Survey { reference, height, was })
  }
}

fn Trial.lay_out(edit self, wall: WallName, layout: Layout) {
  (name, building) = (wall.name, wall.building)
  if layout is :retired {
    exists = @model.walls.any(it => it.name == name)
    expect @site.send("RETIRE {name}") == if exists { "OK" } else { "ERR missing {name}" }
    return @model.walls.retain(it => it.name != name)
  }

  words = if building == "chawl" { layout.chawl } else { layout.temple }
  stations = words.words().map(word => {
    (marker, meters) = word.cut('@')
    (Text(marker), (Mm.read(meters else "") else panic("that's a number")).units)
  })

  reply = @site.send("WALL {name} {words}")
  watched = @model.watched(building).map(it => it.name)
  if stations.first_where(it => not watched.has(it.0)) is some((missing, _)) {
    expect reply == "ERR missing {missing}"
    return
  }

  expect reply == "OK"
  earlier = @model.walls.first_where(it => it.name == name).map(it => it.earlier + [it.stations])
  @model.walls.retain(it => it.name != name)
  @model.walls.push(Wall { name, building, stations, earlier: earlier else [] })
  @model.walls.sort_by(it => it.name[..])
}

fn Trial.retire(edit self, point: Point) {
  holder = @model.walls.first_where(wall => wall.stations.any(it => it.0 == point.name))?.name
  expect @site.send("RETIRE {point.name}")
    == if holder is some(wall) { "ERR needed {wall}" } else { "OK" }
  if holder is none { @model.markers[Int(point)].is_retired = true }
}

fn Trial.unreplace(edit self, which: u8) {
  known =
    Point.all.flat_map(point => @model.markers[Int(point)].replacements.map(at => (point, at)))
  if known.is_empty() { return }
  (point, at) = known[which % known.size]
  @site.set_up(["UNREPLACE {point.name} {at}"])
  @model.markers[Int(point)].replacements.retain(time => time != at)
}

fn Trial.discard(edit self, point: Point, at: Moment) {
  had_sample = @model.discard(point.name, at)
  expect @site.send("DISCARD {point.name} {at}")
    == if had_sample { "OK" } else { "ERR missing {at}" }
}

fn Trial.start_stage(edit self, name: Str, start: Moment) {
  other = @model.stages.first_where(it => it.start == start and it.name != name)?.name
  expect @site.send("STAGE {name} {start} 3")
    == if other is some(stage) { "ERR conflict {stage}" } else { "OK" }
  if other is not none { return }

  @model.stages.retain(it => it.name != name)
  @model.stages.push(Stage { name, start })
  @model.stages.sort_by(it => it.start)
}

fn Trial.retire_stage(edit self, name: Str) {
  exists = @model.stages.any(it => it.name == name)
  expect @site.send("RETIRE {name}") == if exists { "OK" } else { "ERR missing {name}" }
  @model.stages.retain(it => it.name != name)
  @model.thresholds.retain(((_, stage), _) => stage != name)
}

fn Trial.set_thresholds(edit self, building: Str, stage: Str, drawn: DrawnThresholds?) {
  thresholds = drawn.map(it => Thresholds {
    settlement: it.settlement.map(n => Mm.units(n)),
    rate: it.rate.map(n => Mm.units(n)),
    tilt: it.tilt.map(n => Mm.units(n)),
    days: it.days,
  })

  var request = "UNALERT {building} {stage}"
  if thresholds is some(it) { request = "ALERT {building} {stage} {it.fields()}" }
  exists = stage == "-" or @model.stages.any(it => it.name == stage)
  expect @site.send(request) == if exists { "OK" } else { "ERR missing {stage}" }

  _ = @model.thresholds.swap_remove((building, stage))
  if exists and thresholds is some(it) { @model.thresholds[(building, stage)] = it }
}

fn Thresholds.fields(self) -> Text {
  "settlement={dash(@settlement)} rate={dash(@rate)} tilt={dash(@tilt)} days={dash(@days)}"
}

fn Trial.do_chore(edit self, chore: Chore) {
  match chore {
    :survey(index, by, retires_first) => @survey(index, by, retires_first)
    :stage(stage, when) => @start_stage(stage.name, @time_of(when))
    :retire_stage(stage) => @retire_stage(stage.name)
    :alert(point, stage, thresholds) =>
      @set_thresholds(point.building, stage?.name else "-", thresholds)
    :unalert(point, stage) => @set_thresholds(point.building, stage?.name else "-", none)
    :replace(point, when) => {
      at = @time_of(when)
      @site.set_up(["REPLACE {point.name} {at}"])
      @model.markers[Int(point)].replacements.push_unique(at)
    }
    :unreplace(which) => @unreplace(which)
    :discard(point, rounds_ago) => @discard(point, @time_of(When { rounds_ago, microseconds: 0 }))
    :lay_out(wall, layout) => @lay_out(wall, layout)
    :retire(point) => @retire(point)
    :add(point) => {
      @site.set_up(["MARKER {point.name} {point.building}"])
      @model.markers[Int(point)].is_retired = false
    }
    :set_limits(point, settlement, rate, tilt) =>
      @set_limits(point.building, Mm.units(settlement), Mm.units(rate), Mm.units(tilt))
    :open_old_data => {
      @site.state.progress.clear()
      @site.state.handovers.clear()
    }
    :open_data_with_no_step_times => @site.forget_step_times()
    :catch_up_one_marker => _ = handovers.catch_up(edit @site.state, 0s)
    :catch_up_one_span => _ = walls.catch_up(edit @site.state, 0s)
  }
}

fn Sight.shows(self, point: Point) -> Bool {
  match self {
    :clear | :sees_two_references | :repeats(_, _, _) => true
    :hides(hidden) => point != hidden
    :hides_two(one, other) => point != one and point != other
  }
}

fn Trial.send_round(edit self, turn: Turn) {
  bump = Mm.units(turn.bump)
  is_usable = turn.sight is not :sees_two_references
  var round = Round { at: @site.now, is_usable, elevations: Map() }, ignored = 0
  var readings: List<Text> = ["R1={@references[0] + bump}"]
  for i, point in Point.all {
    @heights[i] -= Mm.units(turn.sinks[i])
    if not turn.sight.shows(point) { continue }
    readings.push("{point.name}={@heights[i] + bump}")
    if @model.markers[i].is_retired {
      ignored += 1
    } else if is_usable {
      round.elevations[point.name] = @heights[i]
    }
  }

  readings.push("R2={@references[1] + bump}")
  if is_usable { readings.push("R3={@references[2] + bump}") }

  // The model takes a marker that's read twice as one that wasn't read.
  if turn.sight is :repeats(point, place, off_by) {
    height = @heights[Int(point)] + bump + Mm.units(off_by)
    readings.insert(place % (readings.size + 1), "{point.name}={height}")
    _ = round.elevations.swap_remove(point.name)
    if @model.markers[Int(point)].is_retired { ignored += 1 }
  }

  @model.rounds.push(round)
  (alarms, alerts) = (@model.alarms(), @model.alerts())
  @model.rounds[@model.rounds.size - 1].alarms = (alarms + alerts).filter(it => it.at == round.at)

  shift: Mm? = if is_usable { bump } else { none }
  var counts = "exceeded={alarms.size} unread={@model.unread(round).size} ignored={ignored}"
  if not alerts.is_empty() { counts.add(" alerts={alerts.size}") }
  summary = "{@model.verdict(round, 0s)} shift={dash(shift)} moved=- {counts}"
  expect @site.send("ROUND {round.at} {readings.join(" ")}") == "OK {summary}"
  @summaries.push(summary)
}

// ## Checks

fn Trial.check_status(edit self) {
  round = copy @model.rounds.last() else return
  verdict = @model.verdict(round, @site.now - round.at)
  var lines: List<Text> = ["site {verdict} round={round.at} stage={@model.stage_at(round.at)}"]
  if @site.now - round.at > 2h { lines.push("stale last={round.at}") }
  lines.append((@model.alarms() + @model.alerts()).map(alarm => alarm.line()))
  for building, _ in @model.buildings {
    if @model.watched(building).is_empty() { lines.push("unmarked {building}") }
    if @model.is_unwalled(building) { lines.push("unwalled {building}") }
    for marker in @model.unread(round).filter(it => it.building == building) {
      last = @model.samples(marker.name, round.at).last()?.at
      lines.push("unread {building} {marker.name} last={dash(last)}")
    }
  }

  expect @site.report("STATUS") == lines
}

// Each row has to be what the history gives through the latest round.
fn Trial.check_progress(self) {
  for (pair, progress) in @site.state.progress.all().to_list() {
    expect @model.latest() == progress.through
    saved = progress.comparison.map(it => (it.elevations.at, it.differential))
    lean = @model.lean(pair.near, pair.far, progress.through)
    expect saved == lean.map(it => (it.at, it.differential))

    elevations = progress.comparison?.elevations else continue
    round = @model.rounds.first_where(it => it.at == elevations.at) else panic("it has a lean")
    expect (elevations.near, elevations.far)
      == (round.elevations[pair.near], round.elevations[pair.far])
  }
}

fn Trial.check(edit self) {
  @check_progress()
  @check_status()
}

fn Trial.check_history(edit self, marker: Str) {
  samples = @model.samples(marker, @site.now)
  lines = @site.report("HISTORY {marker}")
  expect lines.size == samples.size
  for n, sample in samples {
    // It has to be the nearest hundredth. Nothing says which way a tie goes.
    acceleration = Mm.read(bench.field(lines[n], "acceleration"))
    exact = model.acceleration(samples[..n + 1])
    expect (acceleration is none) == (exact is none)
    if (acceleration, exact) is (some(shown), some((numerator, denominator))) {
      expect 2 * (shown.units * denominator - numerator).abs() <= denominator
    }

    @accelerations[(marker, sample.at)] = acceleration
    position = "level={sample.elevation} settlement={sample.settlement}"
    stage =
      "stage={@model.stage_at(sample.at)}{if sample.is_replacement { " replaced" } else { "" }}"
    expect lines[n] == "sample {sample.at} {position} {@motion(marker, sample.at)} {stage}"
  }
}

fn Trial.motion(self, marker: Str, at: Moment) -> Text {
  samples = @model.samples(marker, at)
  last = samples.last() else return "rate=- acceleration=-"
  "rate={dash(model.rate(samples))} acceleration={dash(@accelerations[(marker, last.at)])}"
}

fn Trial.check_show(edit self, building: Str, at: Moment) {
  var lines = List<Text>()
  for Marker { name, .. } in @model.watched(building) {
    last = copy @model.samples(name, at).last()
    settled = "settlement={dash(last?.settlement)}"
    lines.push("marker {name} {settled} {@motion(name, at)} at={dash(last?.at)}")
  }

  for span in @model.spans(building, at) {
    ratio =
      span.tilt.map(tilt => if tilt == 0 { Text("0") } else { "1:{100_000 / tilt.abs().units}" })
    lean = "differential={dash(span.lean?.differential)} tilt={dash(span.tilt)}"
    lines.push("wall {span.name} {lean} ratio={dash(ratio)} at={dash(span.lean?.at)}")
  }

  expect @site.report("SHOW {building} {at}") == lines
}

fn Trial.check_forecast(edit self, building: Str) {
  limit = @model.buildings[building].settlement
  expect @site.report("FORECAST {building}")
    == @model.watched(building).map(it => @model.forecast_line(it.name, limit))
}

fn Trial.check_thresholds(edit self, building: Str) {
  stages = [Text("-")] + @model.stages.map(it => it.name)
  expect @site.report("ALERTS {building}") == stages.filter_map(stage => {
    "levels {stage} {(try @model.thresholds.get((building, stage))).fields()}"
  })
}

// The largest of the figures, up or down, and the first subject that has it.
fn peak(figures: [(Text, Mm?)]) -> Text {
  known = figures.filter_map(((subject, figure)) => (subject, try figure))
  (subject, value) = known.min_by(it => -it.1.abs()) else return "-"
  "{value}@{subject}"
}

fn Trial.peaks(self, building: Str, start: Moment, end: Moment) -> Text {
  var columns = List.filled(4, List<(Text, Mm?)>())
  for Marker { name, .. } in @model.markers.filter(it => it.building == building) {
    samples = @model.samples(name, end)
    last = samples.last_where(it => it.at >= start) else continue
    change = last.settlement - (samples.last_where(it => it.at < start)?.settlement else 0)
    row: List<Mm?> = [last.settlement, change, model.rate(samples), @accelerations[(name, last.at)]]
    for n, figure in row { columns[n].push((name, figure)) }
  }

  spans = @model.spans(building, end).filter(span => span.lean is some(it) and it.at >= start)
  columns.push(spans.map(span => (span.name, span.tilt)))
  labels = ["settlement", "change", "rate", "acceleration", "tilt"]
  List.filled_by(5, n => "{labels[n]}={peak(columns[n])}").join(" ")
}

fn Trial.stage_lines(self, building: Str, title: Str, start: Moment, end: Moment) -> List<Text> {
  rounds = @model.rounds.filter(it => start <= it.at <= end)
  var lines: List<Text> = [
    "stage {title} rounds={rounds.size} unusable={rounds.count(it => not it.is_usable)}",
    "  {@peaks(building, start, end)}",
  ]

  alarms = rounds.flat_map(it => it.alarms).filter(it => it.building == building)
  for series in alarms
      .sorted_by(it => (it.is_alert, it.subject, it.measure))
      .chunks_by(it => (it.is_alert, it.subject, it.measure)) {
    worst = series.sorted_by(
      it => (if it.measure == "due" { it.value } else { -it.value.abs() }, it.at)
    )[0]
    last = series[series.size - 1]
    lines.push("  {series[0].line()} last={last.at} worst={worst.text_of(worst.value)}@{worst.at}")
  }

  for marker in @model.markers.filter(it => it.building == building) {
    for at in marker.replacements {
      if start <= at <= end { lines.push("  replaced {marker.name} at={at}") }
    }
  }

  for marker in @model.markers.filter(it => it.building == building) {
    for at in marker.discards.sorted() {
      if start <= at <= end { lines.push("  discarded {marker.name} at={at}") }
    }
  }

  for round in rounds {
    for Survey { reference, height, was } in round.surveys {
      lines.push("  reference {reference} level={height} was={dash(was)} after={round.at}")
    }
  }

  lines
}

fn Trial.check_report(edit self, building: Str) {
  latest = @model.latest() else return
  first = @model.rounds[0].at
  begun = @model.stages.filter(it => it.start <= latest)
  var periods = begun.map(it => ("{it.name} from={it.start} depth=3.00", it.start))
  if begun.all(it => first < it.start) { periods.insert(0, ("- from=- depth=-", first)) }

  var lines = List<Text>()
  for n, (title, start) in periods {
    end = if periods.get(n + 1) is some((_, next)) { next - 1us } else { latest }
    lines.append(@stage_lines(building, title, start, end))
  }

  expect @site.report("REPORT {building}") == lines
}

fn Trial.check_the_past(edit self, when: When) {
  for point in Point.all { @check_history(point.name) }
  for building in ["chawl", "temple"] {
    @check_show(building, @time_of(when))
    @check_report(building)
    @check_forecast(building)
    @check_thresholds(building)
  }

  expect @site.report("ROUNDS") == List.filled_by(@summaries.size, n => {
    at = @model.rounds[n].at
    "round {at} {@summaries[n]} stage={@model.stage_at(at)}"
  })
}

test "after every command, each reply and the walls' saved progress follow from the history" (
  turns: Turns,
) {
  set_time_limit(120s)
  var trial = Trial()
  for turn in turns {
    trial.site.now += 1m * turn.gap.minutes
    for chore in turn.chores {
      trial.do_chore(chore)
      trial.check()
    }

    trial.check_the_past(turn.looks_at)
    trial.send_round(turn)
    trial.check()
  }

  trial.check_the_past(When { rounds_ago: 0, microseconds: 0 })
}
