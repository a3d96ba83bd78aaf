// This test draws the history of a site with two buildings and three walls, and compares the
// server's replies with the slow model's.
import ./bench { Bench, hour }
import ./model { dash, Limits, Marker, Model, Round, Wall }
import ./units { Mm }
import ./walls

table Point | building: Str {
  a         | "chawl"
  b         | "chawl"
  c         | "chawl"
  d         | "chawl"
  s         | "temple"
  t         | "temple"
}

table WallName | building: Str {
  east         | "chawl"
  north        | "chawl"
  porch        | "temple"
}

// The chawl's two walls often share a pair of markers, either way around and at another distance.
table Layout | chawl: Str          | temple: Str {
  long       | "a@0 b@3 c@7 d@7.5" | "s@0 t@3"
  backward   | "d@1 b@2 a@9"       | "t@0 s@0.7"
  short      | "a@2 b@2.3"         | "s@2 t@9"
  retired    | ""                  | ""
}

// The time from one round to the next. A rate's rule changes at exactly a day.
table Gap    | minutes: Int {
  day        | 1_440
  half_day   | 720
  minute     | 1
  nearly_day | 1_439
  hours      | 180
  days       | 4_320
}

// A time that's at a round, or just beside it. The coming round is 0 rounds ago.
type RoundsAgo = Int where 0 <= it <= 5
type Nudge = Int where -1 <= it <= 1
data When { rounds_ago: RoundsAgo, microseconds: Nudge }

type Chore =
  | replace(Point, When)
  | lay_out(WallName, Layout)
  | retire(Point)
  | add(Point)
  | set_limits(Point, settlement: u8, rate: u8, tilt: u8)  // of its building, in hundredths
  | open_old_data                                          // It has no progress.
  | catch_up_one_span

type Sight = clear | hides(Point) | hides_two(Point, Point) | sees_two_references

type Chores = List<Chore> where it.size <= 3

// The engineer does some chores, the markers sink, the instrument is bumped, and there's a round.
data Turn { gap: Gap, chores: Chores, sinks: [i8; 6], bump: i16, sight: Sight }
type Turns = List<Turn> where it.size <= 12

type Trial { site: Bench, model: Model = Model {}, heights: [Mm; 6] = [0; 6] }

fn Trial.new() -> Trial {
  var trial = Trial { site: Bench(references: 3) }
  for point in [Point.a, :s] { trial.set_limits(point.building, 2, 1, 0.5) }
  for point in Point.all {
    trial.site.set_up(["MARKER {point.name} {point.building}"])
    trial.model.markers.push(Marker { name: point.name, building: point.building })
  }

  for name in [WallName.north, :porch] { trial.lay_out(name, :long) }
  trial
}

// ## Commands

fn Trial.time_of(self, when: When) -> Moment {
  times = @model.rounds.map(round => round.at) + [@site.now]
  times[max(times.size - 1 - when.rounds_ago, 0)] + 1us * when.microseconds
}

fn Trial.set_limits(edit self, building: Str, settlement: Mm, rate: Mm, tilt: Mm) {
  @site.set_up(["BUILDING {building} settlement={settlement} rate={rate} tilt={tilt}"])
  @model.buildings[building] = Limits { settlement, rate, tilt }
}

fn Trial.lay_out(edit self, wall: WallName, layout: Layout) {
  (name, building) = (wall.name, wall.building)
  if layout is :retired {
    exists = @model.walls.any(it => it.name == name)
    expect @site.send("RETIRE {name}") == if exists { "OK" } else { "ERR missing {name}" }
    return @model.walls.retain(it => it.name != name)
  }

  words = if building == "chawl" { layout.chawl } else { layout.temple }
  stations = words.words().map(word => {
    (marker, meters) = word.cut('@')
    (Text(marker), (Mm.read(meters else "") else panic("that's a number")).units)
  })

  reply = @site.send("WALL {name} {words}")
  watched = @model.watched(building).map(it => it.name)
  if stations.first_where(it => not watched.has(it.0)) is some((missing, _)) {
    expect reply == "ERR missing {missing}"
    return
  }

  expect reply == "OK"
  @model.walls.retain(it => it.name != name)
  @model.walls.push(Wall { name, building, stations })
  @model.walls.sort_by(it => it.name[..])
}

fn Trial.retire(edit self, point: Point) {
  holder = @model.walls.first_where(wall => wall.stations.any(it => it.0 == point.name))?.name
  expect @site.send("RETIRE {point.name}")
    == if holder is some(wall) { "ERR needed {wall}" } else { "OK" }
  if holder is none { @model.markers[Int(point)].is_retired = true }
}

fn Trial.do_chore(edit self, chore: Chore) {
  match chore {
    :replace(point, when) => {
      at = @time_of(when)
      @site.set_up(["REPLACE {point.name} {at}"])
      @model.markers[Int(point)].replacements.push_unique(at)
    }
    :lay_out(wall, layout) => @lay_out(wall, layout)
    :retire(point) => @retire(point)
    :add(point) => {
      @site.set_up(["MARKER {point.name} {point.building}"])
      @model.markers[Int(point)].is_retired = false
    }
    :set_limits(point, settlement, rate, tilt) =>
      @set_limits(point.building, Mm.units(settlement), Mm.units(rate), Mm.units(tilt))
    :open_old_data => @site.state.progress.clear()
    :catch_up_one_span => _ = walls.catch_up(edit @site.state, 0s)
  }
}

fn Sight.shows(self, point: Point) -> Bool {
  match self {
    :clear | :sees_two_references => true
    :hides(hidden) => point != hidden
    :hides_two(one, other) => point != one and point != other
  }
}

fn Trial.send_round(edit self, turn: Turn) {
  bump = Mm.units(turn.bump)
  is_usable = turn.sight is not :sees_two_references
  var round = Round { at: @site.now, is_usable, levels: Map() }, ignored = 0
  var request = "ROUND {round.at} R1={1000 + bump}"
  for i, point in Point.all {
    @heights[i] -= Mm.units(turn.sinks[i])
    if not turn.sight.shows(point) { continue }
    request.add(" {point.name}={@heights[i] + bump}")
    if @model.markers[i].is_retired {
      ignored += 1
    } else if is_usable {
      round.levels[point.name] = @heights[i]
    }
  }

  request.add(" R2={2000 + bump}")
  if is_usable { request.add(" R3={3000 + bump}") }

  @model.rounds.push(round)
  alarms = @model.alarms()
  @model.rounds[@model.rounds.size - 1].alarms = alarms.filter(alarm => alarm.at == round.at)

  shift: Mm? = if is_usable { bump } else { none }
  counts = "exceeded={alarms.size} unread={@model.unread(round).size} ignored={ignored}"
  expect @site.send(request)
    == "OK {@model.verdict(round, 0s)} shift={dash(shift)} moved=- {counts}"
}

// ## Checks

fn Trial.check_status(edit self) {
  round = copy @model.rounds.last() else return
  verdict = @model.verdict(round, @site.now - round.at)
  var lines: List<Text> = ["site {verdict} round={round.at} stage=-"]
  lines.append(@model.alarms().map(alarm => alarm.line()))
  for building, _ in @model.buildings {
    if @model.watched(building).is_empty() { lines.push("unmarked {building}") }
    for marker in @model.unread(round).filter(it => it.building == building) {
      last = @model.samples(marker.name, round.at).last()?.at
      lines.push("unread {building} {marker.name} last={dash(last)}")
    }
  }

  expect @site.report("STATUS") == lines
}

// Each row has to be what the history gives through the latest round.
fn Trial.check_progress(self) {
  for (pair, progress) in @site.state.progress.all().to_list() {
    expect @model.latest() == progress.through
    saved = progress.comparison.map(it => (it.levels.at, it.differential))
    lean = @model.lean(pair.near, pair.far, progress.through)
    expect saved == lean.map(it => (it.at, it.differential))

    levels = progress.comparison?.levels else continue
    round = @model.rounds.first_where(it => it.at == levels.at) else panic("it has a lean")
    expect (levels.near, levels.far) == (round.levels[pair.near], round.levels[pair.far])
  }
}

fn Trial.check(edit self) {
  @check_progress()
  @check_status()
}

test "after every command, each reply and the walls' saved progress follow from the history" (
  turns: Turns,
) {
  set_time_limit(120s)
  var trial = Trial()
  for turn in turns {
    trial.site.now += 1m * turn.gap.minutes
    for chore in turn.chores {
      trial.do_chore(chore)
      trial.check()
    }

    trial.send_round(turn)
    trial.check()
  }
}
