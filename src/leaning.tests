// These tests draw a building's history, with markers hidden and replaced and walls changed at any
// point, and check every figure that's given for its walls.
import ./bench { Bench, column, on_day, Plan }
import ./units { Mm }
import ./walls

type MarkerIndex = Int where 0 <= it < 3
type Hours = Int where -3 <= it <= 12

// The wall's markers in order, a meter apart.
table Layout | markers: Str {
  forward    | "012"
  backward   | "210"
  ends       | "02"
  retired    | ""
}

type Chore =
  | replace(MarkerIndex, hours_ago: Hours)
  | lay_out(Layout)
  | start_stage
  | open_old_data  // It was saved before rounds kept their progress.
  | catch_up_one_span

// The engineer does some chores, and then there's a round. Rounds are two hours apart.
data Turn { chores: List<Chore>, heights: [i8; 3], hidden: Hidden }

// The markers that a round doesn't measure.
table Hidden | markers: Str {
  nothing    | ""
  first      | "0"
  middle     | "1"
  last       | "2"
  first_two  | "01"
  last_two   | "12"
  references | "012"  // The round is unusable.
}

const three_markers = Plan {
  limits: "settlement=10000 rate=10000 tilt=20",
  markers: "M0@0 M1@1 M2@2",
}

fn indexes(digits: Str) -> List<Int> { digits.bytes.map(digit => Int(digit - '0')) }

fn wall_request(layout: Layout) -> Text {
  if layout is :retired { return "RETIRE north" }
  var request = "WALL north"
  for meters, i in indexes(layout.markers) { request.add(" M{i}@{meters}") }
  request
}

fn send_round(edit site: Bench, at: Moment, heights: [Int], hidden: Hidden) -> Text {
  seen = [0, 1, 2].filter(i => not indexes(hidden.markers).has(i))
  if hidden is :references { return site.round(at, "M0=7 M1=8 M2=9", offsets: [0, 0]) }
  site.round(at, seen.map(i => "M{i}={heights[i]}").join(" "))
}

// The given fields of each wall line, as of that time.
fn shown(edit site: Bench, at: Moment, names: [Str]) -> List<Text> {
  lines = site.report("SHOW b {at}", "wall ")
  lines.map(line => names.map(name => bench.field(line, name)).join(" "))
}

// ## The rule, applied slowly to every round

data Model {
  rounds: List<(Moment, Turn)> = [],
  replacements: List<(Int, Moment)> = [],  // A marker and a time.
  layout: Layout = :forward,
  stages: List<Moment> = [],
}

data Expected { name: Text, at: Moment, differential: Mm, tilt: Mm }

fn Model.span(self, name: Str, near: Int, far: Int, meters: Int, until: Moment) -> Expected? {
  both = @rounds.filter(((at, turn)) => {
    at <= until and not indexes(turn.hidden.markers).any(i => i == near or i == far)
  })

  var total = 0
  for n in 1..both.size {
    ((start, before), (end, after)) = (both[n - 1], both[n])
    if @replacements.any(((i, at)) => (i == near or i == far) and start < at <= end) { continue }
    total += Int(before.heights[far]) - after.heights[far]
    total -= Int(before.heights[near]) - after.heights[near]
  }

  at = (try both.last()).0
  Expected { name, at, differential: Mm(total), tilt: Mm.units(total * 100 / meters) }
}

fn Model.spans(self, until: Moment) -> List<Expected?> {
  match indexes(@layout.markers) {
    [a, b] => [@span("north", a, b, 1, until)]
    [a, b, c] => [
      @span("north", a, c, 2, until),
      @span("north:M{a}:M{b}", a, b, 1, until),
      @span("north:M{b}:M{c}", b, c, 1, until),
    ]
    else => []
  }
}

fn Model.known_spans(self, until: Moment) -> List<Expected> {
  @spans(until).filter_map(span => span)
}

fn Model.alarms(self, until: Moment) -> List<Text> {
  over = @known_spans(until).filter(span => span.tilt.abs() > 20)
  over.map(span => "exceeded b {span.name} tilt={span.tilt} limit=20.00 at={span.at}")
}

fn Model.check_reports(self, edit site: Bench) {
  (latest, _) = @rounds.last() else return
  expect site.report("STATUS", "exceeded ") == @alarms(latest)

  for hours_ago in -1..=16 {
    at = latest - 1h * hours_ago
    if at < on_day(1) - 1h { break }
    expect shown(edit site, at, ["differential", "tilt", "at"]) == @spans(at).map(span => {
      if span is some(it) { "{it.differential} {it.tilt} {it.at}" } else { "- - -" }
    })
  }

  starts = [on_day(1)] + @stages.filter(start => on_day(1) < start <= latest)
  peaks = site.report("REPORT b", "  settlement=")
  expect column(peaks, "tilt") == List.filled_by(starts.size, n => {
    end = if starts.get(n + 1) is some(next) { next - 1h } else { latest }
    measured = @known_spans(end).filter(span => span.at >= starts[n])
    if measured.min_by(span => -span.tilt.abs()) is some(it) { "{it.tilt}@{it.name}" } else { "-" }
  })
}

fn Model.do_chore(edit self, edit site: Bench, chore: Chore, now: Moment) {
  match chore {
    :replace(i, hours_ago) => {
      site.replace("M{i}", now - 1h * hours_ago)
      @replacements.push((i, now - 1h * hours_ago))
    }
    :lay_out(layout) => {
      if layout != @layout { site.set_up([wall_request(layout)]) }
      @layout = layout
    }
    :start_stage => {
      has_room = @stages.has(now) or @stages.size < 100
      expect site.send("STAGE s{now.seconds()} {now} 1")
        == if has_room { "OK" } else { "ERR full stages" }
      if has_room { @stages.push_unique(now) }
    }
    :open_old_data => site.state.progress.clear()
    :catch_up_one_span => _ = walls.catch_up(edit site.state, 0s)
  }
}

test "every wall figure comes from the rounds that measured both markers" (turns: List<Turn>) {
  set_time_limit(120s)
  var site = Bench(three_markers), model = Model {}
  for n, turn in turns {
    at = on_day(1) + 2h * n
    for chore in turn.chores { model.do_chore(edit site, chore, at) }
    model.check_reports(edit site)

    reply = send_round(edit site, at, turn.heights.map(height => Int(height)), turn.hidden)
    model.rounds.push((at, turn))
    expect bench.field(reply, "exceeded") == "{model.alarms(at).size}"
    if turn.hidden is :nothing {
      within_limits = if model.layout is :retired { "incomplete" } else { "safe" }
      verdict = if model.alarms(at).is_empty() { within_limits } else { "exceeded" }
      expect reply.starts_with("OK {verdict} ")
    }
  }

  model.check_reports(edit site)
}

// ## What must never happen, whatever the rule is

// The building sinks, a marker may be replaced by one at another height, and then there's a round.
data EvenTurn { sinks: u8, replaced: (MarkerIndex, i8)?, is_told_late: Bool, hidden: Hidden }

fn has_no_tilt(edit site: Bench, at: Moment) -> Bool {
  shown(edit site, at, ["differential", "tilt"]).all(figures => figures is "0.00 0.00" | "- -")
}

test "a building that sinks evenly never shows a tilt" (turns: List<EvenTurn>) {
  var site = Bench(three_markers), heights = [0, 500, -70], untold = List<Text>()
  for n, turn in turns {
    at = on_day(1) + 1h * n
    for edit height in heights { height -= turn.sinks }
    if turn.replaced is some((i, offset)) {
      heights[i] += offset
      request = "REPLACE M{i} {at}"
      site.now = at
      if turn.is_told_late { untold.push(request) } else { site.set_up([request]) }
    }

    _ = send_round(edit site, at, heights, turn.hidden)
    if untold.is_empty() { expect has_no_tilt(edit site, at) }
  }

  for request in untold { site.set_up([request]) }
  for n in 0..turns.size { expect has_no_tilt(edit site, on_day(1) + 1h * n) }
}

test "replacing a marker neither adds to a wall's tilt nor takes away from it" (
  heights: [i8; 3],
  replaced: MarkerIndex,
  sinks_while_missing: List<u8>,
  new_height: i16,
) {
  set_time_limit(120s)
  var site = Bench(three_markers), now = heights.map(height => Int(height))
  _ = send_round(edit site, on_day(1), [0, 0, 0], :nothing)
  _ = send_round(edit site, on_day(1) + 1h, now, :nothing)
  before = shown(edit site, on_day(1) + 1h, ["tilt"])

  var at = on_day(1) + 2h
  for sinks in sinks_while_missing {
    for edit height in now { height -= sinks }
    _ = send_round(edit site, at, now, [Hidden.first, Hidden.middle, Hidden.last][replaced])
    expect shown(edit site, at, ["tilt"]) == before
    at += 1h
  }

  now[replaced] = new_height
  _ = send_round(edit site, at, now, :nothing)
  site.set_up(["REPLACE M{replaced} {at}"])
  expect shown(edit site, at, ["tilt"]) == before
}
