// A site that tests can send requests to, with no server and no disk.
import time
import server/saved_state
import ./protocol
import ./reports
import ./requests
import ./settings { Settings }
import ./state { State }

const defaults = Settings { tolerance: 1, stale_after: 2h, catch_up_time: 0s }

pub const limits = "settlement=25 rate=5 tilt=2"

pub type Bench { pub state: State = State {}, pub now: Moment, references: List<Int> }

// Midnight UTC on that day of 2026.
pub fn on_day(n: Int) -> Moment {
  (time.parse("2026-01-01T00:00:00Z") else panic("that's a time")) + 24h * (n - 1)
}

// A site with references R1, R2 and so on, at levels of 1000, 2000 and so on.
pub fn Bench.new(references: Int) -> Bench {
  var bench = Bench { now: on_day(1), references: List.filled_by(references, i => 1000 * (i + 1)) }
  for n in 1..=references { bench.set_up(["REFERENCE R{n} {n * 1000}"]) }
  bench
}

pub fn Bench.send(edit self, line: Str) -> Text {
  @respond(line) catch e { e.reply() }
}

fn Bench.respond(edit self, line: Str) -> Text {
  match protocol.parse(line) {
    :query(query) => reports.answer(@state, query, defaults, @now)
    :command(command) => {
      var draft = copy @state
      reply = requests.run(edit draft, command, defaults, @now)

      // The bench never saves, so the rules go through every row, which is slow for a long history.
      if draft.rounds.size() <= 100 { expect broken_rule(@state, draft) is none }
      @state = draft
      reply
    }
  }
}

pub fn broken_rule(before: State, after: State) -> Text? {
  var tx = saved_state.fake_tx("", Moment.epoch())
  saved_state.run_rules(before, after, edit tx)
  tx.broken_rule.map(rule => "{rule}")
}

pub fn Bench.set_up(edit self, lines: [Str]) {
  for line in lines { expect @send(line) == "OK" }
}

// Sends a round that reads R1, R2 and so on both before and after the markers. It reads one
// reference for each offset, that far above its surveyed height.
pub fn Bench.round(edit self, at: Moment, markers: Str, offsets: [Int] = [0, 0, 0]) -> Text {
  read = List.filled_by(offsets.size, i => "R{i + 1}={@references[i] + offsets[i]}").join(" ")
  @raw_round(at, "{read} {markers} {read}")
}

// Sends just these readings, for a test in which their order or their form matters.
pub fn Bench.raw_round(edit self, at: Moment, readings: Str) -> Text {
  @now = max(@now, at)
  @send("ROUND {at} {readings}")
}

// Returns a report's lines, without the count that comes first.
pub fn Bench.report(edit self, query: Str) -> List<Text> {
  reply = @send(query)
  lines = reply.lines()
  expect lines[0] == "OK {lines.size - 1}"
  lines[1..].map(line => Text(line))
}

// Returns the value of `name=value` in a line.
pub fn field(line: Str, name: Str) -> Text {
  for word in line.words() {
    if word.strip_prefix("{name}=") is some(value) { return value }
  }

  panic("there's no {name} in {line}")
}

// ## Sites whose references all have the level 0

// It has references R1, R2 and so on, and one building, b, with these limits and markers.
pub fn Bench.at_zero(references: Int, building_limits: Str, markers: Str) -> Bench {
  var bench = Bench { now: on_day(1), references: List.filled(references, 0) }
  for n in 1..=references { bench.set_up(["REFERENCE R{n} 0"]) }
  bench.set_up(["BUILDING b {building_limits}"])
  for marker in markers.words() { bench.set_up(["MARKER {marker} b"]) }
  bench
}

// It has markers A and B, 10 meters apart on the wall north.
pub fn Bench.with_wall() -> Bench {
  var bench = Bench.at_zero(3, "settlement=25 rate=4 tilt=2", "A B")
  bench.set_up(["WALL north A@0 B@10"])
  bench
}

// Leaves the saved rates as the build before the forecast did.
pub fn Bench.forget_step_times(edit self) {
  for key in @state.old_rates.all().keys() {
    _ = @state.old_rates.update(key, row => { row.step_time = none })
  }
}

// Moves the clock to that time, if it's later, and reports a replacement then.
pub fn Bench.replace(edit self, marker: Str, at: Moment) {
  @now = max(@now, at)
  @set_up(["REPLACE {marker} {at}"])
}
