// A site that tests can send requests to, with no server and no disk.
//
// `Bench()` is the usual site, and `Bench(Plan { … })` says how another differs from it. A test
// then sends it rounds with `round` and commands with `set_up`, and reads it with `report`. For a
// request that should be refused, use `send`.
import time
import server/saved_state
import ./protocol
import ./reports
import ./requests
import ./settings { Settings }
import ./state { State }

const defaults = Settings { tolerance: 1, stale_after: 2h, catch_up_time: 0s }

pub const limits = "settlement=25 rate=4 tilt=2"

// Midnight UTC on that day of 2026.
pub fn on_day(n: Int) -> Moment {
  (time.parse("2026-01-01T00:00:00Z") else panic("that's a time")) + 24h * (n - 1)
}

// ## Describing a site

// What a site has before its first round.
pub data Plan {
  references: List<Int> = [0, 0, 0],  // The surveyed heights of R1, R2 and so on.
  has_building: Bool = true,          // It's named b.
  limits: Text = limits,
  markers: Text = "A@0 B@10",  // Those that have a distance are on the wall north.
}

// The engineer's commands that set the site up.
pub fn Plan.commands(self) -> List<Text> {
  var lines = List.filled_by(@references.size, i => "REFERENCE R{i + 1} {@references[i]}")
  if not @has_building { return lines }

  lines.push("BUILDING b {@limits}")
  for word in @markers.words() { lines.push("MARKER {word.cut('@').0} b") }
  stations = @markers.words().filter(word => word.has('@'))
  if not stations.is_empty() { lines.push("WALL north {stations.join(" ")}") }
  lines
}

// A round's readings, with R1, R2 and so on both before and after the markers. It has one reference
// for each offset, that far above its surveyed height.
pub fn Plan.readings(self, markers: Str, offsets: [Int] = [0, 0, 0]) -> Text {
  read = List.filled_by(offsets.size, i => "R{i + 1}={@references[i] + offsets[i]}").join(" ")
  "{read} {markers} {read}"
}

// ## Sending requests

pub type Bench { plan: Plan, pub state: State = State {}, pub now: Moment }

pub fn Bench.new(plan: Plan = Plan {}) -> Bench {
  var bench = Bench { plan, now: on_day(1) }
  bench.set_up(plan.commands())
  bench
}

pub fn Bench.send(edit self, line: Str) -> Text {
  @respond(line) catch e { e.reply() }
}

fn Bench.respond(edit self, line: Str) -> Text {
  match protocol.parse(line) {
    :query(query) => reports.answer(@state, query, defaults, @now)
    :command(command) => {
      var draft = copy @state
      reply = requests.run(edit draft, command, defaults, @now)

      // The bench never saves, so the rules go through every row, which is slow for a long history.
      if draft.rounds.size() <= 100 { expect broken_rule(@state, draft) is none }
      @state = draft
      reply
    }
  }
}

pub fn broken_rule(before: State, after: State) -> Text? {
  var tx = saved_state.fake_tx("", Moment.epoch())
  saved_state.run_rules(before, after, edit tx)
  tx.broken_rule.map(rule => "{rule}")
}

// Sends commands that have to be accepted.
pub fn Bench.set_up(edit self, lines: [Str]) {
  for line in lines { expect @send(line) == "OK" }
}

// Moves the clock to that time, if it's later, and sends a round. The offsets are as in
// `Plan.readings`.
pub fn Bench.round(edit self, at: Moment, markers: Str, offsets: [Int] = [0, 0, 0]) -> Text {
  @raw_round(at, @plan.readings(markers, offsets))
}

// The same with just these readings, for a test in which their order or their form matters.
pub fn Bench.raw_round(edit self, at: Moment, readings: Str) -> Text {
  @now = max(@now, at)
  @send("ROUND {at} {readings}")
}

// Moves the clock to that time, if it's later, and reports a replacement then.
pub fn Bench.replace(edit self, marker: Str, at: Moment) {
  @now = max(@now, at)
  @set_up(["REPLACE {marker} {at}"])
}

// Leaves the saved handovers as the build before the forecast did.
pub fn Bench.forget_step_times(edit self) {
  for key in @state.handovers.all().keys() {
    _ = @state.handovers.update(key, row => { row.step_time = none })
  }
}

// ## Reading replies

// Returns a report's lines, or just those that start with a prefix.
pub fn Bench.report(edit self, query: Str, prefix: Str = "") -> List<Text> {
  lines_of(@send(query), prefix)
}

// The same, given the reply. The count that comes first is checked and left out.
pub fn lines_of(reply: Str, prefix: Str) -> List<Text> {
  lines = reply.lines()
  expect lines[0] == "OK {lines.size - 1}"
  lines[1..].filter(line => line.starts_with(prefix)).map(line => Text(line))
}

// Returns the value of `name=value` in a line.
pub fn field(line: Str, name: Str) -> Text {
  for word in line.words() {
    if word.strip_prefix("{name}=") is some(value) { return value }
  }

  panic("there's no {name} in {line}")
}

// Returns that field of each line.
pub fn column(lines: [Text], name: Str) -> List<Text> { lines.map(line => field(line, name)) }
