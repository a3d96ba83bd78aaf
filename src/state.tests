// These tests break each rule that `State.rules` checks on purpose, which the commands never do.
import ./bench { Bench, hour }
import ./units { Level }

// Starts from a safe round at hour 0, exceeded ones at hours 1 and 2, an incomplete one at hour 3
// and an unusable one at hour 4. Returns the first rule that the edit breaks.
fn broken_by(make_edit: fn(edit State)) -> Text? {
  var site = Bench(references: 3)
  site.set_up(["BUILDING chawl {bench.limits}", "MARKER A chawl"])
  site.set_up(["REPLACE A {hour(-2)}", "REPLACE A {hour(-1)}"])
  for at, reading in ["A=0", "A=-30", "A=-31", ""] { _ = site.steady(at, reading) }
  _ = site.round(4, "A=0")

  var after = copy site.state
  make_edit(edit after)
  bench.broken_rule(site.state, after)
}

fn put_sample(edit state: State, at_hour: Int, level: Level, settlement: Mm) {
  state.samples.put(("A", hour(at_hour)), Sample { at: hour(at_hour), level, settlement })
}

fn add_round(edit state: State, at: Moment, verdict: Verdict) {
  shift: Offset? = if verdict is :unusable { none } else { 0 }
  state.rounds.put(at, Round { verdict, shift, moved: [], exceeded: 0, unread: 0, ignored: 0 })
}

// Adds a round at hour 5 that measures A.
fn measure(edit state: State, verdict: Verdict, level: Level, settlement: Mm) {
  add_round(edit state, hour(5), verdict)
  put_sample(edit state, 5, level, settlement)
}

test "a round, its readings and its alarms can't be changed" {
  rule = "a round is never changed or removed"
  expect broken_by(state => {
    _ = state.rounds.update(hour(1), round => { round.verdict = :safe })
  }) == rule

  expect broken_by(state => state.readings.remove(hour(2))) == rule
  expect broken_by(state => state.breaches.remove(("chawl", "A", "rate", hour(1)))) == rule
}

test "only a usable round can have samples" {
  rule = "only a usable round measures a marker"
  expect broken_by(state => measure(edit state, :exceeded, -32, 32)) is none
  expect broken_by(state => measure(edit state, :unusable, -32, 32)) == rule
  expect broken_by(state => put_sample(edit state, each(4, 5), -32, 32)) == rule
}

test "a round can't be slipped in before the latest" {
  expect broken_by(state => add_round(edit state, hour(4) + 1us, :unusable)) is none
  expect broken_by(state => add_round(edit state, hour(4) - 1us, :unusable))
    == "a new round is later than all the others"
}

test "a sample can't be added to an old round, removed, misfiled or given another level" {
  rule = "a sample comes with its round, and keeps its level"
  expect broken_by(state => put_sample(edit state, 3, -32, 32)) == rule
  expect broken_by(state => state.samples.remove(("A", hour(2)))) == rule
  expect broken_by(state => put_sample(edit state, 2, -32, 32)) == rule
  expect broken_by(state => {
    _ = state.samples.update(("A", hour(2)), sample => { sample.at = hour(3) })
  }) == rule
}

test "a marker can't be removed or moved, or lose several replacements at once" {
  rule = "a marker keeps its building, and loses one replacement at most"
  expect broken_by(state => state.markers.remove("A")) == rule
  expect broken_by(state => state.markers.put("A", Marker { building: "chawl" })) == rule
  expect broken_by(state => {
    _ = state.markers.update("A", marker => { marker.building = "temple" })
  }) == rule
}

test "a safe round has to have measured every marker, within its limit" {
  rule = "a safe round found every marker within its limit"
  expect broken_by(state => measure(edit state, :safe, -25, 25)) is none
  expect broken_by(state => measure(edit state, :safe, -25.01, 25.01)) == rule
  expect broken_by(state => measure(edit state, :safe, 25.01, -25.01)) == rule
  expect broken_by(state => measure(edit state, :alert, -25.01, 25.01)) == rule
  expect broken_by(state => add_round(edit state, hour(5), :safe)) == rule

  is_retired = each(false, true)
  expect broken_by(state => {
    state.markers.put("B", Marker { building: "chawl", is_retired })
    measure(edit state, :safe, 0, 0)
  }) == if is_retired { none } else { some(rule) }

  expect broken_by(state => {
    _ = state.markers.update("A", marker => { marker.is_retired = true })
    add_round(edit state, hour(5), :safe)
  }) == rule
}

test "a safe round can't have alerts" {
  verdict = each(Verdict.safe, Verdict.alert)
  expect broken_by(state => {
    measure(edit state, verdict, 0, 0)
    _ = state.rounds.update(hour(5), round => { round.alerts = 1 })
  }) == if verdict is :safe { some("a safe round has nothing on alert") } else { none }
}

test "a round's alerts can't be removed" {
  var site = Bench.with_wall()
  site.set_up(["ALERT b - settlement=0 rate=- tilt=- days=-"])
  for day in 1..=2 { _ = site.day(day, "A={day} B=0") }

  var after = copy site.state
  after.alerts.remove(("b", "A", "settlement", bench.january(2)))
  expect bench.broken_rule(site.state, after) == "a round is never changed or removed"
}

test "a discard has to take away a sample that was there" {
  rule = "a discard takes a sample away, and is never undone"
  expect broken_by(state => state.discards.put(("A", hour(each(2, 3))), ())) == rule
  expect broken_by(state => {
    state.samples.remove(("A", hour(2)))
    state.discards.put(("A", hour(2)), ())
  }) is none
}

test "a discard can't be removed, and its sample can't come back" {
  var site = Bench.with_wall()
  _ = site.sweep(hour(0), "A=0 B=0")
  site.set_up(["DISCARD A {hour(0)}"])

  var forgotten = copy site.state, revived = copy site.state
  forgotten.discards.remove(("A", hour(0)))
  expect bench.broken_rule(site.state, forgotten)
    == "a discard takes a sample away, and is never undone"

  put_sample(edit revived, 0, 0, 0)
  expect bench.broken_rule(site.state, revived)
    == "a sample comes with its round, and keeps its level"
}
