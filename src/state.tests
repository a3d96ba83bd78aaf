// These tests break each rule that `State.rules` checks on purpose, which the commands never do.
import ./bench { Bench, on_day, Plan }
import ./units { Elevation }

// Starts from a safe round on day 1, exceeded ones on days 2 and 3, one that misses A on day 4 and
// an unusable one on day 5. Returns the first rule that the edit breaks.
fn broken_by(make_edit: fn(edit State)) -> Text? {
  var site = Bench(Plan { markers: "A" })
  site.set_up(["REPLACE A {on_day(-1)}", "REPLACE A {on_day(0)}"])
  for i, reading in ["A=0", "A=-30", "A=-31", ""] { _ = site.round(on_day(i + 1), reading) }
  _ = site.raw_round(on_day(5), "A=0")

  var after = copy site.state
  make_edit(edit after)
  bench.broken_rule(site.state, after)
}

fn put_sample(edit state: State, day: Int, elevation: Elevation, settlement: Mm) {
  state.samples.put(("A", on_day(day)), Sample { at: on_day(day), elevation, settlement })
}

fn add_round(edit state: State, at: Moment, verdict: Verdict) {
  shift: Offset? = if verdict is :unusable { none } else { 0 }
  state.rounds.put(at, Round { verdict, shift, moved: [], exceeded: 0, unread: 0, ignored: 0 })
}

// Adds a round on day 6 that measures A.
fn measure(edit state: State, verdict: Verdict, elevation: Elevation, settlement: Mm) {
  add_round(edit state, on_day(6), verdict)
  put_sample(edit state, 6, elevation, settlement)
}

test "a round, its readings and its alarms can't be changed" {
  rule = "a round is never changed or removed"
  expect broken_by(state => {
    _ = state.rounds.update(on_day(2), round => { round.verdict = :safe })
  }) == rule

  expect broken_by(state => state.readings.remove(on_day(3))) == rule
  expect broken_by(state => state.breaches.remove(("b", "A", "rate", on_day(2)))) == rule
}

test "only a usable round can have samples" {
  rule = "only a usable round measures a marker"
  expect broken_by(state => measure(edit state, :exceeded, -32, 32)) is none
  expect broken_by(state => measure(edit state, :unusable, -32, 32)) == rule
  expect broken_by(state => put_sample(edit state, each(5, 6), -32, 32)) == rule
}

test "a round can't be slipped in before the latest" {
  expect broken_by(state => add_round(edit state, on_day(5) + 1us, :unusable)) is none
  expect broken_by(state => add_round(edit state, on_day(5) - 1us, :unusable))
    == "a new round is later than all the others"
}

test "a sample can't be added to an old round, removed, misfiled or given another elevation" {
  rule = "a sample comes with its round, and keeps its elevation"
  expect broken_by(state => put_sample(edit state, 4, -32, 32)) == rule
  expect broken_by(state => state.samples.remove(("A", on_day(3)))) == rule
  expect broken_by(state => put_sample(edit state, 3, -32, 32)) == rule
  expect broken_by(state => {
    _ = state.samples.update(("A", on_day(3)), sample => { sample.at = on_day(4) })
  }) == rule
}

test "a marker can't be removed or moved, or lose several replacements at once" {
  rule = "a marker keeps its building, and loses one replacement at most"
  expect broken_by(state => state.markers.remove("A")) == rule
  expect broken_by(state => state.markers.put("A", Marker { building: "b" })) == rule
  expect broken_by(state => {
    _ = state.markers.update("A", marker => { marker.building = "temple" })
  }) == rule
}

test "a safe round has to have measured every marker, within its limit" {
  rule = "a safe round found every marker within its limit"
  expect broken_by(state => measure(edit state, :safe, -25, 25)) is none
  expect broken_by(state => measure(edit state, :safe, -25.01, 25.01)) == rule
  expect broken_by(state => measure(edit state, :safe, 25.01, -25.01)) == rule
  expect broken_by(state => measure(edit state, :alert, -25.01, 25.01)) == rule
  expect broken_by(state => add_round(edit state, on_day(6), :safe)) == rule

  is_retired = each(false, true)
  expect broken_by(state => {
    state.markers.put("B", Marker { building: "b", is_retired })
    measure(edit state, :safe, 0, 0)
  }) == if is_retired { none } else { some(rule) }

  expect broken_by(state => {
    _ = state.markers.update("A", marker => { marker.is_retired = true })
    add_round(edit state, on_day(6), :safe)
  }) == rule
}

test "a safe round can't have alerts" {
  verdict = each(Verdict.safe, Verdict.alert)
  expect broken_by(state => {
    measure(edit state, verdict, 0, 0)
    _ = state.rounds.update(on_day(6), round => { round.alerts = 1 })
  }) == if verdict is :safe { some("a safe round has nothing on alert") } else { none }
}

test "a round's alerts can't be removed" {
  var site = Bench()
  site.set_up(["ALERT b - settlement=0 rate=- tilt=- days=-"])
  for day in 1..=2 { _ = site.round(on_day(day), "A={day} B=0") }

  var after = copy site.state
  after.alerts.remove(("b", "A", "settlement", on_day(2)))
  expect bench.broken_rule(site.state, after) == "a round is never changed or removed"
}

test "a discard has to take away a sample that was there" {
  rule = "a discard takes a sample away, and is never undone"
  expect broken_by(state => state.discards.put(("A", on_day(each(3, 4))), ())) == rule
  expect broken_by(state => {
    state.samples.remove(("A", on_day(3)))
    state.discards.put(("A", on_day(3)), ())
  }) is none
}

test "a discard can't be removed, and its sample can't come back" {
  var site = Bench()
  _ = site.round(on_day(1), "A=0 B=0")
  site.set_up(["DISCARD A {on_day(1)}"])

  var forgotten = copy site.state, revived = copy site.state
  forgotten.discards.remove(("A", on_day(1)))
  expect bench.broken_rule(site.state, forgotten)
    == "a discard takes a sample away, and is never undone"

  put_sample(edit revived, 1, 0, 0)
  expect bench.broken_rule(site.state, revived)
    == "a sample comes with its round, and keeps its elevation"
}
