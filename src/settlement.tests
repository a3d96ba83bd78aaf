import ./bench { Bench, hour, january }
import ./state

fn settlements(edit site: Bench, marker: Str) -> List<Text> {
  site.report("HISTORY {marker}").map(line => bench.field(line, "settlement"))
}

fn site_with_marker() -> Bench {
  var site = Bench(references: 3)
  site.set_up(["BUILDING chawl {bench.limits}", "MARKER A chawl"])
  site
}

test "settlement counts downward from the first usable reading" {
  var site = site_with_marker()
  _ = site.round(0, "R1=1000 A=777 R2=2000")
  for (at, height) in [(1, "500"), (2, "498.75"), (3, "500.5")] {
    _ = site.steady(at, "A={height}")
  }

  expect settlements(edit site, "A") == ["0.00", "1.25", "-0.50"]
  expect site.report("HISTORY A {hour(2)}").size == 1
  expect site.report("HISTORY A")[1].starts_with("sample {hour(2)} level=498.75 ")
}

test "a bump between rounds moves no marker, and hides no settlement" {
  var site = site_with_marker()
  _ = site.steady(0, "A=500")
  _ = site.round(1, "R1=1030 R2=2030 A=530 R3=3030")
  _ = site.round(2, "R1=1030 R2=2030 A=528 R3=3030")
  expect settlements(edit site, "A") == ["0.00", "0.00", "2.00"]
}

test "a bump in the middle of a round moves no marker" {
  var site = site_with_marker()
  site.set_up(["REFERENCE R4 4000"])
  _ = site.steady(0, "A=500")
  _ = site.round(
    1,
    each(
      "R1=1000 R2=2000 R3=3000 A=470",
      "R1=1000 R2=2000 R3=3000 A=470 R4=3970",
      "R1=1000 R2=2000 R3=3000 R4=4000 A=470 R1=970",
      "R1=1000 R2=2000 R3=3000 A=470 R1=970 R2=1970 R3=2970",
      "R4=4000 A=500 R1=970 R2=1970 R3=2970",
    ),
  )
  expect settlements(edit site, "A") == ["0.00"]
}

test "a reference that had moved can't vouch for a marker, even if a bump makes it agree" {
  var site = site_with_marker()
  site.set_up(["REFERENCE R4 4000"])
  _ = site.round(0, "R1=1000 R2=2000 A=500 R3=3000 R4=4030")
  _ = site.round(1, "R1=1000 R2=2000 R3=3000 A=470 R4=4000")
  expect settlements(edit site, "A") == ["0.00"]
}

test "a marker that's read twice has no history yet, and an unknown one is refused" {
  var site = site_with_marker()
  expect site.steady(0, "A=500 A=480").starts_with("OK incomplete ")
  expect settlements(edit site, "A") == []
  expect site.send("HISTORY B") == "ERR missing B"
}

test "a replaced marker carries forward the old one's settlement, whenever the server is told" {
  var site = site_with_marker()
  told_after = each(1..=5)
  replaced_at = each(hour(1) + 1us, hour(2))
  for at, height in ["500", "496", "620", "619", "617.5", "617.5"] {
    _ = site.steady(at, "A={height}")
    if at == told_after {
      site.now = hour(at + 1)
      site.set_up(["REPLACE A {replaced_at}"])
    }
  }

  expect settlements(edit site, "A") == ["0.00", "4.00", "4.00", "5.00", "6.50", "6.50"]
  expect site.report("HISTORY A").map(line => line.ends_with(" replaced")).find(true) == 2
}

test "a replacement waits for a usable reading, even through a bump" {
  var site = site_with_marker()
  _ = site.steady(0, "A=500")
  _ = site.steady(1, "A=497")
  site.set_up(["REPLACE A {hour(1) + 1m}", "REPLACE A {hour(1) + 2m}"])
  _ = site.round(2, "R1=1000 A=700 R2=2000")
  _ = site.steady(3, "")
  _ = site.round(4, "R1=1010 R2=2010 A=710 R3=3010")
  _ = site.steady(5, "A=699")
  expect settlements(edit site, "A") == ["0.00", "3.00", "3.00", "4.00"]
}

test "replacements can be reported out of order, and more than once" {
  var site = site_with_marker()
  for at, height in ["500", "499", "600", "598", "300", "297"] { _ = site.steady(at, "A={height}") }
  for at in [4, 2, 4, 0] { site.set_up(["REPLACE A {hour(at)}"]) }
  expect settlements(edit site, "A") == ["0.00", "1.00", "1.00", "3.00", "3.00", "6.00"]
}

test "a replacement has to be of a marker, and within reach" {
  var site = site_with_marker()
  expect site.send("REPLACE R1 {hour(0)}") == "ERR missing R1"
  expect site.send("REPLACE A {hour(1)}") == "ERR future {hour(1)}"

  for n in 1..=1_000 { site.set_up(["REPLACE A {hour(-n)}"]) }
  expect site.send("REPLACE A {hour(0)}") == "ERR full replacements"
}

// A sinks a millimeter an hour, from hour 0 through hour 10,000.
fn add_long_history(edit site: Bench) {
  round = state.Round { verdict: :safe, shift: 0, moved: [], exceeded: 0, unread: 0, ignored: 0 }
  for n in 0..=10_000 {
    site.state.rounds.put(hour(n), round)
    site.state.samples.put(("A", hour(n)), Sample { at: hour(n), level: Mm(-n), settlement: Mm(n) })
  }

  site.now = hour(10_000)
}

test "a replacement or its withdrawal can reach back 10,000 readings" {
  var site = site_with_marker()
  site.set_up(["REPLACE A {hour(0)}"])
  add_long_history(edit site)
  expect site.send("REPLACE A {hour(0)}") == "ERR old {hour(0)}"
  site.set_up(["REPLACE A {hour(1)}"])
  expect settlements(edit site, "A").last() == "9999.00"

  expect site.send("UNREPLACE A {hour(0)}") == "ERR old {hour(0)}"
  site.set_up(["UNREPLACE A {hour(1)}"])
  expect settlements(edit site, "A").last() == "10000.00"
}

test "a discard reaches back just as far, and can be sent again from beyond that" {
  var site = site_with_marker()
  add_long_history(edit site)
  expect site.send("DISCARD A {hour(0)}") == "ERR old {hour(0)}"
  expect site.send("DISCARD A {hour(-1)}") == "ERR missing {hour(-1)}"
  site.set_up(["DISCARD A {hour(1)}"])
  expect settlements(edit site, "A").last() == "10000.00"

  site.set_up(["DISCARD A {hour(0)}"])
  expect settlements(edit site, "A").last() == "9998.00"

  for n in 10_001..=10_002 { _ = site.steady(n, "A={-n}") }
  expect site.send("DISCARD A {hour(2)}") == "ERR old {hour(2)}"
  site.set_up(["DISCARD A {hour(1)}"])
}

// ## Withdrawing a replacement

test "a mistaken replacement can be withdrawn, and the settlement that it hid comes back" {
  var site = Bench.at_zero(3, "settlement=10 rate=2 tilt=2", "A B")
  site.set_up(["WALL north A@0 B@4"])
  for i, height in ["0", "-2.1", "-20", "-20"] { _ = site.sweep(january(1 + i), "A={height} B=0") }
  site.set_up(["REPLACE A 2026-01-03T00:00:00Z"])
  expect site.report("SHOW b")[0].starts_with("marker A settlement=2.10 ")

  site.set_up(["UNREPLACE A 2026-01-03T00:00:00Z"])
  shown = site.report("SHOW b")
  expect shown[0].starts_with("marker A settlement=20.00 rate=0.00 acceleration=-17.90 ")
  expect shown[2].starts_with("wall north differential=-20.00 tilt=-5.00 ")
  expect site.report("STATUS")[0].starts_with("site exceeded ")
  expect not site.send("REPORT b").contains("replaced")

  expect site.send("UNREPLACE A 2026-01-03T00:00:00Z") == "ERR missing 2026-01-03T00:00:00.000Z"
  expect site.send("UNREPLACE Z 2026-01-03T00:00:00Z") == "ERR missing Z"
}

test "only the replacement at exactly that time is withdrawn, even from a retired marker" {
  var site = site_with_marker()
  for at, height in ["500", "499", "600", "598"] { _ = site.steady(at, "A={height}") }
  site.set_up([
    "REPLACE A {hour(2) - 1us}",
    "REPLACE A {hour(2)}",
    "REPLACE A {hour(3)}",
    "RETIRE A",
  ])
  for at in [hour(2) + 1us, hour(999)] {
    expect site.send("UNREPLACE A {at}") == "ERR missing {at}"
  }

  expect site.send("UNREPLACE R1 {hour(2)}") == "ERR missing R1"
  expect site.send("UNREPLACE A") == "ERR usage UNREPLACE marker time"

  site.set_up(["UNREPLACE A {hour(2)}", "UNREPLACE A {hour(3)}"])
  expect settlements(edit site, "A") == ["0.00", "1.00", "1.00", "3.00"]
  expect site.report("SHOW chawl") == []
}

// Before a round, the engineer may report a real replacement of A, and a mistaken one of A or B.
type HoursAgo = Int where 0 <= it <= 60
data Turn { heights: [i8; 2], hides_b: Bool, replaced: HoursAgo?, mistake: (Bool, HoursAgo)? }

// Every figure, but not the alarms that the rounds recorded, which stay as first reported.
fn all_figures(edit site: Bench) -> List<Text> {
  queries = ["STATUS", "SHOW b", "SHOW b {january(2)}", "HISTORY A", "HISTORY B", "REPORT b"]
  queries.flat_map(query => site.report(query)).filter(line => not line.starts_with("  exceeded "))
}

test "a withdrawn replacement leaves no trace in any figure" (turns: List<Turn>) {
  var site = Bench.at_zero(3, "settlement=50 rate=20 tilt=9", "A B")
  site.set_up(["WALL north A@0 B@4"])
  var never_told = copy site, mistakes = List<Text>()
  for n, turn in turns {
    at = january(1) + 12h * n
    (site.now, never_told.now) = (at, at)
    if turn.replaced is some(hours) {
      site.set_up(["REPLACE A {at - 1h * hours}"])
      never_told.set_up(["REPLACE A {at - 1h * hours}"])
    }

    if turn.mistake is some((is_a, hours)) {
      mistake = "{if is_a { "A" } else { "B" }} {at - 1h * hours - 1m}"
      site.set_up(["REPLACE {mistake}"])
      mistakes.push_unique(mistake)
    }

    readings = "A={turn.heights[0]} {if turn.hides_b { "X" } else { "B" }}={turn.heights[1]}"
    _ = site.sweep(at, readings)
    _ = never_told.sweep(at, readings)
  }

  for mistake in mistakes { site.set_up(["UNREPLACE {mistake}"]) }
  expect all_figures(edit site) == all_figures(edit never_told)
}
