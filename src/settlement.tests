import ./bench { Bench, column, on_day, Plan }
import ./state

const uneven_references = Plan { references: [1000, 2000, 3000], markers: "A" }

test "settlement counts downward from the first usable reading" {
  var site = Bench(uneven_references)
  _ = site.raw_round(on_day(1), "R1=1000 A=777 R2=2000")
  for i, height in ["500", "498.75", "500.5"] { _ = site.round(on_day(i + 2), "A={height}") }

  expect column(site.report("HISTORY A"), "settlement") == ["0.00", "1.25", "-0.50"]
  expect site.report("HISTORY A {on_day(3)}").size == 1
  expect site.report("HISTORY A")[1].starts_with("sample {on_day(3)} level=498.75 ")
}

test "a bump between rounds moves no marker, and hides no settlement" {
  var site = Bench(uneven_references)
  _ = site.round(on_day(1), "A=500")
  _ = site.raw_round(on_day(2), "R1=1030 R2=2030 A=530 R3=3030")
  _ = site.raw_round(on_day(3), "R1=1030 R2=2030 A=528 R3=3030")
  expect column(site.report("HISTORY A"), "settlement") == ["0.00", "0.00", "2.00"]
}

test "a bump in the middle of a round moves no marker" {
  var site = Bench(uneven_references)
  site.set_up(["REFERENCE R4 4000"])
  _ = site.round(on_day(1), "A=500")
  _ = site.raw_round(
    on_day(2),
    each(
      "R1=1000 R2=2000 R3=3000 A=470",
      "R1=1000 R2=2000 R3=3000 A=470 R4=3970",
      "R1=1000 R2=2000 R3=3000 R4=4000 A=470 R1=970",
      "R1=1000 R2=2000 R3=3000 A=470 R1=970 R2=1970 R3=2970",
      "R4=4000 A=500 R1=970 R2=1970 R3=2970",
    ),
  )
  expect column(site.report("HISTORY A"), "settlement") == ["0.00"]
}

test "a reference that had moved can't vouch for a marker, even if a bump makes it agree" {
  var site = Bench(uneven_references)
  site.set_up(["REFERENCE R4 4000"])
  _ = site.raw_round(on_day(1), "R1=1000 R2=2000 A=500 R3=3000 R4=4030")
  _ = site.raw_round(on_day(2), "R1=1000 R2=2000 R3=3000 A=470 R4=4000")
  expect column(site.report("HISTORY A"), "settlement") == ["0.00"]
}

test "a marker that's read twice has no history yet, and an unknown one is refused" {
  var site = Bench(uneven_references)
  expect site.round(on_day(1), "A=500 A=480").starts_with("OK incomplete ")
  expect column(site.report("HISTORY A"), "settlement") == []
  expect site.send("HISTORY B") == "ERR missing B"
}

test "a replaced marker carries forward the old one's settlement, whenever the server is told" {
  var site = Bench(uneven_references)
  told_after = each(1..=5)
  replaced_at = each(on_day(2) + 1us, on_day(3))
  for i, height in ["500", "496", "620", "619", "617.5", "617.5"] {
    _ = site.round(on_day(i + 1), "A={height}")
    if i == told_after { site.replace("A", replaced_at) }
  }

  expect column(site.report("HISTORY A"), "settlement")
    == ["0.00", "4.00", "4.00", "5.00", "6.50", "6.50"]
  expect site.report("HISTORY A").map(line => line.ends_with(" replaced")).find(true) == 2
}

test "a replacement waits for a usable reading, even through a bump" {
  var site = Bench(uneven_references)
  _ = site.round(on_day(1), "A=500")
  _ = site.round(on_day(2), "A=497")
  site.set_up(["REPLACE A {on_day(2) + 1m}", "REPLACE A {on_day(2) + 2m}"])
  _ = site.raw_round(on_day(3), "R1=1000 A=700 R2=2000")
  _ = site.round(on_day(4), "")
  _ = site.raw_round(on_day(5), "R1=1010 R2=2010 A=710 R3=3010")
  _ = site.round(on_day(6), "A=699")
  expect column(site.report("HISTORY A"), "settlement") == ["0.00", "3.00", "3.00", "4.00"]
}

test "replacements can be reported out of order, and more than once" {
  var site = Bench(uneven_references)
  for i, height in ["500", "499", "600", "598", "300", "297"] {
    _ = site.round(on_day(i + 1), "A={height}")
  }

  for day in [5, 3, 5, 1] { site.replace("A", on_day(day)) }
  expect column(site.report("HISTORY A"), "settlement")
    == ["0.00", "1.00", "1.00", "3.00", "3.00", "6.00"]
}

test "a replacement has to be of a marker, and within reach" {
  var site = Bench(uneven_references)
  expect site.send("REPLACE R1 {on_day(1)}") == "ERR missing R1"
  expect site.send("REPLACE A {on_day(2)}") == "ERR future {on_day(2)}"

  for n in 1..=1_000 { site.set_up(["REPLACE A {on_day(1 - n)}"]) }
  expect site.send("REPLACE A {on_day(1)}") == "ERR full replacements"
}

// A sinks a millimeter a day, from day 1 through day 10,001.
fn add_long_history(edit site: Bench) {
  round = state.Round { verdict: :safe, shift: 0, moved: [], exceeded: 0, unread: 0, ignored: 0 }
  for n in 0..=10_000 {
    at = on_day(n + 1)
    site.state.rounds.put(at, round)
    site.state.samples.put(("A", at), Sample { at, elevation: Mm(-n), settlement: Mm(n) })
  }

  site.now = on_day(10_001)
}

test "a replacement or its withdrawal can reach back 10,000 readings" {
  var site = Bench(uneven_references)
  site.set_up(["REPLACE A {on_day(1)}"])
  add_long_history(edit site)
  expect site.send("REPLACE A {on_day(1)}") == "ERR old {on_day(1)}"
  site.set_up(["REPLACE A {on_day(2)}"])
  expect column(site.report("HISTORY A"), "settlement").last() == "9999.00"

  expect site.send("UNREPLACE A {on_day(1)}") == "ERR old {on_day(1)}"
  site.set_up(["UNREPLACE A {on_day(2)}"])
  expect column(site.report("HISTORY A"), "settlement").last() == "10000.00"
}

test "a discard reaches back just as far, and can be sent again from beyond that" {
  var site = Bench(uneven_references)
  add_long_history(edit site)
  expect site.send("DISCARD A {on_day(1)}") == "ERR old {on_day(1)}"
  expect site.send("DISCARD A {on_day(0)}") == "ERR missing {on_day(0)}"
  site.set_up(["DISCARD A {on_day(2)}"])
  expect column(site.report("HISTORY A"), "settlement").last() == "10000.00"

  site.set_up(["DISCARD A {on_day(1)}"])
  expect column(site.report("HISTORY A"), "settlement").last() == "9998.00"

  for n in 10_001..=10_002 { _ = site.round(on_day(n + 1), "A={-n}") }
  expect site.send("DISCARD A {on_day(3)}") == "ERR old {on_day(3)}"
  site.set_up(["DISCARD A {on_day(2)}"])
}

// ## Withdrawing a replacement

test "a mistaken replacement can be withdrawn, and the settlement that it hid comes back" {
  var site = Bench(Plan { limits: "settlement=10 rate=2 tilt=2", markers: "A@0 B@4" })
  for i, height in ["0", "-2.1", "-20", "-20"] { _ = site.round(on_day(1 + i), "A={height} B=0") }
  site.set_up(["REPLACE A 2026-01-03T00:00:00Z"])
  expect site.report("SHOW b")[0].starts_with("marker A settlement=2.10 ")

  site.set_up(["UNREPLACE A 2026-01-03T00:00:00Z"])
  shown = site.report("SHOW b")
  expect shown[0].starts_with("marker A settlement=20.00 rate=0.00 acceleration=-17.90 ")
  expect shown[2].starts_with("wall north differential=-20.00 tilt=-5.00 ")
  expect site.report("STATUS")[0].starts_with("site exceeded ")
  expect not site.send("REPORT b").contains("replaced")

  expect site.send("UNREPLACE A 2026-01-03T00:00:00Z") == "ERR missing 2026-01-03T00:00:00.000Z"
  expect site.send("UNREPLACE Z 2026-01-03T00:00:00Z") == "ERR missing Z"
}

test "only the replacement at exactly that time is withdrawn, even from a retired marker" {
  var site = Bench(uneven_references)
  for i, height in ["500", "499", "600", "598"] { _ = site.round(on_day(i + 1), "A={height}") }
  site.set_up([
    "REPLACE A {on_day(3) - 1us}",
    "REPLACE A {on_day(3)}",
    "REPLACE A {on_day(4)}",
    "RETIRE A",
  ])
  for at in [on_day(3) + 1us, on_day(1000)] {
    expect site.send("UNREPLACE A {at}") == "ERR missing {at}"
  }

  expect site.send("UNREPLACE R1 {on_day(3)}") == "ERR missing R1"
  expect site.send("UNREPLACE A") == "ERR usage UNREPLACE marker time"

  site.set_up(["UNREPLACE A {on_day(3)}", "UNREPLACE A {on_day(4)}"])
  expect column(site.report("HISTORY A"), "settlement") == ["0.00", "1.00", "1.00", "3.00"]
  expect site.report("SHOW b") == []
}

// Before a round, the engineer may report a real replacement of A, and a mistaken one of A or B.
type HoursAgo = Int where 0 <= it <= 60
data Turn { heights: [i8; 2], hides_b: Bool, replaced: HoursAgo?, mistake: (Bool, HoursAgo)? }

// Every figure, but not the alarms that the rounds recorded, which stay as first reported.
fn all_figures(edit site: Bench) -> List<Text> {
  queries = ["STATUS", "SHOW b", "SHOW b {on_day(2)}", "HISTORY A", "HISTORY B", "REPORT b"]
  queries.flat_map(query => site.report(query)).filter(line => not line.starts_with("  exceeded "))
}

test "a withdrawn replacement leaves no trace in any figure" (turns: List<Turn>) {
  var site = Bench(Plan { limits: "settlement=50 rate=20 tilt=9", markers: "A@0 B@4" })
  var never_told = copy site, mistakes = List<Text>()
  for n, turn in turns {
    at = on_day(1) + 12h * n
    (site.now, never_told.now) = (at, at)
    if turn.replaced is some(hours) {
      site.set_up(["REPLACE A {at - 1h * hours}"])
      never_told.set_up(["REPLACE A {at - 1h * hours}"])
    }

    if turn.mistake is some((is_a, hours)) {
      mistake = "{if is_a { "A" } else { "B" }} {at - 1h * hours - 1m}"
      site.set_up(["REPLACE {mistake}"])
      mistakes.push_unique(mistake)
    }

    readings = "A={turn.heights[0]} {if turn.hides_b { "X" } else { "B" }}={turn.heights[1]}"
    _ = site.round(at, readings)
    _ = never_told.round(at, readings)
  }

  for mistake in mistakes { site.set_up(["UNREPLACE {mistake}"]) }
  expect all_figures(edit site) == all_figures(edit never_told)
}
