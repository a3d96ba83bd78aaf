// Setting aside a wild shot.
import ./bench { Bench, on_day, Plan }

// A reads these heights on each day from the first, and B reads 0.
fn site_where_a_reads(heights: [Int]) -> Bench {
  var site = Bench()
  for i, height in heights { _ = site.round(on_day(i + 1), "A={height} B=0") }
  site
}

fn Bench.discard(edit self, marker: Str, day: Int) { @set_up(["DISCARD {marker} {on_day(day)}"]) }

fn Bench.has_samples_on(edit self, marker: Str, days: [Int]) -> Bool {
  times = @report("HISTORY {marker}").map(line => Text(line.words().list()[1]))
  times == days.map(day => "{on_day(day)}")
}

test "discarding a wild shot clears its alarm at once" {
  var site = site_where_a_reads([0, -1, -16, -3])
  expect site.report("STATUS").has("exceeded b A rate=-13.00 limit=4.00 at={on_day(4)}")

  for _ in 0..2 {
    site.discard("A", 3)
    expect site.report("STATUS") == ["site safe round={on_day(4)} stage=-"]
    expect site.report("SHOW b")[0]
      == "marker A settlement=3.00 rate=1.00 acceleration=0.00 at={on_day(4)}"
    expect site.has_samples_on("A", [1, 2, 4])
  }
}

test "with its first reading discarded, a marker and its wall start from the second" {
  var site = site_where_a_reads([30, 0, -1])
  expect site.report("STATUS")[1..] == [
    "exceeded b A settlement=31.00 limit=25.00 at={on_day(3)}",
    "exceeded b north tilt=-3.10 limit=2.00 at={on_day(3)}",
  ]

  site.discard("A", 1)
  expect site.report("STATUS") == ["site safe round={on_day(3)} stage=-"]
  shown = site.report("SHOW b")
  expect shown[0] == "marker A settlement=1.00 rate=1.00 acceleration=- at={on_day(3)}"
  expect shown[2] == "wall north differential=-1.00 tilt=-0.10 ratio=1:10000 at={on_day(3)}"
}

test "a discarded shot raises no alert a week later" {
  is_discarded = each(false, true)
  var site = Bench()
  site.set_up(["ALERT b - settlement=- rate=- tilt=- days=14"])
  for day in 1..=4 {
    _ = site.round(on_day(day), "A={if day == 2 { 20 } else { 0 }} B=0")
  }

  if is_discarded { site.discard("A", 2) }

  for day in 5..=8 {
    reply = site.round(on_day(day), "A=0 B=0")
    if is_discarded { expect reply.starts_with("OK safe ") }
  }

  (verdict, outlook) = if is_discarded {
    ("safe", "trend=0.00 due=-")
  } else {
    ("alert", "trend=2.86 due=8")
  }

  expect site.round(on_day(9), "A=0 B=0").starts_with("OK {verdict} ")
  expect site.report("FORECAST b")[0] == "marker A settlement=0.00 {outlook} at={on_day(9)}"
}

test "with a new marker's first reading discarded, its second carries the settlement forward" {
  var site = site_where_a_reads([0, -2])
  site.replace("A", on_day(3))
  for i, height in [55, 40, 39] { _ = site.round(on_day(3 + i), "A={height} B=0") }
  expect site.report("SHOW b")[0].starts_with("marker A settlement=18.00 ")

  site.discard("A", 3)
  expect site.report("HISTORY A")[2..] == [
    "sample {on_day(4)} level=40.00 settlement=2.00 rate=2.00 acceleration=- stage=- replaced",
    "sample {on_day(5)} level=39.00 settlement=3.00 rate=1.00 acceleration=- stage=-",
  ]
  expect site.report("SHOW b")[2].starts_with("wall north differential=-3.00 tilt=-0.30 ")
}

test "a new marker doesn't keep the rate of the old one's discarded shot" {
  var site = site_where_a_reads([0, -1, -16, 40])
  site.replace("A", on_day(4))
  expect site.report("SHOW b")[0].starts_with("marker A settlement=16.00 rate=15.00 ")

  site.discard("A", 3)
  expect site.report("SHOW b")[0].starts_with("marker A settlement=1.00 rate=1.00 ")
}

test "only a marker's sample can be discarded, and a refusal changes nothing" {
  var site = site_where_a_reads([0])
  _ = site.round(on_day(2), "B=0")
  expect site.round(on_day(3), "A=0 B=0", offsets: [0, 0]).starts_with("OK unusable ")
  _ = site.round(on_day(4), "A=0 B=0")

  for name in ["Z", "R1"] {
    expect site.send("DISCARD {name} {on_day(1)}") == "ERR missing {name}"
  }

  for at in [on_day(2), on_day(3), on_day(5), on_day(1) + 1us, on_day(4) - 1us] {
    expect site.send("DISCARD A {at}") == "ERR missing {at}"
  }

  expect site.send("DISCARD A") == "ERR usage DISCARD marker time"
  expect site.has_samples_on("A", [1, 4])
}

test "a marker whose latest reading is discarded is unread, so the site isn't safe" {
  var site = site_where_a_reads([0, -16])
  site.discard("A", 2)
  expect site.report("STATUS")
    == ["site incomplete round={on_day(2)} stage=-", "unread b A last={on_day(1)}"]

  site.discard("A", 1)
  expect site.report("STATUS")[1..] == ["unread b A last=-"]
  expect site.report("SHOW b")[2] == "wall north differential=- tilt=- ratio=- at=-"
  expect site.round(on_day(3), "A=-30 B=0").starts_with("OK safe ")
}

test "the round stays as it was sent, and resending it doesn't bring the sample back" {
  var site = site_where_a_reads([0])
  reply = site.round(on_day(2), "A=-16 B=0")
  (rounds, readings) = (site.report("ROUNDS"), site.report("READINGS {on_day(2)}"))

  site.discard("A", 2)
  expect site.round(on_day(2), "A=-16 B=0") == reply
  expect site.report("ROUNDS") == rounds and site.report("READINGS {on_day(2)}") == readings
  expect site.has_samples_on("A", [1])
}

test "a retired marker's reading can be discarded, and it stays retired" {
  var site = site_where_a_reads([30, 0, -1])
  site.set_up(["RETIRE north", "RETIRE A"])
  site.discard("A", 1)
  expect site.has_samples_on("A", [2, 3])
  expect site.report("SHOW b").size == 1
}

// ## In the report

test "the report lists discards after the replacements, by marker and then time" {
  var site = Bench()
  for i, markers in ["A=0 B=0", "A=-3 B=2", "A=0 B=3", "A=0 B=0"] {
    _ = site.round(on_day(i + 1), markers)
  }

  site.replace("B", on_day(4))
  for (marker, day) in [("B", 3), ("B", 2), ("A", 2)] { site.discard(marker, day) }
  expect site.report("REPORT b") == [
    "stage - from=- depth=- rounds=4 unusable=0",
    "  settlement=0.00@A change=0.00@A rate=0.00@A acceleration=0.00@A tilt=0.00@north",
    "  replaced B at={on_day(4)}",
    "  discarded A at={on_day(2)}",
    "  discarded B at={on_day(2)}",
    "  discarded B at={on_day(3)}",
  ]
}

test "a discard is listed in its round's stage and building, beside the alarm that it raised" {
  var site = site_where_a_reads([0, -16])
  site.set_up(["BUILDING c {bench.limits}", "STAGE dig {on_day(2)} 3"])
  site.set_up(["RETIRE north", "RETIRE A"])
  site.discard("A", 2)
  site.discard("B", 1)
  expect site.report("REPORT b") == [
    "stage - from=- depth=- rounds=1 unusable=0",
    "  settlement=0.00@A change=0.00@A rate=- acceleration=- tilt=-",
    "  discarded B at={on_day(1)}",
    "stage dig from={on_day(2)} depth=3.00 rounds=1 unusable=0",
    "  settlement=0.00@B change=0.00@B rate=- acceleration=- tilt=-",
    "  exceeded b A rate=16.00 limit=4.00 at={on_day(2)} last={on_day(2)} worst=16.00@{on_day(2)}",
    "  discarded A at={on_day(2)}",
  ]
  expect not site.send("REPORT c").contains("discarded")
}

// ## What must never happen

// A's reading may be wild by this much, and is then discarded that many rounds later.
type Delay = Int where 0 <= it <= 5
data Turn { heights: [i8; 3], wild: (i16, Delay)?, hides_b: Bool, replaces_a: Bool }
type Turns = List<Turn> where it.size <= 20

// Every figure, but not what the rounds recorded or the list of discards.
fn Bench.figures(edit self) -> List<Text> {
  ["STATUS", "SHOW b", "SHOW b {on_day(4)}", "FORECAST b", "HISTORY A", "HISTORY B", "REPORT b"]
    .flat_map(query => @report(query))
    .filter(line => not ["  exceeded ", "  alert ", "  discarded "].any(it => line.starts_with(it)))
}

// Those of B, of C and of the bay between them.
fn Bench.other_figures(edit self) -> List<Text> {
  ["SHOW b", "FORECAST b", "HISTORY B", "HISTORY C"]
    .flat_map(query => @report(query))
    .filter(
      line => not ["marker A ", "wall north ", "wall north:A:"].any(it => line.starts_with(it))
    )
}

test "a discarded reading might never have been taken, and discarding it changes no others" (
  turns: Turns,
) {
  set_time_limit(120s)
  var site = Bench(Plan { limits: "settlement=100 rate=50 tilt=9", markers: "A@0 B@4 C@8" })
  site.set_up(["ALERT b - settlement=50 rate=20 tilt=4 days=14"])
  site.set_up(["STAGE dig {on_day(3)} 3"])
  var never_read = copy site, waiting = List<(Int, Moment)>()
  for n, turn in turns {
    at = on_day(1) + 12h * n
    if turn.replaces_a {
      site.replace("A", at)
      never_read.replace("A", at)
    }

    [a, b, c] = turn.heights
    others: Text = if turn.hides_b { "C={c}" } else { "B={b} C={c}" }
    _ = site.round(at, "A={Int(a) + (turn.wild?.0 else 0)} {others}")
    _ = never_read.round(at, if turn.wild is none { "A={a} {others}" } else { others })
    if turn.wild is some((_, delay)) { waiting.push((min(n + delay, turns.size - 1), at)) }

    before = site.other_figures()
    for (_, shot) in waiting.filter(it => it.0 == n) { site.set_up(["DISCARD A {shot}"]) }
    expect site.other_figures() == before

    waiting.retain(it => it.0 > n)
    if waiting.is_empty() { expect site.figures() == never_read.figures() }
  }
}
