import ./bench { Bench, column, on_day, Plan }

// Returns the rate and acceleration after these readings, which are each an hour and a height.
fn movement_after(readings: [(Int, Str)]) -> (Text, Text) {
  var site = Bench(Plan { markers: "A" })
  for (hours, height) in readings { _ = site.round(on_day(1) + 1h * hours, "A={height}") }

  line = site.report("HISTORY A").last() else panic("there are no samples")
  (bench.field(line, "rate"), bench.field(line, "acceleration"))
}

test "a figure that needs more history is a dash" {
  expect movement_after([(0, "0")]) == ("-", "-")
  expect movement_after([(0, "0"), (24, "-1"), (47, "-2")]).1 == "-"
}

test "sinking that's steady, speeding up and slowing down" {
  expect movement_after([(0, "0"), (24, "-1"), (48, "-2")]) == ("1.00", "0.00")
  expect movement_after([(0, "0"), (24, "-1"), (48, "-4")]) == ("3.00", "2.00")
  expect movement_after([(0, "0"), (24, "-3"), (48, "-4")]) == ("1.00", "-2.00")
  expect movement_after([(0, "0"), (24, "1"), (48, "4")]) == ("-3.00", "-2.00")
}

test "uneven gaps don't change the acceleration" {
  // The settlement is the square of the number of days.
  expect movement_after([(0, "0"), (24, "-1"), (120, "-25")]) == ("6.00", "2.00")
}

test "noise between two rounds isn't scaled up to a day" {
  expect movement_after([(0, "0"), (1, "-0.3")]).0 == "0.30"
}

test "a sudden drop after a long gap isn't spread over the gap" {
  expect movement_after([(0, "0"), (240, "0"), (243, "-5")]).0 == "5.00"
}

test "a drop after unusable rounds is spread over the time since the last usable one" {
  var site = Bench()
  _ = site.round(on_day(1), "A=0 B=0")
  for n in 2..=6 {
    expect site.round(on_day(n), "A=0 B=0", offsets: [0, 0]).starts_with("OK unusable ")
  }

  expect site.round(on_day(7), "A=-20 B=-20").starts_with("OK safe ")
  expect site.report("SHOW b")[0]
    == "marker A settlement=20.00 rate=3.34 acceleration=- at={on_day(7)}"
}

test "a rate is never rounded toward zero" {
  expect movement_after([(0, "0"), (72, "-6.01")]).0 == "2.01"
  expect movement_after([(0, "0"), (72, "6.01")]).0 == "-2.01"
}

// ## Replaced markers

test "a replacement keeps the old marker's rate for a day, and isn't shown as slowing" {
  var site = Bench(Plan { limits: "settlement=25 rate=2 tilt=2", markers: "A" })
  for i, height in [0, -4, -8] { _ = site.round(on_day(1 + i), "A={height}") }
  site.replace("A", on_day(4))

  for (at, height, verdict) in [
    (on_day(4), "50", "exceeded"),
    (on_day(4) + 12h, "49.5", "exceeded"),
    (on_day(5), "49", "safe"),
    (on_day(6), "48", "safe"),
  ] {
    expect site.round(at, "A={height}").starts_with("OK {verdict} ")
  }

  expect column(site.report("HISTORY A"), "settlement")[3..] == ["8.00", "8.50", "9.00", "10.00"]
  expect column(site.report("HISTORY A"), "rate")[3..] == ["4.00", "4.00", "1.00", "1.00"]
  expect column(site.report("HISTORY A"), "acceleration")[3..] == ["-", "-", "-", "0.00"]
}

// Some hours pass, the marker sinks, and it's read. It may have been replaced meanwhile.
type Hours = Int where 1 <= it <= 50
data Turn { hours: Hours, sinks: i8, is_replaced: Bool, is_told_late: Bool }

test "a replacement's first reading never clears a rate alarm, whatever the limit" (
  turns: List<Turn>,
) {
  var site = Bench(Plan { markers: "A" }), height = 0
  for turn in turns {
    before = site.report("HISTORY A").last().map(line => bench.field(line, "rate"))
    site.now += 1h * turn.hours
    height -= turn.sinks
    if turn.is_replaced and not turn.is_told_late { site.set_up(["REPLACE A {site.now}"]) }
    _ = site.round(site.now, "A={height}")
    if not turn.is_replaced { continue }
    site.set_up(["REPLACE A {site.now}"])

    // This is the highest limit that the old marker was over.
    limit = Limit.of((Mm.read(before else "-") else continue).abs() - 0.01) else continue
    site.set_up(["BUILDING b settlement=10000 rate={limit} tilt=2"])
    expect site.report("STATUS").any(line => line.starts_with("exceeded b A rate="))
  }
}

// Returns A's rates. Each reading is an hour, a height, and whether the marker was just replaced.
fn rates(readings: [(Int, Int, Bool)]) -> Text {
  var site = Bench(Plan { markers: "A" })
  for (hours, height, is_new) in readings {
    _ = site.round(on_day(1) + 1h * hours, "A={height}")
    if is_new { site.set_up(["REPLACE A {site.now}"]) }
  }

  column(site.report("HISTORY A"), "rate").join(" ")
}

test "the new marker's own rate counts if it's as fast, or if the old one had none" {
  sank: List<(Int, Int, Bool)> = [(0, 0, false), (24, -4, false), (48, 50, true)]
  expect rates(sank + [(49, 53, false), (50, 54, false), (51, 45, false)])
    == "- 4.00 4.00 4.00 -4.00 5.00"
  expect rates([(0, 0, false), (24, 50, true), (25, 49, false)]) == "- 0.00 1.00"
}

test "the old rate lasts a day from the new marker's first sample, and through more replacements" {
  rose: List<(Int, Int, Bool)> = [(0, 0, false), (24, 4, false), (240, 50, true)]
  expect rates(rose + [(263, 50, false), (264, 50, false)]) == "- -4.00 -4.00 -4.00 0.00"
  expect rates(rose + [(300, 9, true), (323, 9, false), (400, 7, true), (424, 7, false)])
    == "- -4.00 -4.00 -4.00 -4.00 -4.00 0.00"
}
