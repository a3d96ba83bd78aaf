import ./bench { Bench }

// Returns the rate and acceleration after these readings, which are each an hour and a height.
fn movement_after(readings: [(Int, Str)]) -> (Text, Text) {
  var site = Bench(references: 3)
  site.set_up(["BUILDING chawl {bench.limits}", "MARKER A chawl"])
  for (at, height) in readings { _ = site.steady(at, "A={height}") }

  line = site.report("HISTORY A").last() else panic("there are no samples")
  (bench.field(line, "rate"), bench.field(line, "acceleration"))
}

test "a figure that needs more history is a dash" {
  expect movement_after([(0, "0")]) == ("-", "-")
  expect movement_after([(0, "0"), (24, "-1"), (47, "-2")]).1 == "-"
}

test "sinking that's steady, speeding up and slowing down" {
  expect movement_after([(0, "0"), (24, "-1"), (48, "-2")]) == ("1.00", "0.00")
  expect movement_after([(0, "0"), (24, "-1"), (48, "-4")]) == ("3.00", "2.00")
  expect movement_after([(0, "0"), (24, "-3"), (48, "-4")]) == ("1.00", "-2.00")
  expect movement_after([(0, "0"), (24, "1"), (48, "4")]) == ("-3.00", "-2.00")
}

test "uneven gaps don't change the acceleration" {
  // The settlement is the square of the number of days.
  expect movement_after([(0, "0"), (24, "-1"), (120, "-25")]) == ("6.00", "2.00")
}

test "noise between two rounds isn't scaled up to a day" {
  expect movement_after([(0, "0"), (1, "-0.3")]).0 == "0.30"
}

test "a sudden drop after a long gap isn't spread over the gap" {
  expect movement_after([(0, "0"), (240, "0"), (243, "-5")]).0 == "5.00"
}

test "a rate is never rounded toward zero" {
  expect movement_after([(0, "0"), (72, "-6.01")]).0 == "2.01"
  expect movement_after([(0, "0"), (72, "6.01")]).0 == "-2.01"
}
