import ./bench { Bench, on_day }

const counts = "shift=0.00 moved=- exceeded=0 unread=0 ignored=0"

// A sinks for four days, and on the last its settlement, its rate and the wall's tilt are on alert.
fn site_on_alert() -> Bench {
  var site = Bench()
  site.set_up(["ALERT b - settlement=5 rate=3 tilt=0.5 days=-"])
  for i, height in [0, -3, -5] {
    expect site.round(on_day(i + 1), "A={height} B=0") == "OK safe {counts}"
  }

  expect site.round(on_day(4), "A=-8.5 B=0") == "OK alert {counts} alerts=3"
  site
}

fn alerts_of_day_four() -> List<Text> {
  [
    "alert b A settlement=8.50 level=5.00 at={on_day(4)}",
    "alert b A rate=3.50 level=3.00 at={on_day(4)}",
    "alert b north tilt=-0.85 level=0.50 at={on_day(4)}",
  ]
}

fn report_of_day_four() -> List<Text> {
  at = on_day(4)
  [
    "  alert b A rate=3.50 level=3.00 at={at} last={at} worst=3.50@{at}",
    "  alert b A settlement=8.50 level=5.00 at={at} last={at} worst=8.50@{at}",
    "  alert b north tilt=-0.85 level=0.50 at={at} last={at} worst=-0.85@{at}",
  ]
}

test "a figure is on alert from when it passes its threshold until it passes its limit" {
  var site = site_on_alert()
  expect site.report("STATUS") == ["site alert round={on_day(4)} stage=-"] + alerts_of_day_four()

  expect site.round(on_day(5), "A=-13 B=0")
    == "OK exceeded shift=0.00 moved=- exceeded=1 unread=0 ignored=0 alerts=2"
  expect site.report("STATUS")[1..] == [
    "exceeded b A rate=4.50 limit=4.00 at={on_day(5)}",
    "alert b A settlement=13.00 level=5.00 at={on_day(5)}",
    "alert b north tilt=-1.30 level=0.50 at={on_day(5)}",
  ]
}

test "a figure at its limit is on alert, up or down, unless its threshold is as high" {
  (threshold, height, verdict) = each(
    ("0", "0", "safe"),
    ("0", "0.01", "alert"),
    ("5", "25", "alert"),
    ("5", "-25", "alert"),
    ("5", "25.01", "exceeded"),
    ("25", "-25", "safe"),
    ("30", "-31", "exceeded"),
  )

  var site = Bench()
  site.set_up(["ALERT b - settlement={threshold} rate=- tilt=- days=-"])
  _ = site.round(on_day(1), "A=0 B=0")
  reply = site.round(on_day(20), "A={height} B={height}")
  expect reply.starts_with("OK {verdict} ")
  expect reply.ends_with(if verdict == "alert" { " alerts=2" } else { " ignored=0" })
}

test "an alert stands while its marker is unread, and after an unusable round" {
  var site = site_on_alert()
  expect site.round(on_day(5), "B=0")
    == "OK incomplete shift=0.00 moved=- exceeded=0 unread=1 ignored=0 alerts=3"
  expect site.round(on_day(6), "A=-8.5 B=0", offsets: [0, 0])
    == "OK unusable shift=- moved=- exceeded=0 unread=2 ignored=0 alerts=3"
  expect site.report("STATUS")
    == ["site unusable round={on_day(6)} stage=-"]
      + alerts_of_day_four()
      + ["unread b A last={on_day(4)}", "unread b B last={on_day(5)}"]
  expect site.report("REPORT b")[2..] == report_of_day_four()
}

test "a quiet instrument makes the site stale, and its alerts are still listed" {
  var site = site_on_alert()
  site.now += 3h
  expect site.report("STATUS")
    == ["site stale round={on_day(4)} stage=-", "stale last={on_day(4)}"] + alerts_of_day_four()
}

test "four dashes end an earlier stage's thresholds, from the first round of their own stage" {
  var site = site_on_alert()
  site.set_up(["STAGE raft {on_day(5)} 9", "ALERT b raft settlement=- rate=- tilt=- days=-"])
  site.now = on_day(5)
  expect site.report("STATUS")[1..] == ["stale last={on_day(4)}"] + alerts_of_day_four()
  expect site.round(on_day(5), "A=-8.5 B=0") == "OK safe {counts}"
}

test "the status follows the thresholds, and a round's record doesn't" {
  var site = site_on_alert()
  site.set_up(["UNALERT b -", "UNALERT b -"])
  expect site.report("STATUS") == ["site safe round={on_day(4)} stage=-"]
  expect site.round(on_day(4), "A=-8.5 B=0") == "OK alert {counts} alerts=3"
  expect site.report("ROUNDS")[3..] == ["round {on_day(4)} alert {counts} alerts=3 stage=-"]
  expect site.report("REPORT b")[2..] == report_of_day_four()
}

test "the report gives each stage's alerts after its alarms, with their worst values" {
  var site = Bench()
  site.set_up(["ALERT b - settlement=- rate=1 tilt=- days=-"])
  for i, height in [0, -2, 1, -2, -7, -9] { _ = site.round(on_day(i + 1), "A={height} B=0") }
  site.set_up(["STAGE deep {on_day(6)} 9"])

  lines = site.report("REPORT b")
  (second, third, fourth) = (on_day(2), on_day(3), on_day(4))
  (fifth, sixth) = (on_day(5), on_day(6))
  expect lines[2..4] == [
    "  exceeded b A rate=5.00 limit=4.00 at={fifth} last={fifth} worst=5.00@{fifth}",
    "  alert b A rate=2.00 level=1.00 at={second} last={fourth} worst=-3.00@{third}",
  ]
  expect lines[6..]
    == ["  alert b A rate=2.00 level=1.00 at={sixth} last={sixth} worst=2.00@{sixth}"]
}

test "a marker's due comes after its other alerts, and its worst is the earliest of the fewest" {
  var site = Bench()
  site.set_up(["ALERT b - settlement=1 rate=- tilt=0.1 days=30"])
  for i, height in [0, -2, -5, -7, -7] { _ = site.round(on_day(i + 1), "A={height} B=0") }
  _ = site.round(on_day(6), "B=-2")

  (fifth, sixth) = (on_day(5), on_day(6))
  expect site.report("STATUS")[1..] == [
    "alert b A settlement=7.00 level=1.00 at={fifth}",
    "alert b A due=10 level=30 at={fifth}",
    "alert b B settlement=2.00 level=1.00 at={sixth}",
    "alert b north tilt=-0.70 level=0.10 at={fifth}",
    "unread b A last={fifth}",
  ]

  // It's due in 11, 8, 7 and 10 days, and then in 7 again.
  _ = site.round(on_day(7), "A=-11 B=-2")
  expect site.report("REPORT b")[2]
    == "  alert b A due=11 level=30 at={on_day(2)} last={on_day(7)} worst=7@{on_day(4)}"
}
