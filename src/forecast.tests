import ./bench { Bench, on_day, Plan }
import ./handovers
import ./model { Marker, Model, Round }

// A sinks 1 mm a day for a week and then 2 mm a day, so by day 11 it's nearly on alert.
fn site_speeding_up() -> Bench {
  var site = Bench()
  site.set_up(["ALERT b - settlement=- rate=- tilt=- days=7"])
  for i, height in [0, -1, -2, -3, -4, -5, -6, -7, -9, -11, -13] {
    expect site.round(on_day(i + 1), "A={height} B=0").starts_with("OK safe ")
  }

  site
}

// Each marker's figures, without its name and time.
fn Bench.forecasts(edit self) -> List<Text> {
  @report("FORECAST b").map(line => line.words().list()[2..5].join(" "))
}

test "the trend is over the last seven days, and too few days left is an alert" {
  var site = site_speeding_up()
  expect site.report("FORECAST b") == [
    "marker A settlement=13.00 trend=1.43 due=8 at={on_day(11)}",
    "marker B settlement=0.00 trend=0.00 due=- at={on_day(11)}",
  ]

  expect site.round(on_day(12), "A=-15 B=0").starts_with("OK alert ")
  expect site.forecasts()[0] == "settlement=15.00 trend=1.58 due=6"
  expect site.report("STATUS")[1..] == ["alert b A due=6 level=7 at={on_day(12)}"]

  site.set_up(["ALERT b - settlement=- rate=- tilt=- days=6"])
  expect site.report("STATUS") == ["site safe round={on_day(12)} stage=-"]
}

test "the step across a replacement is left out, however late that's reported" {
  var site = site_speeding_up()
  _ = site.round(on_day(12), "A=-15 B=0")
  is_late = each(false, true)
  if not is_late { site.replace("A", on_day(22)) }
  expect site.round(on_day(22), "A=40 B=0")
    .starts_with(if is_late { "OK exceeded " } else { "OK alert " })
  if is_late { site.replace("A", on_day(22)) }
  expect site.report("STATUS")[1..] == ["alert b A due=6 level=7 at={on_day(22)}"]
  expect site.report("FORECAST b")[0]
    == "marker A settlement=15.00 trend=1.58 due=6 at={on_day(22)}"

  _ = site.round(on_day(23), "A=37 B=0")
  expect site.forecasts()[0] == "settlement=18.00 trend=1.86 due=3"
  expect site.report("REPORT b").last_items(2) == [
    "  alert b A due=6 level=7 at={on_day(12)} last={on_day(23)} worst=3@{on_day(23)}",
    "  replaced A at={on_day(22)}",
  ]

  site.set_up(["UNREPLACE A {on_day(22)}"])
  expect site.forecasts()[0] == "settlement=-37.00 trend=-4.29 due=-"
}

test "a forecast needs a day of steps, and a limit that's still ahead, up or down" {
  var site = Bench()
  expect site.report("FORECAST b")[0] == "marker A settlement=- trend=- due=- at=-"

  _ = site.round(on_day(1), "A=0 B=0")
  _ = site.round(on_day(1) + 12h, "A=1 B=-0.01")
  expect site.forecasts() == ["settlement=-1.00 trend=- due=-", "settlement=0.01 trend=- due=-"]

  _ = site.round(on_day(2), "A=2 B=-0.05")
  expect site.forecasts()
    == ["settlement=-2.00 trend=-2.00 due=11", "settlement=0.05 trend=0.05 due=-"]

  _ = site.round(on_day(3), "A=-25 B=-25.01")
  expect site.forecasts()
    == ["settlement=25.00 trend=12.50 due=0", "settlement=25.01 trend=12.51 due=-"]
}

test "a day and a week are exact to the microsecond" {
  var site = Bench()
  _ = site.round(on_day(1), "A=0 B=0")
  _ = site.round(on_day(2) - 1us, "A=-7")
  expect site.forecasts()[0] == "settlement=7.00 trend=- due=-"

  _ = site.round(on_day(2), "B=-7")
  _ = site.round(on_day(9) - 1us, "A=-7 B=-7")
  expect site.forecasts()
    == ["settlement=7.00 trend=0.00 due=-", "settlement=7.00 trend=0.01 due=-"]
}

test "due is rounded down before it's compared with a year" {
  (limit, due) = each(("36.69", "365"), ("36.7", "-"))
  var site = Bench(Plan { limits: "settlement={limit} rate=4 tilt=2", markers: "A" })
  _ = site.round(on_day(1), "A=0")
  _ = site.round(on_day(2), "A=-0.1")
  expect site.forecasts() == ["settlement=0.10 trend=0.10 due={due}"]
}

test "a marker that has turned back is due at the opposite limit" {
  var site = Bench()
  for (n, height) in [(1, 0), (8, 20), (15, 13)] {
    _ = site.round(on_day(n), "A={height} B={-height}")
  }

  expect site.forecasts()
    == ["settlement=-13.00 trend=1.00 due=38", "settlement=13.00 trend=-1.00 due=38"]
}

test "a forecast is of a known building's markers that are in use" {
  var site = Bench(Plan { markers: "A B" })
  _ = site.round(on_day(1), "A=0 B=0")
  site.set_up(["RETIRE A"])
  expect site.report("FORECAST b") == ["marker B settlement=0.00 trend=- due=- at={on_day(1)}"]
  expect site.send("FORECAST z") == "ERR missing z"
  expect site.send("FORECAST") == "ERR usage FORECAST building"
}

// ## Gaps in the readings

test "after a gap of a hundred days, a marker that sinks fast is on alert within three" {
  var site = Bench()
  site.set_up(["ALERT b - settlement=- rate=- tilt=- days=14"])
  for n in [1, 101] { _ = site.round(on_day(n), "A=0 B=0") }
  expect site.round(on_day(102), "A=-3 B=-3").starts_with("OK safe ")
  expect site.round(on_day(103), "A=-6 B=-6").starts_with("OK safe ")
  expect site.round(on_day(104), "A=-9 B=-9")
    == "OK alert shift=0.00 moved=- exceeded=0 unread=0 ignored=0 alerts=2"
  expect site.forecasts() == ["settlement=9.00 trend=1.29 due=12"; 2]

  for i, height in [-12, -15, -18] { _ = site.round(on_day(105 + i), "A={height} B={height}") }
  expect site.forecasts() == ["settlement=18.00 trend=2.58 due=2"; 2]
}

test "the oldest step counts in part, with the same share of its settlement" {
  var site = Bench()
  for (n, height) in [(1, 0), (11, -10), (12, -13), (13, -16)] {
    _ = site.round(on_day(n), "A={height} B=0")
  }

  expect site.report("FORECAST b")[0]
    == "marker A settlement=16.00 trend=1.58 due=5 at={on_day(13)}"

  site.replace("A", on_day(30))
  _ = site.round(on_day(30), "A=40 B=0")
  expect site.forecasts()[0] == "settlement=16.00 trend=1.58 due=5"
}

// A third of the oldest step counts, which is a third of a hundredth, up for A and down for B.
test "the oldest step's share isn't rounded by itself" {
  var site = Bench()
  _ = site.round(on_day(1), "A=0 B=0")
  _ = site.round(on_day(4), "A=0.01 B=-0.01")
  _ = site.round(on_day(10), "A=-0.07 B=-0.08")
  expect site.forecasts()
    == ["settlement=0.07 trend=0.02 due=-", "settlement=0.08 trend=0.02 due=-"]
}

test "the largest movements can follow a gap of two thousand years" {
  var site = Bench()
  _ = site.round(on_day(1) - 24h * 730_000, "A=10000000 B=-10000000")
  _ = site.round(on_day(1), "A=-10000000 B=10000000")
  _ = site.round(on_day(2), "A=10000000 B=-10000000")
  expect site.forecasts()
    == ["settlement=0.00 trend=-2857119.38 due=0", "settlement=0.00 trend=2857119.38 due=0"]
}

// The marker sinks steadily for that many days, by that many hundredths a day.
type Length = Int where 1 <= it <= 20
data Stretch { days: Length, daily: i8 }
type Stretches = List<Stretch> where it.size <= 6

test "a marker that sank steadily through each gap has the forecast of one that's read daily" (
  stretches: Stretches,
) {
  set_time_limit(120s)
  var site = Bench(), today = 1, height: Mm = 0
  _ = site.round(on_day(today), "A=0 B=0")
  for Stretch { days, daily } in stretches {
    for n in 1..=days {
      today += 1
      height -= Mm.units(daily)
      _ = site.round(on_day(today), if n == days { "A={height} B={height}" } else { "B={height}" })
    }

    forecasts = site.forecasts()
    expect forecasts[0] == forecasts[1]
  }
}

// ## One marker, for longer than src/histories.tests draws

table Pause | minutes: Int {
  one_day   | 1_440
  half_day  | 720
  minute    | 1
  two_days  | 2_880
  six_days  | 8_640
}

// It's replaced that many times before it's read.
data Visit { pause: Pause, sinks: i8, replaced: Twice?, then: Upkeep }
type Upkeep = nothing | catch_up | forget_step_times | forget_handovers
type Twice = Int where 1 <= it <= 2
type Visits = List<Visit> where it.size <= 40

test "a forecast is the slow model's, and a new marker's first reading doesn't change it" (
  visits: Visits,
) {
  set_time_limit(120s)
  var site = Bench(Plan { limits: "settlement=4 rate=4 tilt=2", markers: "A" }), height: Mm = 0
  var slow = Model { markers: [Marker { name: "A", building: "b" }] }
  for i, visit in visits {
    at = site.now + 1m * visit.pause.minutes
    before = site.forecasts()
    for n in 0..(visit.replaced else 0) {
      site.replace("A", at - 1s * n)
      slow.markers[0].replacements.push(at - 1s * n)
    }

    height -= Mm.units(visit.sinks)
    _ = site.round(at, "A={height}")
    slow.rounds.push(Round { at, is_usable: true, elevations: Map.of_pairs([("A", height)]) })
    match visit.then {
      :nothing => {}
      :catch_up => {
        _ = handovers.catch_up(edit site.state, 0s)
        expect site.state.handovers.all().values().all(row => row.step_time is not none)
      }
      :forget_step_times => site.forget_step_times()
      :forget_handovers => site.state.handovers.clear()
    }

    expect site.report("FORECAST b") == [slow.forecast_line("A", 4)]
    if i > 0 and visit.replaced is not none { expect site.forecasts() == before }
  }
}
