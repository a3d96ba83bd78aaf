import ./bench { Bench, column, on_day, Plan }

const short_wall = Plan { limits: "settlement=10 rate=3 tilt=2", markers: "A@0 B@3" }

test "each limit may be reached but not passed, in either direction" {
  for (after, readings, exceeded) in [
    (240h, "A=-10 B=-10", "0"),
    (240h, "A=-10 B=-10.01", "1"),
    (240h, "A=10.01 B=10.01", "2"),
    (24h, "A=-3 B=3", "0"),
    (24h, "A=-3.01 B=0", "1"),
    (1h, "A=3.01 B=0", "1"),
    (240h, "A=0 B=-6.01", "1"),
    (240h, "A=-6.01 B=0", "1"),
  ] {
    var site = Bench(short_wall)
    _ = site.round(on_day(1), "A=0 B=0")
    reply = site.round(on_day(1) + after, readings)
    expect bench.field(reply, "exceeded") == exceeded
    expect reply.starts_with(if exceeded == "0" { "OK safe " } else { "OK exceeded " })
  }
}

test "the status names what's over its limit, and keeps it through bad rounds" {
  var site = Bench(short_wall)
  _ = site.round(on_day(1), "A=0 B=0")
  _ = site.round(on_day(11), "A=-8 B=-12")
  breach = "exceeded b B settlement=12.00 limit=10.00 at={on_day(11)}"
  expect site.report("STATUS") == ["site exceeded round={on_day(11)} stage=-", breach]

  _ = site.round(on_day(12), "A=-8")
  expect site.report("STATUS")
    == ["site exceeded round={on_day(12)} stage=-", breach, "unread b B last={on_day(11)}"]

  _ = site.round(on_day(13), "A=0 B=0", offsets: [0, 0])
  expect site.report("STATUS")[..2] == ["site unusable round={on_day(13)} stage=-", breach]

  _ = site.round(on_day(14), "A=-8 B=-9.5")
  expect site.report("STATUS") == ["site safe round={on_day(14)} stage=-"]
}

test "an unusable round isn't safe, though the one before it was" {
  var site = Bench(short_wall)
  expect site.round(on_day(1), "A=0 B=0")
    == "OK safe shift=0.00 moved=- exceeded=0 unread=0 ignored=0"
  expect site.round(on_day(2), "A=0 B=0", offsets: [0, 0, -10])
    == "OK unusable shift=- moved=- exceeded=0 unread=2 ignored=0"
  expect site.report("STATUS")[0] == "site unusable round={on_day(2)} stage=-"
}

test "a site isn't safe while any of it is unmeasured" {
  var site = Bench(short_wall)
  _ = site.round(on_day(1), "A=0 B=0")
  expect site.round(on_day(2), "A=0").starts_with("OK incomplete ")
  expect site.raw_round(on_day(3), "R1=0 R2=0 R3=0 A=0 B=0").starts_with("OK incomplete ")
  expect site.round(on_day(4), "A=0 B=0").starts_with("OK safe ")

  site.set_up(["BUILDING temple {bench.limits}"])
  expect site.report("STATUS") == ["site incomplete round={on_day(4)} stage=-", "unmarked temple"]
  site.set_up(["MARKER T temple"])
  expect site.report("STATUS")
    == ["site incomplete round={on_day(4)} stage=-", "unread temple T last=-"]
}

test "a site with no rounds or no buildings isn't safe" {
  var site = Bench(Plan { has_building: false })
  expect site.report("STATUS") == ["site stale round=- stage=-"]
  expect site.round(on_day(1), "").starts_with("OK incomplete ")
}

test "a quiet instrument isn't safe, and nor is a clock that was set back" {
  var site = Bench(short_wall)
  _ = site.round(on_day(1), "A=0 B=0")
  for (age, word) in [(2h, "safe"), (2h + 1s, "stale"), (-1h, "stale")] {
    site.now = on_day(1) + age
    notice: List<Text> = if word == "stale" { ["stale last={on_day(1)}"] } else { [] }
    expect site.report("STATUS") == ["site {word} round={on_day(1)} stage=-"] + notice
  }
}

test "the status follows a new limit or a replacement, and the round's record doesn't" {
  var site = Bench(short_wall)
  _ = site.round(on_day(1), "A=0 B=0")
  _ = site.round(on_day(2), "A=-2 B=150")
  site.set_up(["REPLACE B {on_day(2)}"])
  expect site.report("STATUS") == ["site safe round={on_day(2)} stage=-"]
  expect site.report("ROUNDS")[1].starts_with("round {on_day(2)} exceeded ")

  site.set_up(["BUILDING b settlement=1.5 rate=3 tilt=2"])
  expect site.report("STATUS")[1] == "exceeded b A settlement=2.00 limit=1.50 at={on_day(2)}"
}

test "the status lists a reference that has moved" {
  var site = Bench(short_wall)
  _ = site.round(on_day(1), "A=0 B=0")
  site.set_up(["REFERENCE R4 4000"])
  _ = site.round(on_day(2), "A=0 B=0 R4=3995")
  expect site.report("STATUS")
    == ["site safe round={on_day(2)} stage=-", "moved R4 settlement=5.00"]
}

test "a building needs all three limits" {
  var site = Bench(Plan { has_building: false })
  expect site.send("BUILDING b").starts_with("ERR usage")
  expect site.send("BUILDING b settlement=10 tilt=2 rate=3") == "ERR bad rate"
  expect site.send("BUILDING b settlement=-1 rate=3 tilt=2") == "ERR bad settlement"
}

// ## A building with no wall

test "a building with two markers and no wall is incomplete, until a wall shows its tilt" {
  var site = Bench()
  site.set_up(["RETIRE north"])
  for (day, markers) in [(1, "A=0 B=0"), (10, "A=0 B=-24")] {
    expect site.round(on_day(day), markers)
      == "OK incomplete shift=0.00 moved=- exceeded=0 unread=0 ignored=0"
  }

  expect site.report("STATUS") == ["site incomplete round={on_day(10)} stage=-", "unwalled b"]

  site.set_up(["WALL north A@0 B@10"])
  expect site.report("STATUS") == [
    "site exceeded round={on_day(10)} stage=-",
    "exceeded b north tilt=2.40 limit=2.00 at={on_day(10)}",
  ]
}

test "a building with one marker in use needs no wall" {
  var site = Bench()
  site.set_up(["RETIRE north", "RETIRE B"])
  expect site.round(on_day(1), "A=0").starts_with("OK safe ")
  expect site.report("STATUS") == ["site safe round={on_day(1)} stage=-"]
}

test "one wall is enough for a building, and a marker that's on none has no tilt checked" {
  var site = Bench(Plan { markers: "A@0 B@10 C" })
  expect site.round(on_day(1), "A=0 B=0 C=0").starts_with("OK safe ")
  expect site.round(on_day(10), "A=0 B=0 C=-24").starts_with("OK safe ")
  expect site.report("STATUS") == ["site safe round={on_day(10)} stage=-"]
  expect site.report("SHOW b", "marker C ")
    == ["marker C settlement=24.00 rate=2.67 acceleration=- at={on_day(10)}"]
  expect column(site.report("SHOW b", "wall "), "tilt") == ["0.00"]
}

test "a missing wall is listed before its building's unread markers, whatever the verdict" {
  var site = Bench()
  site.set_up(["BUILDING c {bench.limits}", "MARKER C c", "MARKER D c"])
  _ = site.round(on_day(1), "A=0 B=0 C=0 D=0")
  expect site.round(on_day(2), "A=-5 C=0").starts_with("OK exceeded ")
  expect site.report("STATUS")[1..] == [
    "exceeded b A rate=5.00 limit=4.00 at={on_day(2)}",
    "unread b B last={on_day(1)}",
    "unwalled c",
    "unread c D last={on_day(1)}",
  ]
}

test "retiring the last wall ends a safe status or an alert, but not the round's record" {
  (threshold, verdict) = each(("1", "safe"), ("0", "alert"))
  var site = Bench()
  site.set_up(["ALERT b - settlement={threshold} rate=- tilt=- days=-"])
  _ = site.round(on_day(1), "A=0 B=0")
  reply = site.round(on_day(2), "A=-1 B=0")
  expect reply.starts_with("OK {verdict} ")

  site.set_up(["RETIRE north"])
  expect site.report("STATUS")[0] == "site incomplete round={on_day(2)} stage=-"
  expect site.round(on_day(2), "A=-1 B=0") == reply
}

// ## An instrument that has stopped

test "the status says that the instrument has stopped, whatever the verdict" {
  var site = Bench()
  site.now = on_day(365)
  expect site.report("STATUS") == ["site stale round=- stage=-"]

  _ = site.round(on_day(1), "A=0 B=0")
  expect site.report("STATUS") == ["site stale round={on_day(1)} stage=-", "stale last={on_day(1)}"]

  _ = site.round(on_day(30), "A=-26 B=-26")
  expect site.report("STATUS") == [
    "site exceeded round={on_day(30)} stage=-",
    "stale last={on_day(30)}",
    "exceeded b A settlement=26.00 limit=25.00 at={on_day(30)}",
    "exceeded b B settlement=26.00 limit=25.00 at={on_day(30)}",
  ]

  _ = site.round(on_day(31), "A=-26 B=-26", offsets: [0, 0])
  expect site.report("STATUS")[..2]
    == ["site unusable round={on_day(31)} stage=-", "stale last={on_day(31)}"]
}

test "the stale line comes exactly when the latest round isn't recent, and changes no other" {
  (verdict, markers, references) = each(
    ("safe", "A=0 B=0", 3),
    ("alert", "A=-2 B=0", 3),
    ("incomplete", "A=0", 3),
    ("exceeded", "A=-30 B=0", 3),
    ("unusable", "A=0 B=0", 2),
  )

  (age, is_recent) = each((2h, true), (2h + 1us, false), (-5m, true), (-5m - 1us, false))
  var site = Bench()
  site.set_up(["ALERT b - settlement=1 rate=- tilt=- days=-"])
  _ = site.round(on_day(1), "A=0 B=0")
  expect site.round(on_day(2), markers, List.filled(references, 0)).starts_with("OK {verdict} ")
  details = copy site.report("STATUS")[1..]

  site.now += age
  notice: List<Text> = if is_recent { [] } else { ["stale last={on_day(2)}"] }
  expect site.report("STATUS")[1..] == notice + details
}
