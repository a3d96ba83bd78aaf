import ./bench { Bench, column, on_day, Plan }
import ./settlement

const two_bays = Plan { markers: "A@0 B@4 C@10" }

test "a building is shown with its markers and walls, now or at an earlier time" {
  var site = Bench(two_bays)
  _ = site.round(on_day(1), "A=500 B=700 C=300")
  _ = site.round(on_day(2), "A=499 B=697 C=294")
  shown: List<Text> = [
    "marker A settlement=1.00 rate=1.00 acceleration=- at={on_day(2)}",
    "marker B settlement=3.00 rate=3.00 acceleration=- at={on_day(2)}",
    "marker C settlement=6.00 rate=6.00 acceleration=- at={on_day(2)}",
    "wall north differential=5.00 tilt=0.50 ratio=1:2000 at={on_day(2)}",
    "wall north:A:B differential=2.00 tilt=0.50 ratio=1:2000 at={on_day(2)}",
    "wall north:B:C differential=3.00 tilt=0.50 ratio=1:2000 at={on_day(2)}",
  ]
  expect site.report("SHOW b") == shown

  _ = site.round(on_day(3), "A=400 B=400 C=400")
  expect site.report("SHOW b {on_day(3) - 1h}") == shown
  expect site.report("SHOW b {on_day(1) - 1h}")[2..4] == [
    "marker C settlement=- rate=- acceleration=- at=-",
    "wall north differential=- tilt=- ratio=- at=-",
  ]
  expect site.send("SHOW temple") == "ERR missing temple"
}

test "a wall that sags in the middle shows it in its bays" {
  var site = Bench(two_bays)
  _ = site.round(on_day(1), "A=0 B=0 C=0")
  _ = site.round(on_day(2), "A=0 B=-8 C=0")
  expect column(site.report("SHOW b", "wall "), "tilt") == ["0.00", "2.00", "-1.34"]
}

test "even sinking isn't tilt, when a marker starts late or drops out" {
  var site = Bench(two_bays)
  _ = site.round(on_day(1), "A=0 C=0")
  _ = site.round(on_day(2), "A=-5 C=-5")
  expect column(site.report("SHOW b", "wall "), "tilt") == ["0.00", "-", "-"]

  _ = site.round(on_day(3), "A=-7 B=90 C=-7")
  _ = site.round(on_day(4), "A=-8 B=89 C=-8")
  _ = site.round(on_day(5), "B=80 C=-17")
  expect column(site.report("SHOW b", "wall "), "tilt") == ["0.00", "0.00", "0.00"]
}

test "replacing a marker leaves the wall's tilt as it was" {
  var site = Bench(two_bays)
  _ = site.round(on_day(1), "A=0 B=0 C=0")
  _ = site.round(on_day(2), "A=0 B=-4 C=-10")
  _ = site.round(on_day(3), "A=0 B=-4 C=250")
  site.set_up(["REPLACE C {on_day(3)}"])
  expect column(site.report("SHOW b", "wall "), "tilt") == ["1.00", "1.00", "1.00"]
}

test "a wall runs one way along distinct markers of one building" {
  var site = Bench(two_bays)
  site.set_up(["BUILDING temple {bench.limits}", "MARKER T temple"])
  for (line, reply) in [
    ("WALL east A@0", "ERR usage WALL name marker@meters marker@meters ..."),
    ("WALL east A@0 B", "ERR bad distance of B"),
    ("WALL east A@-1 B@4", "ERR bad distance of A"),
    ("WALL east A@4 B@4", "ERR bad distance of B"),
    ("WALL east A@0 B@4 A@8", "ERR repeated A"),
    ("WALL east A@0 R1@4", "ERR missing R1"),
    ("WALL east A@0 T@4", "ERR bad building of T"),
    ("WALL A B@0 C@4", "ERR taken A"),
    ("MARKER north b", "ERR taken north"),
    ("WALL north A@0 C@9.75", "OK"),
  ] {
    expect site.send(line) == reply
  }

  expect column(site.report("SHOW b", "wall "), "tilt").size == 1
}

test "a wall's name can't be taken for another building, until that wall is retired" {
  var site = Bench(two_bays)
  site.set_up(["BUILDING temple {bench.limits}", "MARKER S temple", "MARKER T temple"])
  _ = site.round(on_day(1), "A=0 B=0 C=0 S=0 T=0")
  expect site.round(on_day(11), "A=0 B=-12 C=-12 S=0 T=0").starts_with("OK exceeded ")

  reply = site.send("WALL north S@0 T@4")
  expect site.report("STATUS") == [
    "site exceeded round={on_day(11)} stage=-",
    "exceeded b north:A:B tilt=3.00 limit=2.00 at={on_day(11)}",
    "unwalled temple",
  ]
  expect reply == "ERR taken north"

  site.set_up(["RETIRE north", "WALL north S@0 T@4"])
}

// ## Markers that go unread

const wide_limits = "settlement=50 rate=5 tilt=2"

// Sends a round on each of the days, and returns the last reply.
fn send_rounds(edit site: Bench, rounds: [(Int, Str)]) -> Text {
  var reply = ""
  for (n, markers) in rounds { reply = site.round(on_day(n), markers) }
  reply
}

test "even sinking isn't tilt, when a marker is missing for days and then replaced" {
  var site = Bench(Plan { limits: wide_limits, markers: "A@0 B@4" })
  is_told_late = each(false, true)
  _ = send_rounds(edit site, [(1, "A=0 B=0"), (4, "A=-3 B=-3"), (13, "A=-12")])
  if not is_told_late { site.replace("B", on_day(14)) }
  _ = send_rounds(edit site, [(14, "A=-13 B=40"), (16, "A=-15 B=38")])
  if is_told_late { site.replace("B", on_day(14)) }

  shown = site.report("SHOW b")
  expect column(shown[..2], "settlement") == ["15.00", "5.00"]
  expect shown[2] == "wall north differential=0.00 tilt=0.00 ratio=0 at=2026-01-16T00:00:00.000Z"
  expect site.report("STATUS") == ["site safe round={on_day(16)} stage=-"]

  verdict = if is_told_late { "exceeded" } else { "safe" }
  expect site.report("ROUNDS")[3..].all(line => line.contains(" {verdict} "))
}

test "a tilt that was seen isn't hidden by a replacement" {
  var site = Bench(Plan { limits: wide_limits, markers: "A@0 B@4" })
  _ = send_rounds(edit site, [(1, "A=0 B=0"), (4, "A=-3 B=-10")])
  site.replace("B", on_day(14))
  expect send_rounds(edit site, [(14, "A=-13 B=40"), (16, "A=-15 B=33")])
    == "OK exceeded shift=0.00 moved=- exceeded=1 unread=0 ignored=0"

  at = on_day(16)
  alarm = "exceeded b north tilt=3.00 limit=2.00 at={at}"
  expect site.report("SHOW b", "wall ")
    == ["wall north differential=12.00 tilt=3.00 ratio=1:333 at={at}"]
  expect site.report("STATUS") == ["site exceeded round={at} stage=-", alarm]
  expect bench.field(site.report("REPORT b")[1], "tilt") == "3.00@north"
  expect site.report("REPORT b")[2] == "  {alarm} last={at} worst=3.00@{at}"
}

test "even sinking isn't tilt, when a marker is hidden as its neighbor is first read" {
  var site = Bench(Plan { limits: wide_limits, markers: "A@0 B@4" })
  reply = send_rounds(edit site, [(1, "A=0"), (11, "B=0"), (12, "A=-11 B=-1"), (13, "A=-12 B=-2")])
  expect reply.starts_with("OK safe ")
  expect site.report("SHOW b", "wall ")
    == ["wall north differential=0.00 tilt=0.00 ratio=0 at=2026-01-13T00:00:00.000Z"]
}

test "even sinking isn't tilt, when a marker is hidden as its neighbor is last read" {
  var site = Bench(Plan { limits: wide_limits, markers: "A@0 B@4" })
  expect send_rounds(edit site, [(1, "A=0 B=0"), (2, "A=-1 B=-1"), (12, "A=-11"), (13, "B=-12")])
    == "OK incomplete shift=0.00 moved=- exceeded=0 unread=1 ignored=0"
  expect site.report("SHOW b", "wall ")
    == ["wall north differential=0.00 tilt=0.00 ratio=0 at=2026-01-02T00:00:00.000Z"]
}

test "markers that were never read together have no differential" {
  var site = Bench(Plan { limits: wide_limits, markers: "A@0 B@4" })
  _ = send_rounds(edit site, [(1, "A=0"), (2, "B=0"), (3, "A=-2"), (4, "B=-2")])
  expect site.report("SHOW b", "wall ") == ["wall north differential=- tilt=- ratio=- at=-"]
}

test "replacing a middle marker interrupts its bays, and not the wall from end to end" {
  var site = Bench(Plan { limits: wide_limits, markers: "A@0 B@4 C@8" })
  _ = send_rounds(edit site, [(1, "A=0 B=0 C=0"), (4, "A=-3 B=-4 C=-5")])
  site.replace("B", on_day(14))
  reply = send_rounds(edit site, [(14, "A=-13 B=40 C=-19"), (16, "A=-15 B=37 C=-23")])
  expect reply.starts_with("OK safe ")
  expect site.report("SHOW b", "wall ") == [
    "wall north differential=8.00 tilt=1.00 ratio=1:1000 at={on_day(16)}",
    "wall north:A:B differential=2.00 tilt=0.50 ratio=1:2000 at={on_day(16)}",
    "wall north:B:C differential=2.00 tilt=0.50 ratio=1:2000 at={on_day(16)}",
  ]
}

test "a round carries on from the one before it, and doesn't go through the history again" {
  var site = Bench(Plan { limits: wide_limits, markers: "A@0 B@4" })
  _ = send_rounds(edit site, [
    (1, "A=0 B=0"),
    (4, "A=-3 B=-7"),
    (5, "A=-4"),
    (6, "B=-9"),
    (7, "A=-6"),
  ])

  // If the next round looked back at these days, it would now find a different lean.
  for n in 1..=7 {
    for marker in ["A", "B"] {
      at = on_day(n)
      site.state.samples.put((marker, at), settlement.Sample { at, elevation: 0, settlement: 0 })
    }
  }

  site.replace("B", on_day(14))
  _ = send_rounds(edit site, [(14, "A=-13 B=40"), (16, "A=-15 B=37")])
  expect bench.field(site.report("SHOW b", "wall ")[0], "differential") == "5.00"
}

test "progress is kept only for markers that are on a wall" {
  var site = Bench(Plan { limits: wide_limits, markers: "A@0 B@4 C@8" })
  _ = send_rounds(edit site, [(1, "A=0 B=0 C=0")])
  site.set_up(["WALL north B@0 A@4"])
  _ = send_rounds(edit site, [(2, "A=0 B=0 C=0")])
  expect site.state.progress.all().keys() == [Pair { near: "B", far: "A" }]
}

test "catching up gets further each time, however little time it has" {
  var site = Bench(Plan { limits: wide_limits, markers: "A@0 B@4 C@8" })
  _ = send_rounds(edit site, [(1, "A=0 B=0 C=0"), (2, "A=-1 B=-3"), (3, "B=-4 C=-9")])
  saved = site.state.progress.all().to_list()

  site.state.progress.clear()
  for done in 1..=3 {
    expect not catch_up(edit site.state, 0s)
    expect site.state.progress.size() == done
  }

  expect catch_up(edit site.state, 0s)
  expect site.state.progress.all().to_list() == saved
}

// ## Laying a wall out again

// B and C have sunk by 12 mm, which is too much for the bay from A to B.
fn leaning_site(markers: Str) -> Bench {
  var site = Bench(Plan { limits: "settlement=25 rate=20 tilt=2", markers })
  _ = site.round(on_day(1), "A=0 B=0 C=0")
  _ = site.round(on_day(2), "A=0 B=-12 C=-12")
  site
}

// Lays the wall out, and returns each span's name and tilt.
fn lay_out(edit site: Bench, stations: Str) -> Text {
  site.set_up(["WALL north {stations}"])
  lines = site.report("SHOW b", "wall ")
  lines.map(line => "{line.words().list()[1]}={bench.field(line, "tilt")}").join(" ")
}

test "a bay is still checked after a marker is added inside it, until its wall is retired" {
  var site = leaning_site("A@0 B@4 C@8 M")
  site.set_up(["WALL north A@0 M@2 B@4 C@8"])
  expect site.round(on_day(3), "A=0 M=0 B=-12 C=-12")
    == "OK exceeded shift=0.00 moved=- exceeded=1 unread=0 ignored=0"
  expect site.report("SHOW b").last()
    == "wall north:A:B differential=12.00 tilt=3.00 ratio=1:333 at=2026-01-03T00:00:00.000Z"

  spans = "north=1.50 north:A:M=0.00 north:M:B=0.00 north:B:C=0.00"
  expect lay_out(edit site, "A@0 M@2 B@4 C@8") == "{spans} north:A:B=3.00"
  site.set_up(["RETIRE north"])
  expect lay_out(edit site, "A@0 M@2 B@4 C@8") == spans
}

test "a wall's ends stay a span too, for as long as both are on it" {
  var site = leaning_site("A@0 B@4 C M")
  expect lay_out(edit site, "A@0 M@2 B@4") == "north=3.00 north:A:M=- north:M:B=-"
  expect lay_out(edit site, "A@0 M@2 B@4 C@8")
    == "north=1.50 north:A:M=- north:M:B=- north:B:C=0.00 north:A:B=3.00"
  expect lay_out(edit site, "A@0 M@2 C@8") == "north=1.50 north:A:M=- north:M:C=-"
}

// The markers go on the wall one at a time, each at its own distance, after they've sunk.
test "one more marker on a wall never clears a tilt alarm" (meters: [u8; 6], sunk: [i8; 6]) {
  var site =
    Bench(Plan { limits: "settlement=200 rate=200 tilt=0.2", markers: "M0 M1 M2 M3 M4 M5" })
  _ = site.round(on_day(1), "M0=0 M1=0 M2=0 M3=0 M4=0 M5=0")
  _ = site.round(on_day(2), List.filled_by(6, i => "M{i}={sunk[i]}").join(" "))

  var alarms = List<Text>()
  for count in 2..=6 {
    stations = List.filled_by(count, i => (6 * Int(meters[i]) + i, i)).sorted()
    site.set_up(["WALL north {stations.map(((distance, i)) => "M{i}@{distance}").join(" ")}"])
    now = column(site.report("STATUS")[1..], "tilt")
    expect alarms.all(tilt => now.count(it => it == tilt) >= alarms.count(it => it == tilt))
    alarms = now
  }
}

test "kept spans follow a wall that's turned around, in order and at their present distances" {
  var site = leaning_site("A@0 B@4 C@8 M")
  site.set_up(["MARKER N b"])
  bays = "north:N:C=- north:C:M=- north:M:B=- north:B:A=-6.00"
  expect lay_out(edit site, "N@0 C@1 M@2 B@5 A@7")
    == "north=- {bays} north:C:B=0.00 north:C:A=-2.00"
}

test "a span is forgotten once one of its markers has left the wall" {
  var site = leaning_site("A@0 B@4 C@8 M")
  site.set_up(["WALL north A@0 M@2 B@4 C@8", "WALL north A@0 M@2 C@8"])
  expect not lay_out(edit site, "A@0 M@2 B@4 C@8").contains("north:A:B")
}

test "a kept span takes one of the site's places on walls" {
  var site = leaning_site("A@0 B@4 C@8 M")
  for n in 0..998 { site.set_up(["WALL w{n} A@0 B@4"]) }
  before = site.report("SHOW b")
  expect site.send("WALL north A@0 M@2 B@4 C@8") == "ERR full walls"
  expect site.report("SHOW b") == before

  site.set_up(["RETIRE w0", "WALL w1 A@0 B@4 C@8", "WALL north A@0 M@2 B@4 C@8"])
  expect site.send("WALL w2 A@0 B@4 C@8") == "ERR full walls"
}
