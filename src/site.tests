import ./bench { Bench, on_day, Plan }

test "a name means one thing, and a marker needs its building" {
  var site = Bench(Plan { markers: "A" })
  site.set_up(["BUILDING temple {bench.limits}", "MARKER A b"])
  expect site.send("MARKER A temple") == "ERR taken A"
  expect site.send("MARKER R1 b") == "ERR taken R1"
  expect site.send("REFERENCE A 0") == "ERR taken A"
  expect site.send("BUILDING A {bench.limits}") == "ERR taken A"
  expect site.send("MARKER B school") == "ERR missing school"
}

test "a full site refuses more" {
  var site = Bench(Plan { references: List.filled(100, 1000), has_building: false })
  expect site.send("REFERENCE more 0") == "ERR full references"
  site.set_up(["REFERENCE R1 0"])

  for n in 0..100 { site.set_up(["BUILDING b{n} {bench.limits}"]) }
  expect site.send("BUILDING more {bench.limits}") == "ERR full buildings"

  for n in 0..1_000 { site.set_up(["MARKER m{n} b{n % 100}"]) }
  expect site.send("MARKER more b0") == "ERR full markers"

  for n in 0..1_000 { site.set_up(["WALL w{n} m0@0 m100@5"]) }
  expect site.send("WALL more m0@0 m100@5") == "ERR full walls"
}

test "a retired marker is no longer waited for, and keeps its history" {
  var site = Bench(Plan { markers: "A B" })
  _ = site.round(on_day(1), "A=0 B=0")
  expect site.round(on_day(2), "A=0")
    == "OK incomplete shift=0.00 moved=- exceeded=0 unread=1 ignored=0"

  site.set_up(["RETIRE B"])
  expect site.report("STATUS") == ["site safe round={on_day(2)} stage=-"]
  expect site.round(on_day(3), "A=0 B=-90")
    == "OK safe shift=0.00 moved=- exceeded=0 unread=0 ignored=1"
  expect site.report("HISTORY B").size == 1
  expect site.send("REFERENCE B 0") == "ERR taken B"
  expect site.send("WALL north A@0 B@5") == "ERR missing B"

  site.set_up(["MARKER B b"])
  _ = site.round(on_day(4), "A=0 B=-2")
  expect bench.field(site.report("HISTORY B")[1], "settlement") == "2.00"
}

test "walls are retired before their markers, and markers before their building" {
  var site = Bench()
  _ = site.round(on_day(1), "A=0 B=0")
  expect site.send("RETIRE A") == "ERR needed north"
  expect site.send("RETIRE b") == "ERR needed A"
  expect site.send("RETIRE temple") == "ERR missing temple"

  site.set_up(["RETIRE north", "RETIRE A", "RETIRE B", "RETIRE b"])
  expect site.report("STATUS") == ["site incomplete round={on_day(1)} stage=-"]
  expect site.send("MARKER A b") == "ERR missing b"
  site.set_up(["BUILDING b {bench.limits}", "MARKER A b"])
}

test "retiring a lost reference stops it counting against the majority" {
  var site = Bench(Plan { references: List.filled(6, 0), has_building: false })
  expect site.round(on_day(1), "").starts_with("OK unusable ")
  site.set_up(["RETIRE R6"])
  expect site.round(on_day(2), "").starts_with("OK incomplete ")
}

test "any command can be sent again after a round, and changes nothing" {
  var site = Bench(Plan { has_building: false })
  commands: List<Text> = [
    "REFERENCE R4 4000",
    "BUILDING b {bench.limits}",
    "MARKER A b",
    "MARKER B b",
    "WALL north A@0 B@5",
    "STAGE cut {on_day(1)} 3",
    "REPLACE B {on_day(1)}",
    "ALERT b cut settlement=0.5 rate=- tilt=- days=30",
    "UNALERT b -",
  ]

  site.set_up(commands + ["MARKER C b", "RETIRE C"])
  _ = site.round(on_day(1), "A=0 B=0 R4=4000")
  _ = site.round(on_day(2), "A=-1 B=-30 R4=3990")

  queries = ["STATUS", "REFERENCES", "STAGES", "SHOW b", "REPORT b", "HISTORY B", "ALERTS b"]
  before = queries.map(query => site.report(query))
  for command in commands + ["RETIRE C"] {
    site.set_up([command])
    expect queries.map(query => site.report(query)) == before
  }
}

// ## Thresholds

const thresholds = "settlement=5 rate=- tilt=0.5 days=7"

fn stages_with_thresholds(edit site: Bench, building: Str) -> List<Text> {
  site.report("ALERTS {building}").map(line => Text(line.words().list()[1]))
}

test "thresholds are listed in order of time, and each ALERT replaces all four" {
  var site = Bench(Plan { markers: "" })
  site.set_up(["STAGE dig {on_day(1)} 3", "STAGE cut {on_day(2)} 6", "STAGE raft {on_day(3)} 9"])
  site.set_up(["ALERT b cut {thresholds}", "ALERT b dig {thresholds}", "ALERT b - {thresholds}"])
  site.set_up(["ALERT b dig settlement=- rate=0 tilt=- days=365"])
  expect site.report("ALERTS b") == [
    "levels - settlement=5.00 rate=- tilt=0.50 days=7",
    "levels dig settlement=- rate=0.00 tilt=- days=365",
    "levels cut settlement=5.00 rate=- tilt=0.50 days=7",
  ]

  site.set_up(["STAGE dig {on_day(4)} 3", "BUILDING b settlement=1 rate=1 tilt=1"])
  expect stages_with_thresholds(edit site, "b") == ["-", "cut", "dig"]
  site.set_up(["UNALERT b cut", "UNALERT b cut", "UNALERT b raft", "UNALERT b -"])
  expect stages_with_thresholds(edit site, "b") == ["dig"]
}

test "thresholds don't come back with a stage or a building that was retired" {
  var site = Bench(Plan { markers: "" })
  site.set_up(["BUILDING c {bench.limits}", "STAGE dig {on_day(1)} 3", "STAGE cut {on_day(2)} 6"])
  for building in ["b", "c"] {
    for stage in ["-", "dig", "cut"] { site.set_up(["ALERT {building} {stage} {thresholds}"]) }
  }

  site.set_up(["RETIRE dig", "STAGE dig {on_day(1)} 3"])
  expect stages_with_thresholds(edit site, "b") == ["-", "cut"]

  site.set_up(["RETIRE b"])
  expect site.send("ALERT b - {thresholds}") == "ERR missing b"
  expect site.send("UNALERT b -") == "ERR missing b"
  expect site.send("ALERTS b") == "OK 0"

  site.set_up(["BUILDING b {bench.limits}", "MARKER T c"])
  expect site.send("RETIRE c") == "ERR needed T"
  expect site.send("ALERTS b") == "OK 0"
  expect stages_with_thresholds(edit site, "c") == ["-", "cut"]
}

test "thresholds that are malformed, or for something unknown, are refused" {
  var site = Bench(Plan { markers: "A" })
  for (request, reply) in [
    ("ALERT z y {thresholds}", "missing z"),
    ("ALERT b y {thresholds}", "missing y"),
    ("ALERT b A {thresholds}", "missing A"),
    ("UNALERT z y", "missing z"),
    ("UNALERT b y", "missing y"),
    ("ALERTS z", "missing z"),
    ("ALERT b - settlement=5 rate=3 tilt=1 days=0", "bad days"),
    ("ALERT b - settlement=5 rate=3 tilt=1 days=366", "bad days"),
    ("ALERT b - settlement=5 rate=3 tilt=1 days=1.5", "bad days"),
    ("ALERT b - settlement=5 rate=3 tilt=1 7", "bad days"),
    ("ALERT b - settlement=-1 rate=3 tilt=1 days=7", "bad settlement"),
    ("ALERT b - settlement=5 tilt=- rate=- days=7", "bad rate"),
    ("ALERT b -", "usage ALERT building stage settlement=mm rate=mm tilt=mm days=n"),
    ("UNALERT b", "usage UNALERT building stage"),
    ("ALERTS", "usage ALERTS building"),
  ] {
    expect site.send(request) == "ERR {reply}"
  }

  expect site.send("ALERTS b") == "OK 0"
}
