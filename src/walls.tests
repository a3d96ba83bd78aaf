import ./bench { Bench, hour }

fn site_with_wall() -> Bench {
  var site = Bench(references: 3)
  site.set_up([
    "BUILDING chawl {bench.limits}",
    "MARKER A chawl",
    "MARKER B chawl",
    "MARKER C chawl",
  ])
  site.set_up(["WALL north A@0 B@4 C@10"])
  site
}

// The whole wall's tilt, and then each bay's.
fn tilts(edit site: Bench) -> List<Text> {
  lines = site.report("SHOW chawl").filter(line => line.starts_with("wall "))
  lines.map(line => bench.field(line, "tilt"))
}

test "a building is shown with its markers and walls, now or at an earlier time" {
  var site = site_with_wall()
  _ = site.steady(0, "A=500 B=700 C=300")
  _ = site.steady(24, "A=499 B=697 C=294")
  shown: List<Text> = [
    "marker A settlement=1.00 rate=1.00 acceleration=- at={hour(24)}",
    "marker B settlement=3.00 rate=3.00 acceleration=- at={hour(24)}",
    "marker C settlement=6.00 rate=6.00 acceleration=- at={hour(24)}",
    "wall north differential=5.00 tilt=0.50 ratio=1:2000 at={hour(24)}",
    "wall north:A:B differential=2.00 tilt=0.50 ratio=1:2000 at={hour(24)}",
    "wall north:B:C differential=3.00 tilt=0.50 ratio=1:2000 at={hour(24)}",
  ]
  expect site.report("SHOW chawl") == shown

  _ = site.steady(48, "A=400 B=400 C=400")
  expect site.report("SHOW chawl {hour(47)}") == shown
  expect site.report("SHOW chawl {hour(-1)}")[2..4] == [
    "marker C settlement=- rate=- acceleration=- at=-",
    "wall north differential=- tilt=- ratio=- at=-",
  ]
  expect site.send("SHOW temple") == "ERR missing temple"
}

test "a wall that sags in the middle shows it in its bays" {
  var site = site_with_wall()
  _ = site.steady(0, "A=0 B=0 C=0")
  _ = site.steady(1, "A=0 B=-8 C=0")
  expect tilts(edit site) == ["0.00", "2.00", "-1.34"]
}

test "even sinking isn't tilt, when a marker starts late or drops out" {
  var site = site_with_wall()
  _ = site.steady(0, "A=0 C=0")
  _ = site.steady(1, "A=-5 C=-5")
  expect tilts(edit site) == ["0.00", "-", "-"]

  _ = site.steady(2, "A=-7 B=90 C=-7")
  _ = site.steady(3, "A=-8 B=89 C=-8")
  _ = site.steady(4, "B=80 C=-17")
  expect tilts(edit site) == ["0.00", "0.00", "0.00"]
}

test "replacing a marker leaves the wall's tilt as it was" {
  var site = site_with_wall()
  _ = site.steady(0, "A=0 B=0 C=0")
  _ = site.steady(1, "A=0 B=-4 C=-10")
  _ = site.steady(2, "A=0 B=-4 C=250")
  site.set_up(["REPLACE C {hour(2)}"])
  expect tilts(edit site) == ["1.00", "1.00", "1.00"]
}

test "a wall runs one way along distinct markers of one building" {
  var site = site_with_wall()
  site.set_up(["BUILDING temple {bench.limits}", "MARKER T temple"])
  for (line, reply) in [
    ("WALL east A@0", "ERR usage WALL name marker@meters marker@meters ..."),
    ("WALL east A@0 B", "ERR bad distance of B"),
    ("WALL east A@-1 B@4", "ERR bad distance of A"),
    ("WALL east A@4 B@4", "ERR bad distance of B"),
    ("WALL east A@0 B@4 A@8", "ERR repeated A"),
    ("WALL east A@0 R1@4", "ERR missing R1"),
    ("WALL east A@0 T@4", "ERR bad building of T"),
    ("WALL A B@0 C@4", "ERR taken A"),
    ("MARKER north chawl", "ERR taken north"),
    ("WALL north A@0 C@9.75", "OK"),
  ] {
    expect site.send(line) == reply
  }

  expect tilts(edit site).size == 1
}
