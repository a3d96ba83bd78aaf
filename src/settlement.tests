import ./bench { Bench, hour }

fn settlements(edit site: Bench, marker: Str) -> List<Text> {
  site.report("HISTORY {marker}").map(line => bench.field(line, "settlement"))
}

fn site_with_marker() -> Bench {
  var site = Bench(references: 3)
  site.set_up(["BUILDING chawl", "MARKER A chawl"])
  site
}

test "settlement counts downward from the first usable reading" {
  var site = site_with_marker()
  _ = site.round(0, "R1=1000 A=777 R2=2000")
  for (at, height) in [(1, "500"), (2, "498.75"), (3, "500.5")] {
    _ = site.steady(at, "A={height}")
  }

  expect settlements(edit site, "A") == ["0.00", "1.25", "-0.50"]
  expect site.report("HISTORY A {hour(2)}").size == 1
  expect site.report("HISTORY A")[1].starts_with("sample {hour(2)} level=498.75 ")
}

test "a bump between rounds moves no marker, and hides no settlement" {
  var site = site_with_marker()
  _ = site.steady(0, "A=500")
  _ = site.round(1, "R1=1030 R2=2030 A=530 R3=3030")
  _ = site.round(2, "R1=1030 R2=2030 A=528 R3=3030")
  expect settlements(edit site, "A") == ["0.00", "0.00", "2.00"]
}

test "a bump in the middle of a round moves no marker" {
  var site = site_with_marker()
  site.set_up(["REFERENCE R4 4000"])
  _ = site.steady(0, "A=500")
  _ = site.round(
    1,
    each(
      "R1=1000 R2=2000 R3=3000 A=470",
      "R1=1000 R2=2000 R3=3000 A=470 R4=3970",
      "R1=1000 R2=2000 R3=3000 R4=4000 A=470 R1=970",
      "R1=1000 R2=2000 R3=3000 A=470 R1=970 R2=1970 R3=2970",
      "R4=4000 A=500 R1=970 R2=1970 R3=2970",
    ),
  )
  expect settlements(edit site, "A") == ["0.00"]
}

test "a reference that had moved can't vouch for a marker, even if a bump makes it agree" {
  var site = site_with_marker()
  site.set_up(["REFERENCE R4 4000"])
  _ = site.round(0, "R1=1000 R2=2000 A=500 R3=3000 R4=4030")
  _ = site.round(1, "R1=1000 R2=2000 R3=3000 A=470 R4=4000")
  expect settlements(edit site, "A") == ["0.00"]
}

test "a round that reads a marker twice is refused" {
  var site = site_with_marker()
  expect site.steady(0, "A=500 A=480") == "ERR repeated A"
  expect site.send("HISTORY B") == "ERR missing B"
}
