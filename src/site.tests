import ./bench { Bench }

test "a name means one thing, and a marker needs its building" {
  var site = Bench(references: 3)
  site.set_up([
    "BUILDING chawl {bench.limits}",
    "BUILDING temple {bench.limits}",
    "MARKER A chawl",
    "MARKER A chawl",
  ])
  expect site.send("MARKER A temple") == "ERR taken A"
  expect site.send("MARKER R1 chawl") == "ERR taken R1"
  expect site.send("REFERENCE A 0") == "ERR taken A"
  expect site.send("MARKER B school") == "ERR missing school"
}

test "a full site refuses more" {
  var site = Bench(references: 100)
  expect site.send("REFERENCE more 0") == "ERR full references"
  site.set_up(["REFERENCE R1 0"])

  for n in 0..100 { site.set_up(["BUILDING b{n} {bench.limits}"]) }
  expect site.send("BUILDING more {bench.limits}") == "ERR full buildings"

  for n in 0..1_000 { site.set_up(["MARKER m{n} b{n % 100}"]) }
  expect site.send("MARKER more b0") == "ERR full markers"

  for n in 0..1_000 { site.set_up(["WALL w{n} m0@0 m100@5"]) }
  expect site.send("WALL more m0@0 m100@5") == "ERR full walls"
}
