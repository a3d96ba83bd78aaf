// The first sites here have no buildings, so a usable round is "incomplete".
import ./bench { Bench, on_day, Plan }

test "a reference that moved is named, and is trusted again once it agrees" {
  var site = Bench(Plan { references: [1000, 2000, 3000, 4000], has_building: false })
  expect site.raw_round(on_day(1), "R1=1050 R2=2050 R3=3050 R4=4046 X=7")
    == "OK incomplete shift=50.00 moved=R4 exceeded=0 unread=0 ignored=1"
  expect site.report("REFERENCES")[3] == "reference R4 level=4000.00 moved settlement=4.00"

  expect site.raw_round(on_day(2), "R1=1000 R2=2000 R3=3000")
    == "OK incomplete shift=0.00 moved=- exceeded=0 unread=0 ignored=0"
  expect site.report("REFERENCES")[3] == "reference R4 level=4000.00 moved settlement=4.00"

  _ = site.raw_round(on_day(3), "R1=1000 R2=2000 R3=3000 R4=4000.2")
  expect site.report("REFERENCES")[3] == "reference R4 level=4000.00 trusted settlement=-0.20"
}

test "an unusable round is recorded, and changes no reference" {
  var site = Bench(Plan { references: [1000, 2000, 3000], has_building: false })
  before = site.report("REFERENCES")
  expect site.raw_round(on_day(1), "R1=1000 R2=2000 R3=2990")
    == "OK unusable shift=- moved=- exceeded=0 unread=0 ignored=0"
  expect site.report("REFERENCES") == before
  expect site.report("ROUNDS")
    == ["round {on_day(1)} unusable shift=- moved=- exceeded=0 unread=0 ignored=0 stage=-"]
  expect site.report("READINGS {on_day(1)}")
    == ["reading R1 1000.00", "reading R2 2000.00", "reading R3 2990.00"]
  expect site.send("READINGS {on_day(2)}") == "ERR missing {on_day(2)}"
}

test "references that sink one by one make rounds unusable until one is surveyed again" {
  var site = Bench(Plan { references: [1000, 2000, 3000, 4000, 5000], has_building: false })
  expect site.raw_round(on_day(1), "R1=995 R2=2000 R3=3000 R4=4000 R5=5000")
    .starts_with("OK incomplete")
  expect site.raw_round(on_day(2), "R1=995 R2=1995 R3=3000 R4=4000 R5=5000")
    .starts_with("OK incomplete")
  expect site.raw_round(on_day(3), "R1=995 R2=1995 R3=2995 R4=4000 R5=5000")
    .starts_with("OK unusable")

  site.set_up(["REFERENCE R1 995"])
  expect site.raw_round(on_day(4), "R1=995 R2=1995 R3=2995 R4=4000 R5=5000")
    == "OK incomplete shift=0.00 moved=R2,R3 exceeded=0 unread=0 ignored=0"
}

test "references that have sunk don't get their votes back when their old heights are sent again" {
  var site = Bench(Plan { references: [1000, 2000, 3000, 4000, 5000], has_building: false })
  _ = site.raw_round(on_day(1), "R1=995 R2=2000 R3=3000 R4=4000 R5=5000")
  _ = site.raw_round(on_day(2), "R1=995 R2=1995 R3=3000 R4=4000 R5=5000")
  before = site.report("REFERENCES")

  for n in 1..=5 { site.set_up(["REFERENCE R{n} {n * 1000}"]) }
  expect site.raw_round(on_day(3), "R1=995 R2=1995 R3=2995 R4=4000 R5=5000")
    == "OK unusable shift=- moved=- exceeded=0 unread=0 ignored=0"
  expect site.report("REFERENCES") == before
}

test "a moved reference that's retired and added again is trusted at its old height" {
  var site = Bench(Plan { references: [1000, 2000, 3000, 4000], has_building: false })
  _ = site.raw_round(on_day(1), "R1=1000 R2=2000 R3=3000 R4=3990")
  site.set_up(["RETIRE R4", "REFERENCE R4 4000"])
  expect site.report("REFERENCES")[3] == "reference R4 level=4000.00 trusted settlement=-"
}

test "a resent round gets its first answer, and a different or late one is refused" {
  var site = Bench(Plan { references: [1000, 2000, 3000], has_building: false })
  first = site.raw_round(on_day(2), "R1=1000 R2=2000 R3=3000")
  _ = site.raw_round(on_day(4), "R1=1000")
  expect site.send("ROUND 2026-01-02T05:30:00+05:30 R1=1000 R2=2000 R3=3000") == first
  expect site.send("ROUND {on_day(2)} R1=1000 R2=2000 R3=3001") == "ERR conflict {on_day(2)}"
  expect site.send("ROUND {on_day(3)} R1=1000 R2=2000 R3=3000") == "ERR late {on_day(4)}"
  expect site.report("ROUNDS").size == 2
}

test "a round from the future is refused" {
  var site = Bench(Plan { references: [1000, 2000, 3000], has_building: false })
  expect site.send("ROUND {on_day(1) + 301s} R1=1000").starts_with("ERR future")
  expect site.send("ROUND {on_day(1) + 300s} R1=1000").starts_with("OK")
}

test "a malformed round is refused whole" {
  var site = Bench(Plan { references: [1000, 2000, 3000], has_building: false })
  expect site.send("ROUND noon R1=1000") == "ERR bad time"
  expect site.raw_round(on_day(1), "R1=1000 R2") == "ERR bad height of R2"
  expect site.raw_round(on_day(1), "R1=1000 =5") == "ERR bad name"
  expect site.report("ROUNDS") == []
}

test "rounds are listed a thousand at a time, back from the latest" {
  var site = Bench(Plan { references: [1000, 2000, 3000], has_building: false })
  for n in 1..=1_002 { _ = site.raw_round(on_day(n), "") }

  page = site.report("ROUNDS")
  expect page.size == 1_000 and page[0].starts_with("round {on_day(3)} ")
  expect site.report("ROUNDS {on_day(3)}").size == 2
}

// ## A marker that's read twice

test "a marker that's read twice is unread, and its neighbor still counts" {
  var site = Bench()
  _ = site.round(on_day(1), "A=0 B=0")
  for _ in 0..2 {
    expect site.round(on_day(2), "A=-30 B=0 B=0")
      == "OK exceeded shift=0.00 moved=- exceeded=2 unread=1 ignored=0"
  }

  expect site.report("STATUS") == [
    "site exceeded round={on_day(2)} stage=-",
    "exceeded b A settlement=30.00 limit=25.00 at={on_day(2)}",
    "exceeded b A rate=30.00 limit=4.00 at={on_day(2)}",
    "unread b B last={on_day(1)}",
  ]
  expect site.report("READINGS {on_day(2)}").count(line => line == "reading B 0.00") == 2
}

test "equal readings of a marker give it no sample either" {
  var site = Bench()
  _ = site.round(on_day(1), "A=0 B=0")
  expect site.round(on_day(2), "A=-1 A=-1 B=0")
    == "OK incomplete shift=0.00 moved=- exceeded=0 unread=1 ignored=0"
  expect site.round(on_day(3), "A=-2 B=0").starts_with("OK safe ")
  expect site.report("HISTORY A") == [
    "sample {on_day(1)} level=0.00 settlement=0.00 rate=- acceleration=- stage=-",
    "sample {on_day(3)} level=-2.00 settlement=2.00 rate=1.00 acceleration=- stage=-",
  ]
  expect site.send("DISCARD A {on_day(2)}") == "ERR missing {on_day(2)}"
}

test "a repeat counts even outside the references, but a badly written one is still refused" {
  var site = Bench()
  expect site.round(on_day(1), "A=0 B=0 B=0.005") == "ERR bad height of B"

  readings = each(
    "B=0 R1=0 A=0 B=0 R2=0 R3=0",
    "R1=0 A=0 B=0 R2=0 R3=0 B=0",
    "R1=0 B=0 A=0 B=1 B=2 R2=0 R3=0",
  )
  expect site.raw_round(on_day(1), "{readings} X=1 X=1")
    == "OK incomplete shift=0.00 moved=- exceeded=0 unread=1 ignored=2"
  expect site.report("HISTORY B") == []
}

// ## References that oppose the trusted ones

fn site_with_seven_references() -> Bench {
  var site = Bench(Plan {
    references: List.filled(7, 0),
    limits: "settlement=5 rate=9 tilt=2",
    markers: "A",
  })

  expect site.round(on_day(1), "A=0", [0; 7]).starts_with("OK safe ")
  site
}

// The instrument is knocked by 20 mm near the end of the second day's round.
fn site_after_a_bump() -> Bench {
  var site = site_with_seven_references()
  held = "R1=0 R2=0 R3=0 R4=0"
  expect site.raw_round(on_day(2), "{held} R5=0 R6=0 R7=0 A=0 {held} R5=20 R6=20 R7=20")
    == "OK safe shift=0.00 moved=R5,R6,R7 exceeded=0 unread=0 ignored=0"
  site
}

const unusable = "OK unusable shift=- moved=- exceeded=0 unread=1 ignored=0"

test "three sunken references can't outvote four that held, and a survey gets the site going" {
  var site = site_after_a_bump()
  offsets = [15, 15, 15, 20, 20, 20, 20]
  expect site.round(on_day(3), "A=14", offsets) == unusable

  for n in 1..=3 { site.set_up(["REFERENCE R{n} -5"]) }
  expect site.round(on_day(4), "A=14", offsets)
    == "OK exceeded shift=20.00 moved=- exceeded=1 unread=0 ignored=0"
  expect site.report("SHOW b")[0].starts_with("marker A settlement=6.00 rate=3.00 ")
}

test "three references against three make a round unusable" {
  var site = site_after_a_bump()
  expect site.round(on_day(3), "A=14", [15, 15, 15, 20, 20, 20]) == unusable
}

test "references that don't agree with each other can't stop a round, however many they are" {
  var site = site_with_seven_references()
  _ = site.round(on_day(2), "A=0", [-5, 0, 0, 0, 0, 0, 0])
  _ = site.round(on_day(3), "A=0", [-5, -9, -13, 0, 0, 0, 0])
  expect site.round(on_day(4), "A=-1", [-5, -9, -13, -17, 0, 0, 0])
    == "OK safe shift=0.00 moved=R1,R2,R3,R4 exceeded=0 unread=0 ignored=0"
}

test "references that really sank alike stop the site until they're surveyed or retired" {
  var site = site_with_seven_references()
  expect site.round(on_day(2), "A=0", [-5, -5, -5, 0, 0, 0, 0]).starts_with("OK safe ")
  expect site.round(on_day(3), "A=0", [-5, -5, -5, -5, 0, 0, 0]) == unusable

  for n in 1..=4 { site.set_up([each("REFERENCE R{n} -5", "RETIRE R{n}")]) }
  expect site.round(on_day(4), "A=0", [-5, -5, -5, -5, 0, 0, 0])
    .starts_with("OK safe shift=0.00 moved=- ")
}
