// These sites have no buildings, so a usable round is "incomplete".
import ./bench { Bench, hour }

test "a reference that moved is named, and is trusted again once it agrees" {
  var site = Bench(references: 4)
  expect site.round(0, "R1=1050 R2=2050 R3=3050 R4=4046 X=7")
    == "OK incomplete shift=50.00 moved=R4 exceeded=0 unread=0 ignored=1"
  expect site.report("REFERENCES")[3] == "reference R4 level=4000.00 moved settlement=4.00"

  expect site.round(1, "R1=1000 R2=2000 R3=3000")
    == "OK incomplete shift=0.00 moved=- exceeded=0 unread=0 ignored=0"
  expect site.report("REFERENCES")[3] == "reference R4 level=4000.00 moved settlement=4.00"

  _ = site.round(2, "R1=1000 R2=2000 R3=3000 R4=4000.2")
  expect site.report("REFERENCES")[3] == "reference R4 level=4000.00 trusted settlement=-0.20"
}

test "an unusable round is recorded, and changes no reference" {
  var site = Bench(references: 3)
  before = site.report("REFERENCES")
  expect site.round(0, "R1=1000 R2=2000 R3=2990")
    == "OK unusable shift=- moved=- exceeded=0 unread=0 ignored=0"
  expect site.report("REFERENCES") == before
  expect site.report("ROUNDS")
    == ["round {hour(0)} unusable shift=- moved=- exceeded=0 unread=0 ignored=0 stage=-"]
  expect site.report("READINGS {hour(0)}")
    == ["reading R1 1000.00", "reading R2 2000.00", "reading R3 2990.00"]
  expect site.send("READINGS {hour(1)}") == "ERR missing {hour(1)}"
}

test "references that sink one by one make rounds unusable until one is surveyed again" {
  var site = Bench(references: 5)
  expect site.round(0, "R1=995 R2=2000 R3=3000 R4=4000 R5=5000").starts_with("OK incomplete")
  expect site.round(1, "R1=995 R2=1995 R3=3000 R4=4000 R5=5000").starts_with("OK incomplete")
  expect site.round(2, "R1=995 R2=1995 R3=2995 R4=4000 R5=5000").starts_with("OK unusable")

  site.set_up(["REFERENCE R1 995"])
  expect site.round(3, "R1=995 R2=1995 R3=2995 R4=4000 R5=5000")
    == "OK incomplete shift=0.00 moved=R2,R3 exceeded=0 unread=0 ignored=0"
}

test "references that have sunk don't get their votes back when their old levels are sent again" {
  var site = Bench(references: 5)
  _ = site.round(0, "R1=995 R2=2000 R3=3000 R4=4000 R5=5000")
  _ = site.round(1, "R1=995 R2=1995 R3=3000 R4=4000 R5=5000")
  before = site.report("REFERENCES")

  for n in 1..=5 { site.set_up(["REFERENCE R{n} {n * 1000}"]) }
  expect site.round(2, "R1=995 R2=1995 R3=2995 R4=4000 R5=5000")
    == "OK unusable shift=- moved=- exceeded=0 unread=0 ignored=0"
  expect site.report("REFERENCES") == before
}

test "a moved reference that's retired and added again is trusted at its old level" {
  var site = Bench(references: 4)
  _ = site.round(0, "R1=1000 R2=2000 R3=3000 R4=3990")
  site.set_up(["RETIRE R4", "REFERENCE R4 4000"])
  expect site.report("REFERENCES")[3] == "reference R4 level=4000.00 trusted settlement=-"
}

test "a resent round gets its first answer, and a different or late one is refused" {
  var site = Bench(references: 3)
  first = site.round(1, "R1=1000 R2=2000 R3=3000")
  _ = site.round(3, "R1=1000")
  expect site.send("ROUND 2027-01-01T06:30:00+05:30 R1=1000 R2=2000 R3=3000") == first
  expect site.send("ROUND {hour(1)} R1=1000 R2=2000 R3=3001") == "ERR conflict {hour(1)}"
  expect site.send("ROUND {hour(2)} R1=1000 R2=2000 R3=3000") == "ERR late {hour(3)}"
  expect site.report("ROUNDS").size == 2
}

test "a round from the future is refused" {
  var site = Bench(references: 3)
  expect site.send("ROUND {hour(0) + 301s} R1=1000").starts_with("ERR future")
  expect site.send("ROUND {hour(0) + 300s} R1=1000").starts_with("OK")
}

test "a malformed round is refused whole" {
  var site = Bench(references: 3)
  expect site.send("ROUND noon R1=1000") == "ERR bad time"
  expect site.round(0, "R1=1000 R2") == "ERR bad height of R2"
  expect site.round(0, "R1=1000 =5") == "ERR bad name"
  expect site.report("ROUNDS") == []
}

test "rounds are listed a thousand at a time, back from the latest" {
  var site = Bench(references: 3)
  for n in 0..1_002 { _ = site.round(n, "") }

  page = site.report("ROUNDS")
  expect page.size == 1_000 and page[0].starts_with("round {hour(2)} ")
  expect site.report("ROUNDS {hour(2)}").size == 2
}
