import ./bench { Bench, column, on_day, Plan }

const low_settlement_limit = Plan { limits: "settlement=10 rate=5 tilt=2" }

test "the report sets movement and exceeded limits beside each stage" {
  var site = Bench(low_settlement_limit)
  for i, readings in ["A=0 B=0", "A=0 B=-1", "A=-1 B=-3", "A=-2 B=-11", "A=-2 B=-12"] {
    _ = site.round(on_day(i + 1), readings)
  }

  _ = site.raw_round(on_day(6), "R1=0")

  // Stages can be entered late, and ahead of time.
  site.set_up([
    "STAGE deep {on_day(4)} 9.5",
    "STAGE shallow {on_day(2)} 3",
    "STAGE raft {on_day(99)} 12",
  ])
  expect site.report("REPORT b") == [
    "stage - from=- depth=- rounds=1 unusable=0",
    "  settlement=0.00@A change=0.00@A rate=- acceleration=- tilt=0.00@north",
    "stage shallow from={on_day(2)} depth=3.00 rounds=2 unusable=0",
    "  settlement=3.00@B change=3.00@B rate=2.00@B acceleration=1.00@A tilt=0.20@north",
    "stage deep from={on_day(4)} depth=9.50 rounds=3 unusable=1",
    "  settlement=12.00@B change=9.00@B rate=1.00@B acceleration=-7.00@B tilt=1.00@north",
    "  exceeded b B rate=8.00 limit=5.00 at={on_day(4)}"
      + " last={on_day(4)} worst=8.00@{on_day(4)}",
    "  exceeded b B settlement=11.00 limit=10.00 at={on_day(4)}"
      + " last={on_day(5)} worst=12.00@{on_day(5)}",
  ]
  expect column(site.report("HISTORY B"), "stage") == ["-", "shallow", "shallow", "deep", "deep"]
  expect bench.field(site.report("ROUNDS")[1], "stage") == "shallow"
  expect site.report("STATUS")[0] == "site unusable round={on_day(6)} stage=deep"
}

test "a stage with no usable round shows no figures" {
  var site = Bench(low_settlement_limit)
  site.set_up(["STAGE shallow {on_day(1)} 3", "STAGE deep {on_day(2)} 9"])
  expect site.report("REPORT b") == []

  _ = site.round(on_day(1), "A=0 B=0")
  _ = site.raw_round(on_day(2), "R1=0 A=0 B=0 R2=0")
  expect site.report("REPORT b")[2..] == [
    "stage deep from={on_day(2)} depth=9.00 rounds=1 unusable=1",
    "  settlement=- change=- rate=- acceleration=- tilt=-",
  ]
}

test "an alarm stays in the report after a replacement, a retirement or a higher limit" {
  var site = Bench(low_settlement_limit)
  site.set_up(["BUILDING temple {bench.limits}"])
  _ = site.round(on_day(1), "A=0 B=0")
  _ = site.round(on_day(11), "A=-2 B=-15")
  site.set_up(["REPLACE B {on_day(9)}", "RETIRE north", "RETIRE A", "BUILDING b {bench.limits}"])
  expect site.report("REPORT b")[1..] == [
    "  settlement=2.00@A change=2.00@A rate=0.20@A acceleration=- tilt=-",
    "  exceeded b B settlement=15.00 limit=10.00 at={on_day(11)}"
      + " last={on_day(11)} worst=15.00@{on_day(11)}",
    "  replaced B at={on_day(9)}",
  ]
  expect site.report("REPORT temple").size == 2
  expect site.send("REPORT school") == "ERR missing school"
}

test "a stage can be corrected or retired, and two can't start together" {
  var site = Bench(low_settlement_limit)
  site.set_up(["STAGE one {on_day(6)} 3", "STAGE two {on_day(10)} 6", "STAGE one {on_day(2)} 2.5"])
  expect site.send("STAGE three {on_day(10)} 9") == "ERR conflict two"
  expect site.send("STAGE A {on_day(21)} 9") == "ERR taken A"
  expect site.send("MARKER two b") == "ERR taken two"
  expect site.send("STAGE three {on_day(21)} deep") == "ERR bad depth"
  site.set_up(["RETIRE two"])
  expect site.report("STAGES") == ["stage one from={on_day(2)} depth=2.50"]

  for n in 2..=100 { site.set_up(["STAGE s{n} {on_day(n + 1)} 1"]) }
  expect site.send("STAGE more {on_day(1)} 1") == "ERR full stages"
}

test "each alarm ends with the worst that it got" {
  var site = Bench(Plan { limits: "settlement=10 rate=2 tilt=2", markers: "A@0 B@4" })
  for i, height in ["0", "-2.1", "-20", "-20"] { _ = site.round(on_day(1 + i), "A={height} B=0") }

  (second, third, fourth) = (on_day(2), on_day(3), on_day(4))
  expect site.report("REPORT b")[2..] == [
    "  exceeded b A rate=2.10 limit=2.00 at={second} last={third} worst=17.90@{third}",
    "  exceeded b A settlement=20.00 limit=10.00 at={third} last={fourth} worst=20.00@{third}",
    "  exceeded b north tilt=-5.00 limit=2.00 at={third} last={fourth} worst=-5.00@{third}",
  ]
}

test "the worst is the earliest of the largest, up or down, within its stage" {
  var site = Bench(Plan { limits: "settlement=10 rate=99 tilt=2", markers: "A" })
  for i, height in [0, -11, 15, -15, -12, -30] { _ = site.round(on_day(1 + i), "A={height}") }
  site.set_up(["STAGE deep {on_day(6)} 9"])
  alarms = site.report("REPORT b", "  exceeded ")
  expect column(alarms, "worst") == ["-15.00@{on_day(3)}", "30.00@{on_day(6)}"]
}

test "a wall that's lengthened has one alarm from end to end, for its old ends and its new" {
  var site = Bench()
  _ = site.round(on_day(1), "A=0 B=0")
  _ = site.round(on_day(10), "A=0 B=-24")
  site.set_up(["MARKER C b", "WALL north A@0 B@10 C@20"])
  _ = site.round(on_day(11), "A=0 B=-24 C=0")
  _ = site.round(on_day(30), "A=0 B=-24 C=-50")

  (first, next, last) = (on_day(10), on_day(11), on_day(30))
  expect site.report("REPORT b").last_items(3) == [
    "  exceeded b north tilt=2.40 limit=2.00 at={first} last={last} worst=2.50@{last}",
    "  exceeded b north:A:B tilt=2.40 limit=2.00 at={next} last={last} worst=2.40@{next}",
    "  exceeded b north:B:C tilt=5.00 limit=2.00 at={last} last={last} worst=5.00@{last}",
  ]
}

// ## What the engineer changed

test "a replacement isn't in the report until there's a round at or after its time" {
  var site = Bench()
  for n in 1..=2 { _ = site.round(on_day(n), "A=0 B=0") }
  site.replace("A", on_day(5))
  expect site.report("REPORT b").size == 2

  expect site.round(on_day(5), "A=-30 B=0").starts_with("OK safe ")
  expect site.report("REPORT b")[2..] == ["  replaced A at={on_day(5)}"]
}

test "each stage ends with its replacements as they were sent, its discards and its references" {
  var site = Bench()
  site.set_up(["ALERT b - settlement=5 rate=- tilt=- days=-"])
  for i, markers in ["A=0 B=0", "A=-6 B=0", "A=-6 B=3", "A=-6 B=0"] {
    _ = site.round(on_day(i + 1), markers)
  }

  (second, third, fourth) = (on_day(2), on_day(3), on_day(4))
  site.set_up(["REFERENCE R3 0.5", "DISCARD B {third}", "REPLACE B {fourth}", "REPLACE B {second}"])
  reference = "  reference R3 level=0.50 was=0.00 after={fourth}"
  expect site.report("REPORT b")[2..] == [
    "  exceeded b A rate=6.00 limit=4.00 at={second} last={second} worst=6.00@{second}",
    "  alert b A settlement=6.00 level=5.00 at={second} last={fourth} worst=6.00@{second}",
    "  replaced B at={fourth}",
    "  replaced B at={second}",
    "  discarded B at={third}",
    reference,
  ]

  site.set_up(["STAGE dig {fourth} 3"])
  lines = site.report("REPORT b")
  expect lines[4..6] == ["  replaced B at={second}", "  discarded B at={third}"]
  expect lines[6].starts_with("stage dig ")
  expect lines[9..] == ["  replaced B at={fourth}", reference]
}

// ## New heights for the references

test "heights in another datum hide settlement, and the report shows that they were given" {
  var site = Bench()
  _ = site.round(on_day(1), "A=0 B=0")
  _ = site.round(on_day(10), "A=-24 B=-24")
  for n in [1, 2, 3, 3] { site.set_up(["REFERENCE R{n} 20"]) }
  changes = [1, 2, 3].map(n => "  reference R{n} level=20.00 was=0.00 after={on_day(10)}")
  expect site.report("REPORT b")[2..] == changes

  expect site.round(on_day(20), "A=-40 B=-40").starts_with("OK safe ")
  report = site.report("REPORT b")
  expect report[1].starts_with("  settlement=20.00@A ") and report[2..] == changes
}

test "a reference that's added again ends the stage of the latest round" {
  var site = Bench()
  site.set_up(["STAGE one {on_day(1)} 3", "STAGE two {on_day(3)} 3", "REFERENCE R3 0.5"])
  for day in 1..=2 { _ = site.round(on_day(day), "A=0 B=0") }
  site.set_up(["RETIRE R3", "REFERENCE R3 0"])
  _ = site.round(on_day(3), "A=0 B=0")

  change = "  reference R3 level=0.00 was=- after={on_day(2)}"
  expect site.report("REPORT b", "  reference ") == [change]
  report = site.report("REPORT b")
  expect report[2] == change and report[3].starts_with("stage two ")
}

test "every building lists the changes after its discards, in the order sent, but no refused one" {
  var site = Bench()
  _ = site.round(on_day(1), "A=0 B=0")
  site.set_up(["REFERENCE R3 1", "REFERENCE Q -2.5", "REFERENCE R3 0", "REFERENCE R3 1"])
  expect site.send("REFERENCE A 0") == "ERR taken A"
  site.set_up(["DISCARD A {on_day(1)}", "RETIRE Q", "BUILDING c {bench.limits}"])

  changes = [
    "R3 level=1.00 was=0.00",
    "Q level=-2.50 was=-",
    "R3 level=0.00 was=1.00",
    "R3 level=1.00 was=0.00",
  ].map(change => "  reference {change} after={on_day(1)}")
  expect site.report("REPORT b")[2..] == ["  discarded A at={on_day(1)}"] + changes
  expect site.report("REPORT c")[2..] == changes
}
