// These tests run the real main on a simulated network, disk and clock. Their sites and rounds are
// described as the bench's are.
import tasks
import server/scenarios {
  checkpoint, close, kill, power_loss, send_sigterm, set_disk_fault, start, wait, write_bytes,
}
import ./bench { column, on_day, Plan }

with scenarios

const instrument_token = "instrument-0123456789abcdef"
const engineer_token = "engineer-0123456789abcdef"

const server_settings: List<Text> = [
  "--listen",
  "127.0.0.1:8090",
  "INSTRUMENT_TOKEN={instrument_token}",
  "ENGINEER_TOKEN={engineer_token}",
]

// Starts the server, and signs in the connections named "engineer" and "instrument".
fn with_server(scenario: fn()) {
  scenarios.run(main, settings: server_settings.map(setting => setting[..]), () => {
    connect()
    scenario()
  })
}

fn connect() {
  for (role, token) in [("engineer", engineer_token), ("instrument", instrument_token)] {
    expect send(role, "AUTH {token}") == "OK {role}"
  }
}

fn reconnect() {
  for role in ["engineer", "instrument"] { close(role) }
  connect()
}

// Sends a request on the named connection, which stays open. Returns the reply, which is empty if
// there wasn't one.
fn send(connection: Str, request: Str) -> Text {
  write_bytes(connection, "{request}\n", 10s).bytes().utf8_lossy().trim_end()
}

// Sets up the site, and sends a round of each of these readings, one a day from day 1.
fn set_up(plan: Plan, rounds: [Str]) {
  for command in plan.commands() { expect send("engineer", command) == "OK" }
  for i, markers in rounds {
    expect send("instrument", round(i + 1, markers)).starts_with("OK ")
  }
}

fn round(day: Int, markers: Str) -> Text { "ROUND {on_day(day)} {Plan {}.readings(markers)}" }

fn report(query: Str, prefix: Str = "") -> List<Text> {
  bench.lines_of(send("engineer", query), prefix)
}

test "references survive a power failure" {
  with_server(() => {
    expect send("engineer", "REFERENCE R2 -20.5") == "OK"
    expect send("engineer", "REFERENCE R1 1000") == "OK"

    power_loss()
    start([])
    reconnect()
    expect send("engineer", "REFERENCES")
      == "OK 2\nreference R1 level=1000.00 trusted settlement=-"
        + "\nreference R2 level=-20.50 trusted settlement=-"
  })
}

test "a malformed request is told why, and the connection stays open" {
  with_server(() => {
    expect send("engineer", "REFERENCE R1") == "ERR usage REFERENCE name level"
    expect send("engineer", "REFERENCE R/1 5") == "ERR bad name"
    for height in ["high", "1.234", "10000000.01"] {
      expect send("engineer", "REFERENCE R1 {height}") == "ERR bad height of R1"
    }

    expect send("engineer", "REFERENCES") == "OK 0"
  })
}

test "a line that isn't a command closes the connection, and the lines after it aren't run" {
  with_server(() => {
    reply = write_bytes("engineer", "HELLO\nREFERENCE R1 0\n", 1s)
    expect reply.bytes() == "ERR unknown command\n"
    expect reply.is_closed()

    reconnect()
    expect send("engineer", "REFERENCES") == "OK 0"
  })
}

test "a shutdown doesn't wait for an idle client" {
  with_server(() => {
    expect send("engineer", "REFERENCES") == "OK 0"
    since = checkpoint()
    send_sigterm()
    expect since.exit_codes() == [0]
    expect checkpoint().at - since.at < 1000
  })
}

test "without a token, nothing is run" {
  with_server(() => {
    first_line = each("REFERENCES", "AUTH", "AUTH ", "AUTH wrong", engineer_token)
    reply = write_bytes("stranger", "{first_line}\nREFERENCE R1 0\n", 1s)
    expect reply.bytes() == "ERR denied token\n"
    expect reply.is_closed()
    expect send("engineer", "REFERENCES") == "OK 0"
  })
}

test "each role is kept to its own commands" {
  with_server(() => {
    expect send("instrument", "REFERENCE R1 0") == "ERR denied instrument"
    expect send("instrument", "REFERENCES") == "ERR denied instrument"
    for request in [
      "ALERT b - settlement=5 rate=- tilt=- days=-",
      "UNALERT b -",
      "ALERTS b",
      "FORECAST b",
      "DISCARD A 2020-01-01T00:00:00Z",
    ] {
      expect send("instrument", request) == "ERR denied instrument"
    }

    expect send("engineer", "ROUND 2020-01-01T00:00:00Z") == "ERR denied engineer"
    expect send("instrument", "ROUND 2020-01-01T00:00:00Z").starts_with("OK unusable")
    expect send("engineer", "REFERENCES") == "OK 0"
  })
}

test "the server doesn't start if both roles have the same token" {
  with_server(() => {
    send_sigterm()
    since = checkpoint()
    start(["INSTRUMENT_TOKEN={engineer_token}"])
    expect since.exit_codes() == [2]
  })
}

// ## Rounds

const one_marker = Plan { limits: "settlement=10 rate=5 tilt=2", markers: "A" }

// A round goes on after its connection is lost, and could otherwise land between two reads.
fn send_round_through_faults(request: Str) -> Text {
  reply = simulate(() => send("instrument", request))
  if not reply.starts_with("OK") { wait(1m) }
  reply
}

test "whatever fails, an acknowledged round is kept, and a resent one counts once" {
  with_server(() => {
    set_up(one_marker, ["A=500"])
    reply = send_round_through_faults(round(2, "A=488"))

    reconnect()
    kept = column(report("HISTORY A"), "settlement")
    expect kept == ["0.00", "12.00"] or (kept == ["0.00"] and not reply.starts_with("OK"))
    expect send("engineer", "ROUNDS").starts_with("OK {kept.size}\n")

    expect send("instrument", round(2, "A=488")).starts_with("OK exceeded ")
    power_loss()
    start([])
    reconnect()
    expect column(report("HISTORY A"), "settlement") == ["0.00", "12.00"]
  })
}

test "a round that can't be saved isn't acknowledged or shown" {
  with_server(() => {
    set_up(one_marker, ["A=500"])
    set_disk_fault(:full)
    expect send("instrument", round(2, "A=499")) == "ERR down storage"
    expect column(report("HISTORY A"), "settlement") == ["0.00"]
  })
}

test "a round that's cut off in the middle of a height isn't recorded" {
  with_server(() => {
    set_up(one_marker, ["A=500"])
    _ = write_bytes("instrument", "ROUND {on_day(2)} R1=0 R2=0 R3=0 A=49", 1s)
    reconnect()
    wait(1s)
    expect send("engineer", "ROUNDS").starts_with("OK 1\n")
  })
}

test "a command that's rejected partway changes nothing" {
  with_server(() => {
    for request in ["STAGE one 2020-01-01T00:00:00Z 3", "STAGE two 2020-02-01T00:00:00Z 6"] {
      expect send("engineer", request) == "OK"
    }

    expect send("engineer", "STAGE one 2020-02-01T00:00:00Z 3") == "ERR conflict two"
    expect send("engineer", "STAGES").starts_with("OK 2\n")
  })
}

test "a round, its resend and a replacement can arrive in any order" {
  with_server(() => {
    set_up(one_marker, ["A=500"])
    expect send("second", "AUTH {instrument_token}") == "OK instrument"
    (first, second, replaced) = simulate(
      only: [],
      () => tasks.all(
        () => send("instrument", round(2, "A=650")),
        () => send("second", round(2, "A=650")),
        () => send("engineer", "REPLACE A {on_day(1) + 12h}"),
      ),
    )
    expect first.starts_with("OK ") and second == first and replaced == "OK"

    expect send("instrument", round(3, "A=649")).starts_with("OK safe ")
    expect column(report("HISTORY A"), "settlement") == ["0.00", "0.00", "1.00"]
  })
}

test "a late replacement corrects a wall for good, and leaves the verdicts as they were" {
  with_server(() => {
    plan = Plan {
      references: [1000, 2000, 3000],
      limits: "settlement=50 rate=5 tilt=2",
      markers: "A@0 B@4",
    }

    set_up(plan, [])
    for (day, markers) in [
      (1, "A=0 B=0"),
      (4, "A=-3 B=-3"),
      (13, "A=-12"),
      (14, "A=-13 B=40"),
      (16, "A=-15 B=38"),
    ] {
      expect send("instrument", "ROUND {on_day(day)} {plan.readings(markers)}").starts_with("OK ")
    }

    expect send("engineer", "REPLACE B 2026-01-14T00:00:00Z") == "OK"
    shown = send("engineer", "SHOW b")
    expect shown.lines()[3]
      == "wall north differential=0.00 tilt=0.00 ratio=0 at=2026-01-16T00:00:00.000Z"

    power_loss()
    start([])
    reconnect()
    expect send("engineer", "SHOW b") == shown
    expect send("engineer", "ROUNDS").lines()[4..].map(line => line.contains(" exceeded "))
      == [true, true]
  })
}

test "a span that a wall kept survives a power failure" {
  with_server(() => {
    rounds = ["A=0 B=0 C=0", "A=0 B=-12 C=-12"]
    set_up(Plan { limits: "settlement=25 rate=20 tilt=2", markers: "A@0 B@4 C@8 M" }, rounds)
    expect send("engineer", "WALL north A@0 M@2 B@4 C@8") == "OK"
    expect send("instrument", round(3, "A=0 M=0 B=-12 C=-12")).starts_with("OK exceeded ")

    power_loss()
    start([])
    reconnect()
    expect send("engineer", "SHOW b").lines()[9..]
      == ["wall north:A:B differential=12.00 tilt=3.00 ratio=1:333 at=2026-01-03T00:00:00.000Z"]
  })
}

test "a replacement can be withdrawn as a round arrives, and stays so after a power failure" {
  with_server(() => {
    rounds = ["A=0 B=0", "A=-2.1 B=0", "A=-20 B=0"]
    set_up(Plan { limits: "settlement=10 rate=2 tilt=2", markers: "A@0 B@4" }, rounds)
    expect send("engineer", "REPLACE A 2026-01-03T00:00:00Z") == "OK"
    expect send("instrument", "UNREPLACE A 2026-01-03T00:00:00Z") == "ERR denied instrument"
    (fourth, withdrawn) = simulate(
      only: [],
      () => tasks.all(
        () => send("instrument", round(4, "A=-20 B=0")),
        () => send("engineer", "UNREPLACE A 2026-01-03T00:00:00Z"),
      ),
    )
    expect fourth.starts_with("OK ") and withdrawn == "OK"

    power_loss()
    start([])
    reconnect()
    shown = send("engineer", "SHOW b")
    expect shown.lines()[1].starts_with("marker A settlement=20.00 rate=0.00 acceleration=-17.90 ")
    expect shown.lines()[3].starts_with("wall north differential=-20.00 tilt=-5.00 ")
    expect send("engineer", "STATUS").lines()[1].starts_with("site exceeded ")
    expect not send("engineer", "REPORT b").contains("replaced")
  })
}

// With these, every round counts as recent.
const never_stale: List<Text> = ["--listen", "127.0.0.1:8090", "--stale-after", "100000h"]

// A's third reading is wild.
const wild_shot: [Str] = ["A=0 B=0", "A=-1 B=0", "A=-16 B=0", "A=-3 B=0"]
const discard_shot = "DISCARD A 2026-01-03T00:00:00Z"

test "whatever fails, an acknowledged discard is kept, and it can be sent again after a restart" {
  set_time_limit(120s)
  with_server(() => {
    start(never_stale)
    reconnect()
    set_up(Plan {}, wild_shot)
    reply = simulate(() => send("engineer", discard_shot))
    if reply != "OK" { wait(1m) }

    reconnect()
    if report("REPORT b", "  discarded ").size == 1 {
      expect column(report("HISTORY A"), "settlement") == ["0.00", "1.00", "3.00"]
    } else {
      expect reply != "OK"
        and column(report("HISTORY A"), "settlement") == ["0.00", "1.00", "16.00", "3.00"]
      expect send("engineer", discard_shot) == "OK"
    }

    power_loss()
    start([])
    reconnect()
    expect send("engineer", "STATUS") == "OK 1\nsite safe round={on_day(4)} stage=-"
    expect send("engineer", discard_shot) == "OK"
    expect column(report("HISTORY A"), "settlement") == ["0.00", "1.00", "3.00"]
    expect report("REPORT b", "  discarded ").size == 1
  })
}

test "two engineers can discard a shot as its round is resent and the next arrives" {
  with_server(() => {
    set_up(Plan {}, wild_shot)
    expect send("second", "AUTH {engineer_token}") == "OK engineer"
    (resent, one, other) = simulate(
      only: [],
      () => tasks.all(
        () => {
          expect send("instrument", round(5, "A=-4 B=0")).starts_with("OK safe ")
          send("instrument", round(3, "A=-16 B=0"))
        },
        () => send("engineer", discard_shot),
        () => send("second", discard_shot),
      ),
    )
    expect resent.starts_with("OK exceeded ") and one == "OK" and other == "OK"
    expect column(report("HISTORY A"), "settlement") == ["0.00", "1.00", "3.00", "4.00"]
    expect report("REPORT b", "  discarded ").size == 1
  })
}

test "a forecast follows a replacement and a discard, and goes on from them after a restart" {
  with_server(() => {
    set_up(Plan {}, ["A=0 B=0", "A=-2 B=0", "A=-4 B=0", "A=-20 B=0", "A=50 B=0", "A=48 B=0"])
    for (command, forecast) in [
      ("REPLACE A {on_day(5)}", "settlement=22.00 trend=5.50 due=0"),
      ("DISCARD A {on_day(4)}", "settlement=6.00 trend=2.00 due=9"),
    ] {
      expect send("engineer", command) == "OK"
      expect report("FORECAST b")[0] == "marker A {forecast} at={on_day(6)}"
    }

    queries = ["FORECAST b", "SHOW b", "REPORT b"]
    before = queries.map(query => report(query))
    start([])
    reconnect()
    expect queries.map(query => report(query)) == before

    if each(true, false) {
      expect send("engineer", "UNREPLACE A {on_day(5)}") == "OK"
      expect report("FORECAST b")[0]
        == "marker A settlement=-48.00 trend=-9.60 due=- at={on_day(6)}"
      expect report("SHOW b", "wall ")
        == ["wall north differential=48.00 tilt=4.80 ratio=1:208 at={on_day(6)}"]
    } else {
      expect send("instrument", round(7, "A=46 B=0")).starts_with("OK safe ")
      expect report("FORECAST b")[0] == "marker A settlement=8.00 trend=2.00 due=8 at={on_day(7)}"
    }
  })
}

test "whatever fails, a reference's new height is in the report once, and stays after a restart" {
  set_time_limit(120s)
  with_server(() => {
    set_up(Plan {}, ["A=0 B=0"])
    _ = send("instrument", round(10, "A=-24 B=-24"))
    changes = [1, 2, 3].map(n => "  reference R{n} level=20.00 was=0.00 after={on_day(10)}")
    reply = simulate(() => send("engineer", "REFERENCE R1 20"))
    if reply != "OK" { wait(1m) }

    reconnect()
    is_kept = send("engineer", "REFERENCES").contains("R1 level=20.00")
    expect is_kept or reply != "OK"
    expect report("REPORT b", "  reference ") == changes[..if is_kept { 1 } else { 0 }]

    for n in [1, 2, 3, 3] { expect send("engineer", "REFERENCE R{n} 20") == "OK" }
    power_loss()
    start([])
    reconnect()
    expect send("engineer", "REPORT b").starts_with("OK 5\n")
    expect report("REPORT b", "  reference ") == changes
  })
}

test "two engineers can send a new height as a round arrives, and it's listed once" {
  with_server(() => {
    set_up(Plan {}, ["A=0 B=0"])
    expect send("second", "AUTH {engineer_token}") == "OK engineer"
    (judged, one, other) = simulate(
      only: [],
      () => tasks.all(
        () => send("instrument", round(2, "A=0 B=0")),
        () => send("engineer", "REFERENCE R1 20"),
        () => send("second", "REFERENCE R1 20"),
      ),
    )
    expect one == "OK" and other == "OK"

    // R1 doesn't agree if its new height came first.
    after = on_day(if judged.starts_with("OK unusable ") { 1 } else { 2 })
    expect report("REPORT b", "  reference ")
      == ["  reference R1 level=20.00 was=0.00 after={after}"]
  })
}

test "thresholds survive a power failure, and follow their stages" {
  with_server(() => {
    set_up(Plan {}, [])
    for (stage, day) in [("one", 2), ("two", 4), ("three", 6)] {
      expect send("engineer", "STAGE {stage} {on_day(day)} 3") == "OK"
    }

    expect send("engineer", "ALERT b three settlement=10 rate=- tilt=- days=-") == "OK"
    expect send("engineer", "ALERT b one settlement=2 rate=- tilt=- days=-") == "OK"
    power_loss()
    start(never_stale)
    reconnect()
    three = "levels three settlement=10.00 rate=- tilt=- days=-"
    expect send("engineer", "ALERTS b")
      == "OK 2\nlevels one settlement=2.00 rate=- tilt=- days=-\n{three}"

    for i, (height, verdict) in [
      (0, "safe"),
      (-2, "safe"),
      (-3, "alert"),
      (-4, "alert"),
      (-5, "alert"),
      (-6, "safe"),
    ] {
      expect send("instrument", round(i + 1, "A={height} B=0")).starts_with("OK {verdict} ")
    }

    sixth = on_day(6)
    expect send("engineer", "STAGE three {on_day(7)} 3") == "OK"
    expect send("engineer", "STATUS")
      == "OK 2\nsite alert round={sixth} stage=two\nalert b A settlement=6.00 level=2.00 at={sixth}"

    expect send("engineer", "RETIRE one") == "OK"
    expect send("engineer", "STATUS") == "OK 1\nsite safe round={sixth} stage=two"
    expect send("engineer", "ALERTS b") == "OK 1\n{three}"
  })
}

test "thresholds can be given as a round arrives and their stage is retired" {
  with_server(() => {
    set_up(one_marker, ["A=500"])
    stage = "STAGE dig {on_day(1)} 3"
    expect send("engineer", stage) == "OK"
    expect send("second", "AUTH {engineer_token}") == "OK engineer"
    (judged, given, retired) = simulate(
      only: [],
      () => tasks.all(
        () => send("instrument", round(2, "A=498")),
        () => send("engineer", "ALERT b dig settlement=1 rate=- tilt=- days=-"),
        () => send("second", "RETIRE dig"),
      ),
    )
    expect (given == "OK" or given == "ERR missing dig") and retired == "OK"

    was_recorded = send("engineer", "REPORT b").contains("  alert b A settlement=2.00 ")
    expect judged.starts_with(if was_recorded { "OK alert " } else { "OK safe " })
    if was_recorded { expect given == "OK" }

    expect send("engineer", stage) == "OK"
    expect send("engineer", "ALERTS b") == "OK 0"
  })
}

test "an instrument may be quiet for hours, and the site is stale meanwhile" {
  with_server(() => {
    set_up(one_marker, ["A=500"])
    expect send("instrument", "ROUND {Clock.now()} R1=0 R2=0 A=500 R3=0").starts_with("OK safe ")
    expect send("engineer", "STATUS").starts_with("OK 1\nsite safe ")

    wait(3h, jumps: 10)
    expect send("engineer", "STATUS").starts_with("OK 2\nsite stale ")
    expect send("instrument", round(1, "A=500")).starts_with("OK safe ")
  })
}

test "the flags set how far a reference may be off, and how soon the site is stale" {
  with_server(() => {
    set_up(one_marker, ["A=500"])
    send_sigterm()
    start(["--listen", "127.0.0.1:8090", "--tolerance", "0.5", "--stale-after", "10m"])
    reconnect()
    for (off, verdict) in [("0.51", "unusable"), ("0.5", "safe")] {
      expect send("instrument", "ROUND {Clock.now()} R1=0 R2=0 A=500 R3={off}")
        .starts_with("OK {verdict} ")
    }

    wait(9m, jumps: 10)
    expect send("engineer", "STATUS").starts_with("OK 1\nsite safe ")
    wait(2m, jumps: 10)
    expect send("engineer", "STATUS").starts_with("OK 2\nsite stale ")
  })
}

// ## Catching up in several changes

// Work takes no time in a scene, so this is how to have each span take a change of its own.
fn main_with_no_time_to_catch_up() -> u8 {
  run(catch_up_time: 0s) catch _ { return 1 }
  0
}

// Sets up a wall after three rounds, so that the next has to catch up on its three spans. B was
// replaced before the second round, which the server hasn't been told.
fn with_new_wall(scenario: fn()) {
  settings = server_settings.map(setting => setting[..])
  scenarios.run(main_with_no_time_to_catch_up, settings: settings, () => {
    connect()
    rounds = ["A=0 B=0 C=0", "A=-1 B=40 C=-3", "A=-2 B=38"]
    set_up(Plan { limits: "settlement=99 rate=99 tilt=2", markers: "A B C" }, rounds)
    expect send("engineer", "WALL north A@0 B@4 C@8") == "OK"
    scenario()
  })
}

const fourth_round = round(4, "A=-3 B=36 C=-8")
const fourth_reply = "OK exceeded shift=0.00 moved=- exceeded=2 unread=0 ignored=0"
const replace_b = "REPLACE B 2026-01-02T00:00:00Z"

// Each change then takes a second, and the round takes four.
fn start_fourth_round_on_slow_disk(wait_for: Duration) {
  set_disk_fault(:slow(1s))
  expect write_bytes("instrument", "{fourth_round}\n", wait_for).bytes().is_empty()
}

test "whatever fails while a round catches up, it counts once and the wall is right" {
  set_time_limit(120s)
  with_new_wall(() => {
    reply = send_round_through_faults(fourth_round)

    reconnect()
    if send("engineer", "ROUNDS").starts_with("OK 4\n") {
      expect column(report("SHOW b", "wall "), "differential") == ["5.00", "-39.00", "44.00"]
    } else {
      expect not reply.starts_with("OK")
      expect column(report("SHOW b", "wall "), "differential") == ["2.00", "-40.00", "43.00"]
    }

    expect send("instrument", fourth_round) == fourth_reply
    expect column(report("SHOW b", "wall "), "differential") == ["5.00", "-39.00", "44.00"]
    expect column(report("HISTORY A"), "settlement") == ["0.00", "1.00", "2.00", "3.00"]
  })
}

test "a round that's resent while the first is still catching up counts once" {
  with_new_wall(() => {
    start_fourth_round_on_slow_disk(each(0.5s, 1.5s, 2.5s, 3.5s))
    reconnect()
    expect send("instrument", fourth_round) == fourth_reply
    expect column(report("SHOW b", "wall "), "differential") == ["5.00", "-39.00", "44.00"]
    expect column(report("HISTORY A"), "settlement") == ["0.00", "1.00", "2.00", "3.00"]
  })
}

test "after a crash between a round's changes, a replacement corrects what was saved" {
  with_new_wall(() => {
    start_fourth_round_on_slow_disk(each(1.5s, 2.5s))
    if each(true, false) { kill() } else { power_loss() }
    set_disk_fault(:ok)
    start([])
    reconnect()
    expect send("engineer", "ROUNDS").starts_with("OK 3\n")

    expect send("engineer", replace_b) == "OK"
    expect send("instrument", fourth_round).starts_with("OK safe ")
    expect column(report("SHOW b", "wall "), "differential") == ["5.00", "2.00", "1.00"]
  })
}

test "a write that comes between a round's changes counts in that round" {
  (request, verdict, expected) = each(
    (replace_b, "safe", "5.00 2.00 1.00"),
    ("WALL north C@0 A@8", "safe", "-5.00"),
    ("WALL north B@0 A@4 C@8", "exceeded", "44.00 39.00 5.00"),
    ("RETIRE north", "incomplete", ""),
    ("DISCARD B 2026-01-01T00:00:00Z", "safe", "5.00 2.00 1.00"),
  )

  with_new_wall(() => {
    start_fourth_round_on_slow_disk(each(0.5s, 1.5s, 2.5s))
    expect send("engineer", request) == "OK"
    expect write_bytes("instrument", "", 10s).bytes().starts_with("OK {verdict} ")
    expect column(report("SHOW b", "wall "), "differential").join(" ") == expected
  })
}

test "two rounds can catch up at once, and the earlier is refused if it finishes second" {
  with_new_wall(() => {
    expect send("second", "AUTH {instrument_token}") == "OK instrument"
    (fourth, fifth, replaced) = simulate(
      only: [],
      () => tasks.all(
        () => send("instrument", fourth_round),
        () => send("second", round(5, "A=-4 B=33 C=-12")),
        () => send("engineer", replace_b),
      ),
    )
    expect fifth.starts_with("OK ") and replaced == "OK"
    expect column(report("SHOW b", "wall "), "differential") == ["8.00", "4.00", "2.00"]

    if fourth == "ERR late {on_day(5)}" {
      expect column(report("HISTORY A"), "settlement") == ["0.00", "1.00", "2.00", "4.00"]
    } else {
      expect fourth.starts_with("OK ")
      expect column(report("HISTORY A"), "settlement") == ["0.00", "1.00", "2.00", "3.00", "4.00"]
    }
  })
}
