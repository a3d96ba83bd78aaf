// These tests play a site whose true heights are known, and compare the server's figures with them.
import ./bench { Bench, column, on_day, Plan }
import ./units { Mm }

type ReferenceIndex = Int where 0 <= it < 5
type MarkerIndex = Int where 0 <= it < 3

type Event =
  | bump(hundredths: i16)
  | move_or_return(ReferenceIndex)
  | sink(MarkerIndex, hundredths: i8)
  | replace(MarkerIndex, hundredths: i16)
  | hide(point: u8)

// Some things happen, and then the instrument measures. It may be knocked before one of its shots.
data Turn { events: List<Event>, knocked_before: u8? }

data TrueMarker {
  height: Mm = 0,
  settlement: Mm? = none,  // What the server should say, once the marker has been measured.
  unseen: Mm = 0,          // How far it has sunk since it was last measured.
  is_new: Bool = false,
}

data World {
  instrument: Mm = 0,
  has_moved: [Bool; 5] = [false; 5],
  markers: List<TrueMarker> = List.filled(3, TrueMarker {}),
  hidden: Set<Text> = Set(),
  replacements: List<Text> = [],  // The requests that the engineer has yet to send.
}

const shots = ["R1", "R2", "R3", "R4", "R5", "M0", "M1", "M2", "R1", "R2", "R3", "R4", "R5"]

const five_references = Plan {
  references: [1000, 2000, 3000, 4000, 5000],
  limits: "settlement=1 rate=1 tilt=0.2",
  markers: "M0@0 M1@4 M2@9",
}

fn World.apply(edit self, event: Event, at: Moment) {
  match event {
    :bump(hundredths) => @instrument += Mm.units(hundredths)
    :move_or_return(index) => @has_moved[index] = not @has_moved[index]
    :sink(index, hundredths) => {
      @markers[index].height -= Mm.units(hundredths)
      @markers[index].unseen += Mm.units(hundredths)
    }
    :replace(index, hundredths) => {
      @markers[index].height += Mm.units(hundredths)
      @markers[index].is_new = true
      @replacements.push("REPLACE M{index} {at}")
    }
    :hide(point) => _ = @hidden.add(shots[point % 8])
  }
}

// Each reference moves by its own amount, and a knock is larger than any. References that moved in
// step with each other, or with a knock, couldn't be told from ones that held.
fn World.measure(edit self, knocked_before: u8?) -> Text {
  var readings = ""
  for i, point in shots {
    if knocked_before is some(n) and n % 13 == i { @instrument += 100 }
    number = point[1..].to_int() else panic("each point is numbered")
    height = if point.starts_with("M") {
      @markers[number].height
    } else {
      Mm(number * 1000 - if @has_moved[number - 1] { number * 5 } else { 0 })
    }

    if not @hidden.has(point) { readings.add(" {point}={height - @instrument}") }
  }

  readings
}

fn TrueMarker.observe(edit self) -> Mm {
  total = if @settlement is some(earlier) {
    earlier + if @is_new { 0 } else { @unseen }
  } else {
    0
  }

  self = TrueMarker { height: @height, settlement: total }
  total
}

test "whatever is bumped, hidden or replaced, a settlement that's shown is the true one" (
  turns: List<Turn>,
) {
  var site = Bench(five_references), world = World {}, expected = List.filled(3, List<Text>())
  for n, turn in turns {
    at = on_day(1) + 1h * n
    world.hidden = Set()
    for event in turn.events { world.apply(event, at) }

    standings = site.report("REFERENCES")
    held = [0, 1, 2, 3, 4].filter(i => not world.has_moved[i] and not world.hidden.has(shots[i]))
    is_clear =
      turn.knocked_before is none and held.count(i => standings[i].contains(" trusted ")) >= 3

    reply = site.raw_round(at, world.measure(turn.knocked_before))
    if held.size < 3 { expect reply.starts_with("OK unusable ") }

    for i in 0..3 {
      was_measured = site.report("HISTORY M{i}").size > expected[i].size
      if is_clear { expect was_measured == not world.hidden.has("M{i}") }
      if was_measured { expected[i].push("{world.markers[i].observe()}") }
      if reply.starts_with("OK safe ") { expect was_measured }
    }
  }

  for request in world.replacements.reversed() { site.set_up([request]) }
  for i in 0..3 {
    expect column(site.report("HISTORY M{i}"), "settlement") == expected[i]
  }
}

// The errors are up to 1.28 mm, so that some references only just agree and others only just don't.
data NoisyRound { errors: [i8; 13], bump: i16 }

test "with noisy readings too, bumps between rounds change no report" (noisy: List<NoisyRound>) {
  var still = Bench(five_references), bumped = Bench(five_references)
  for n, round in noisy {
    var plain = "", shifted = ""
    for i, point in shots {
      true_height = if point.strip_prefix("R")?.to_int() is some(number) {
        number * 1000
      } else {
        0
      }

      height = Mm(true_height) + Mm.units(round.errors[i])
      plain.add(" {point}={height}")
      shifted.add(" {point}={height + Mm.units(round.bump)}")
    }

    _ = still.raw_round(on_day(1) + 9h * n, plain)
    _ = bumped.raw_round(on_day(1) + 9h * n, shifted)
    for query in ["STATUS", "REFERENCES", "SHOW b", "REPORT b"] {
      expect bumped.report(query) == still.report(query)
    }
  }
}

test "the most extreme heights, distances and times can all be reported" {
  var site =
    Bench(Plan { references: [], limits: "settlement=0 rate=0 tilt=0", markers: "A@0 B@0.01" })
  site.now = on_day(2_500_000)
  for i, at in [
    "0000-01-01T00:00:00Z", "0000-01-01T00:00:00.000001Z", "1970-01-01T00:00:00Z",
    "8000-01-01T00:00:00Z",
  ] {
    far = if i % 2 == 0 { 10_000_000 } else { -10_000_000 }
    for name in ["R1", "R2", "R3"] { site.set_up(["REFERENCE {name} {far}"]) }
    reply = site.send("ROUND {at} R1={-far} R2={-far} A={far} B={-far} R3={-far}")
    expect bench.field(reply, "unread") == "0"
  }

  for query in ["STATUS", "SHOW b", "REPORT b", "HISTORY A"] { expect site.report(query).size >= 3 }
  expect column(site.report("FORECAST b"), "trend") == ["27.25", "9.09"]
}
