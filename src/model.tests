// A slow, plain model of a whole site, written from README.md and NOTES.md. It keeps only what it
// was told, and works every figure out from the first round on. It calls none of the server's code.
import ./units { Mm }

pub data Limits { settlement: Mm, rate: Mm, tilt: Mm }

pub data Thresholds {
  settlement: Mm? = none,
  rate: Mm? = none,
  tilt: Mm? = none,
  days: Int? = none,
}

pub data Marker {
  name: Text,
  building: Text,
  is_retired: Bool = false,
  replacements: List<Moment> = [],
  discards: List<Moment> = [],
}

// Each station is a marker, and how many centimeters along the wall it is.
pub type Stations = List<(Text, Int)>

// `earlier` has each of its other layouts since it was added, with the latest last.
pub data Wall { name: Text, building: Text, stations: Stations, earlier: List<Stations> = [] }

pub data Alarm {
  building: Text,
  subject: Text,
  measure: Text,
  value: Mm,
  limit: Mm,
  at: Moment,
  is_alert: Bool = false,
}

// `elevations` has the true elevation of each marker that the round measured, until that's
// discarded. `surveys` has the references that were added or given other heights before the next
// round.
pub data Round {
  at: Moment,
  is_usable: Bool,
  elevations: Map<Text, Mm>,
  alarms: List<Alarm> = [],
  surveys: List<Survey> = [],
}

pub data Survey { reference: Text, height: Mm, was: Mm? }

pub data Stage { name: Text, start: Moment }

pub data Model {
  buildings: Map<Text, Limits> = Map(),
  markers: List<Marker> = [],
  walls: List<Wall> = [],
  stages: List<Stage> = [],                           // in order of time
  thresholds: Map<(Text, Text), Thresholds> = Map(),  // by building and stage
  rounds: List<Round> = [],                           // Each is at a whole minute.
}

const minutes_per_day = 1_440

fn minutes(from: Moment, to: Moment) -> Int { (to - from).seconds() / 60 }

fn divide_away_from_zero(hundredths: Int, divisor: Int) -> Mm {
  Mm.units(hundredths.sign() * hundredths.abs().ceil_div(divisor))
}

pub fn dash<T: Shown>(value: T?) -> Text {
  if value is some(known) { "{known}" } else { "-" }
}

pub fn Model.latest(self) -> Moment? { @rounds.last()?.at }

pub fn Model.stage_at(self, at: Moment) -> Text {
  dash(@stages.last_where(it => it.start <= at)?.name)
}

fn Model.was_replaced(self, name: Str, after: Moment, through: Moment) -> Bool {
  @markers.any(it => it.name == name and it.replacements.any(at => after < at <= through))
}

// ## Markers

// Returns false if the marker never had a sample at that time.
pub fn Model.discard(edit self, name: Str, at: Moment) -> Bool {
  edit marker = @markers.first_where(it => it.name == name) else panic("the marker exists")
  for edit round in @rounds {
    if round.at == at and round.elevations.swap_remove(name) is not none {
      marker.discards.push(at)
    }
  }

  marker.discards.has(at)
}

pub data Sample { at: Moment, elevation: Mm, settlement: Mm, is_replacement: Bool }

pub fn Model.samples(self, marker: Str, until: Moment) -> List<Sample> {
  var samples = List<Sample>()
  for round in @rounds {
    if round.at > until { break }
    elevation = round.elevations.get(marker) else continue
    var sample = Sample { at: round.at, elevation, settlement: 0, is_replacement: false }
    if samples.last() is some(last) {
      sample.is_replacement = @was_replaced(marker, last.at, round.at)
      sample.settlement = last.settlement
      if not sample.is_replacement { sample.settlement += last.elevation - elevation }
    }

    samples.push(sample)
  }

  samples
}

// The rate at the last of these samples.
pub fn rate(samples: [Sample]) -> Mm? {
  last = try samples.last()
  var rates: List<Mm> = [try measured_rate(samples)]
  if samples.find_last_where(it => it.is_replacement) is some(n) and last.at - samples[n].at < 24h {
    if rate(samples[..n]) is some(old_rate) { rates.push(old_rate) }
  }

  rates.min_by(each => -each.abs())
}

fn measured_rate(samples: [Sample]) -> Mm? {
  last = try samples.last()
  earlier = samples[..samples.size - 1]
  var rates = List<Mm>()
  if earlier.last_where(it => last.at - it.at >= 24h) is some(start) {
    sunk = (last.settlement - start.settlement).units
    rates.push(divide_away_from_zero(sunk * minutes_per_day, minutes(start.at, last.at)))
  }

  if earlier.first_where(it => last.at - it.at <= 24h) is some(start) {
    rates.push(last.settlement - start.settlement)
  }

  rates.max_by(each => each.abs())
}

// The exact acceleration at the last of these samples, as a fraction of hundredths.
pub fn acceleration(samples: [Sample]) -> (Int, Int)? {
  last = try samples.last()
  middle = try samples.last_where(it => last.at - it.at >= 24h)
  first = try samples.last_where(it => middle.at - it.at >= 24h)
  if samples.any(it => it.is_replacement and it.at > first.at) { return none }

  (early, late) = (minutes(first.at, middle.at), minutes(middle.at, last.at))
  gain = (last.settlement - middle.settlement).units * early
    - (middle.settlement - first.settlement).units * late
  (2 * gain * minutes_per_day * minutes_per_day, early * late * (early + late))
}

// The trend at the last of these samples.
pub fn trend(samples: [Sample]) -> Mm? {
  var sunk = 0, parts = 1, total = 0  // It has sunk `sunk / parts` hundredths.
  for n in reverse 1..samples.size {
    if samples[n].is_replacement or total == 7 * minutes_per_day { continue }
    length = minutes(samples[n - 1].at, samples[n].at)
    counted = min(length, 7 * minutes_per_day - total)
    if counted < length { (sunk, parts) = (sunk * length, length) }
    sunk += (samples[n - 1].elevation - samples[n].elevation).units * parts * counted / length
    total += counted
  }

  if total < minutes_per_day { return none }
  divide_away_from_zero(sunk * minutes_per_day, total * parts)
}

// The last day on which the marker would still be within its limit.
pub fn due(samples: [Sample], limit: Mm) -> Int? {
  (settlement, daily) = ((try samples.last()).settlement, try trend(samples))
  if settlement.abs() > limit { return none }
  for days in 0..=365 {
    if (settlement + daily * (days + 1)).abs() > limit { return days }
  }

  none
}

pub fn Model.forecast_line(self, marker: Str, limit: Mm) -> Text {
  samples = @samples(marker, @latest() else Moment.epoch())
  outlook = "trend={dash(trend(samples))} due={dash(due(samples, limit))}"
  last = samples.last()
  "marker {marker} settlement={dash(last?.settlement)} {outlook} at={dash(last?.at)}"
}

// ## Walls

pub data Lean { at: Moment, differential: Mm }

pub fn Model.lean(self, near: Str, far: Str, until: Moment) -> Lean? {
  both = @rounds.filter(it => it.at <= until and it.elevations.has(near) and it.elevations.has(far))
  var differential: Mm = 0
  for n in 1..both.size {
    (before, after) = (both[n - 1], both[n])
    if [near, far].any(name => @was_replaced(name, before.at, after.at)) { continue }
    differential += before.elevations[far] - after.elevations[far]
    differential -= before.elevations[near] - after.elevations[near]
  }

  Lean { at: (try both.last()).at, differential }
}

pub data Span { name: Text, lean: Lean?, tilt: Mm? }

fn Model.span(self, name: Str, near: (Text, Int), far: (Text, Int), until: Moment) -> Span {
  lean = @lean(near.0, far.0, until)
  tilt = lean.map(it => divide_away_from_zero(it.differential.units * 100, far.1 - near.1))
  Span { name, lean, tilt }
}

// Whether the two were a bay or the ends in some layout, and have been in each one since.
fn Wall.was_span(self, one: Str, other: Str) -> Bool {
  for layout in reverse @earlier {
    i = layout.find_where(it => it.0 == one) else return false
    j = layout.find_where(it => it.0 == other) else return false
    if (i - j).abs() == 1 or (i - j).abs() == layout.size - 1 { return true }
  }

  false
}

pub fn Model.spans(self, building: Str, until: Moment) -> List<Span> {
  var spans = List<Span>()
  for wall in @walls.filter(it => it.building == building) {
    Wall { name, stations, .. } = wall
    spans.push(@span(name, stations[0], stations[stations.size - 1], until))
    if stations.size == 2 { continue }
    for n in 1..stations.size {
      (near, far) = (stations[n - 1], stations[n])
      spans.push(@span("{name}:{near.0}:{far.0}", near, far, until))
    }

    for i, near in stations {
      for j, far in stations {
        if 1 < j - i < stations.size - 1 and wall.was_span(near.0, far.0) {
          spans.push(@span("{name}:{near.0}:{far.0}", near, far, until))
        }
      }
    }
  }

  spans
}

// ## Verdicts

pub fn Model.watched(self, building: Str) -> List<Marker> {
  @markers.filter(it => it.building == building and not it.is_retired)
}

// Every figure that's known now, with its limit.
fn Model.figures(self) -> List<Alarm> {
  latest = @latest() else return []
  var figures = List<Alarm>()
  for building, limits in @buildings {
    for Marker { name: subject, .. } in @watched(building) {
      samples = @samples(subject, latest)
      Sample { at, settlement, .. } = samples.last() else continue
      figure = Alarm {
        building,
        subject,
        measure: "settlement",
        value: settlement,
        limit: limits.settlement,
        at,
      }

      figures.push(figure)
      value = rate(samples) else continue
      figures.push(Alarm { ..figure, measure: "rate", value, limit: limits.rate })
      days = due(samples, limits.settlement) else continue
      figures.push(Alarm { ..figure, measure: "due", value: Mm(days) })
    }

    for span in @spans(building, latest) {
      (some(Lean { at, .. }), some(value)) = (span.lean, span.tilt) else continue
      limit = limits.tilt
      figures.push(Alarm { building, subject: span.name, measure: "tilt", value, limit, at })
    }
  }

  figures
}

pub fn Model.alarms(self) -> List<Alarm> {
  @figures().filter(it => it.measure != "due" and it.value.abs() > it.limit)
}

fn Model.in_force(self, building: Str, at: Moment) -> Thresholds {
  var thresholds = @thresholds.get((building, "-")) else Thresholds {}
  for stage in @stages.filter(it => it.start <= at) {
    thresholds = @thresholds.get((building, stage.name)) else thresholds
  }

  thresholds
}

// Every figure that's on alert now, with its threshold as its limit.
pub fn Model.alerts(self) -> List<Alarm> {
  latest = @latest() else return []
  @figures().filter_map(it => {
    thresholds = @in_force(it.building, latest)
    threshold = try match it.measure {
      "settlement" => thresholds.settlement
      "rate" => thresholds.rate
      "tilt" => thresholds.tilt
      else => thresholds.days.map(days => Mm(days))
    }

    is_on_alert = if it.measure == "due" {
      it.value < threshold
    } else {
      it.value.abs() > threshold and not (it.value.abs() > it.limit)
    }

    if is_on_alert { Alarm { ..it, limit: threshold, is_alert: true } } else { none }
  })
}

pub fn Alarm.text_of(self, number: Mm) -> Text {
  if @measure == "due" { "{number.units / 100}" } else { "{number}" }
}

pub fn Alarm.line(self) -> Text {
  (kind, bound) = if @is_alert { ("alert", "level") } else { ("exceeded", "limit") }
  numbers = "{@measure}={@text_of(@value)} {bound}={@text_of(@limit)}"
  "{kind} {@building} {@subject} {numbers} at={@at}"
}

// The watched markers that the round didn't measure.
pub fn Model.unread(self, round: Round) -> List<Marker> {
  @markers.filter(it => not it.is_retired and not round.elevations.has(it.name))
}

pub fn Model.is_unwalled(self, building: Str) -> Bool {
  @watched(building).size >= 2 and @walls.all(it => it.building != building)
}

pub fn Model.verdict(self, round: Round, age: Duration) -> Text {
  if not round.is_usable { return "unusable" }
  if not @alarms().is_empty() { return "exceeded" }
  if age > 2h { return "stale" }
  has_gaps = @buildings.any((name, _) => @watched(name).is_empty() or @is_unwalled(name))
  if has_gaps or @buildings.is_empty() or not @unread(round).is_empty() { return "incomplete" }
  if @alerts().is_empty() { "safe" } else { "alert" }
}
