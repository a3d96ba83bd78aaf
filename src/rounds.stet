// Takes in a round from the instrument.
import ./datum { Shot, Sighting }
import ./figures { Figures }
import ./rejection { reject }
import ./settlement
import ./state { Reading, Reference, Round, State }
import ./units { Level, Name, Offset, Tolerance }
import ./verdict

// Judges a round and records it. If it's already recorded, this returns the same answer again, so
// an instrument that got no reply can safely resend.
pub fn collect(edit state: State, at: Moment, readings: [Reading], tolerance: Tolerance) -> Round {
  if state.rounds.get(at) is some(round) {
    if state.readings.get(at) != readings { fail reject(:conflict, "{at}") }
    return round
  }

  if state.latest_round() is some((latest, _)) and at < latest { fail reject(:late, "{latest}") }
  check_no_marker_repeats(state, readings)

  sightings = sight_references(state, readings)
  shift = datum.find_shift(sightings.values(), tolerance)
  var moved = List<Name>()
  if shift is some(found) {
    moved = judge_references(edit state, sightings, found, tolerance)
    shots = readings.map(reading => Shot {
      height: reading.height,
      is_anchor: sightings.get(reading.point)?.is_trusted == true and not moved.has(reading.point),
    })

    for i, level in datum.levels(shots, found) {
      if level is some(known) { add_sample(edit state, readings[i].point, at, known) }
    }
  }

  buildings = figures.of_site(state, at)
  round = Round {
    verdict: verdict.judge(buildings, at, is_usable: shift is not none, is_recent: true),
    shift,
    moved,
    exceeded: buildings.sum(each => verdict.breaches(each).size),
    unread: buildings.sum(each => verdict.unread(each, at).size),
    ignored: readings.count(each => not state.has_point(each.point)),
  }

  state.rounds.insert(at, round)
  state.readings.insert(at, copy readings)
  for building in buildings { record_breaches(edit state, building, at) }
  save_progress(edit state, buildings)
  round
}

fn check_no_marker_repeats(state: State, readings: [Reading]) {
  var seen = Set<Name>()
  for reading in readings {
    if state.watched_marker(reading.point) is not none and not seen.add(reading.point) {
      fail reject(:repeated, reading.point)
    }
  }
}

fn sight_references(state: State, readings: [Reading]) -> Map<Name, Sighting> {
  var sightings = Map<Name, Sighting>()
  for (name, reference) in state.references.all().to_list() {
    own = readings.filter(reading => reading.point == name)
    offsets: List<Offset> = own.map(reading => reading.height - reference.level)
    sightings[name] = Sighting { is_trusted: reference.standing is :trusted, offsets }
  }

  sightings
}

// Updates the standing of each reference that was read, and returns those that don't agree.
fn judge_references(
  edit state: State,
  sightings: Map<Name, Sighting>,
  shift: Offset,
  tolerance: Tolerance,
) -> List<Name> {
  var moved = List<Name>()
  for name, sighting in sightings {
    furthest = sighting.offsets.max_by(offset => (shift - offset).abs()) else continue
    edit reference = state.references.get_to_edit(name) else panic("each sighting has a reference")
    reference.settlement = shift - furthest
    reference.standing = if sighting.agrees(shift, tolerance) { :trusted } else { :moved }
    if reference.standing is :moved { moved.push(name) }
  }

  moved
}

fn add_sample(edit state: State, point: Name, at: Moment, level: Level) {
  marker = state.watched_marker(point) else return
  sample = settlement.next_sample(state.sample_as_of(point, at), at, level, marker.replacements)
  state.samples.insert((point, at), sample)
}

// This also drops the pairs that are no longer on a wall.
fn save_progress(edit state: State, buildings: [Figures]) {
  state.progress.clear()
  for building in buildings {
    for span in building.spans { state.progress.put(span.pair, span.progress) }
  }
}

// A breach that stands from an earlier round was recorded by that round.
fn record_breaches(edit state: State, building: Figures, at: Moment) {
  for breach in verdict.breaches(building) {
    if breach.at == at {
      state.breaches.insert((building.name, breach.subject, breach.measure.name, at), breach)
    }
  }
}
