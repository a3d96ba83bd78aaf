// Takes in a round from the instrument.
part proofs/rounds

import ./differential { Pair, Saved }
import ./figures { Figures }
import ./history
import ./leaning
import ./rejection { reject }
import ./safety
import ./settlement { Sample }
import ./state { Reading, Reference, Round, Standing, State }
import ./survey { Named, Survey }
import ./units { Level, Name, Tolerance }
import ./verdict

// Judges a round and records it. If it's already recorded, this returns the same answer again, so
// an instrument that got no reply can safely resend.
pub fn collect(edit state: State, at: Moment, readings: [Reading], tolerance: Tolerance) -> Round {
  claim if succeeds and history.is_consistent(old state) { history.is_consistent(state) }
  claim if succeeds and history.is_consistent(old state) {
    safety.new_rounds_are_judged(old state, state)
  }

  if state.rounds.get(at) is some(round) {
    if state.readings.get(at) != readings { fail reject(:conflict, "{at}") }
    return round
  }

  if state.latest_round() is some((latest, _)) and at < latest { fail reject(:late, "{latest}") }
  check_no_marker_repeats(state, readings)

  references = state.references.all().to_list()
  surveyed = survey.reduce(references, readings, tolerance)
  shift = surveyed?.shift
  var moved = List<Name>()
  if surveyed is some(found) {
    moved = judge_references(edit state, references, found, tolerance)
    add_samples(edit state, at, readings, found.levels)
  }

  proof if history.is_consistent(old state) { progress_is_kept(old state, state, at) }
  buildings = figures.of_site(state, at)
  proof if history.is_consistent(old state) { safety.figures_decide(buildings, state, at) }
  spec measured = state
  round = Round {
    verdict: verdict.judge(buildings, at, is_usable: shift is not none, is_recent: true),
    shift,
    moved,
    exceeded: buildings.sum(each => verdict.breaches(each).size),
    unread: buildings.sum(each => verdict.unread(each, at).size),
    ignored: readings.count(each => not state.has_point(each.point)),
  }

  state.rounds.insert(at, round)
  state.readings.insert(at, copy readings)
  for building in buildings { record_breaches(edit state, building, at) }
  save_progress(edit state.progress, buildings)
  prove identical(state.samples, measured.samples) and identical(state.markers, measured.markers)
  prove if history.is_consistent(old state) { history.samples_are_right(state) }
  prove if history.is_consistent(old state) { leaning.saved_progress_is_right(state) }
  round
}

fn check_no_marker_repeats(state: State, readings: [Reading]) {
  var seen = Set<Name>()
  for reading in readings {
    if state.watched_marker(reading.point) is not none and not seen.add(reading.point) {
      fail reject(:repeated, reading.point)
    }
  }
}

// Updates the standing of each reference that was read, and returns those that don't agree.
fn judge_references(
  edit state: State,
  references: [Named],
  found: Survey,
  tolerance: Tolerance,
) -> List<Name> {
  var moved = List<Name>()
  for i, (name, reference) in references {
    sighting = found.sightings[i]
    furthest = sighting.offsets.max_by(offset => (found.shift - offset).abs()) else continue
    standing: Standing = if sighting.agrees(found.shift, tolerance) { :trusted } else { :moved }
    state.references.put(name, Reference {
      ..reference,
      standing,
      settlement: found.shift - furthest,
    })

    if standing is :moved { moved.push(name) }
  }

  moved
}

fn add_samples(edit state: State, at: Moment, readings: [Reading], levels: [Level?]) {
  claim if is_ready(old state, at) { is_ready(state, at) and differ_only_at(old state, state, at) }

  for i, level in levels {
    invariant if is_ready(old state, at) {
      is_ready(state, at) and differ_only_at(old state, state, at)
    }

    if level is some(known) { add_sample(edit state, readings[i].point, at, known) }
  }
}

fn add_sample(edit state: State, point: Name, at: Moment, level: Level) {
  claim if is_ready(old state, at) { is_ready(state, at) and differ_only_at(old state, state, at) }

  marker = state.watched_marker(point) else return
  previous = state.sample_before(point, at)
  state.samples.insert(
    (point, at),
    settlement.next_sample(previous, at, level, marker.replacements),
  )
  proof if is_ready(old state, at) { sample_was_added(old state, state, point, at, previous) }
}

// This also drops the pairs that are no longer on a wall.
fn save_progress(edit saved: Saved, buildings: [Figures]) {
  claim comes_from(saved, buildings)

  saved.clear()
  for building in buildings {
    invariant comes_from(saved, buildings)

    for span in building.spans {
      invariant comes_from(saved, buildings)

      saved.put(span.pair, span.progress)
    }
  }
}

// A breach that stands from an earlier round was recorded by that round.
fn record_breaches(edit state: State, building: Figures, at: Moment) {
  for breach in verdict.breaches(building) {
    if breach.at == at {
      state.breaches.insert((building.name, breach.subject, breach.measure.name, at), breach)
    }
  }
}
