// Takes in a round from the instrument.
part proofs/rounds

import server/store
import ./datum { Sighting }
import ./differential { Pair, Saved }
import ./figures { Figures }
import ./history
import ./judgment { Judgment }
import ./leaning
import ./rejection { reject }
import ./safety
import ./settlement { Sample }
import ./state { Breaches, Reading, Reference, Round, Standing, State }
import ./survey { Named, Survey }
import ./units { Elevation, Mm, Name, Offset, Tolerance }
import ./verdict { Finding }

spec fn is_read_once(i: Int, readings: [Reading]) -> Bool {
  0 <= i < readings.size and every j, it in readings { j == i or it.point != readings[i].point }
}

// The samples at this time are just the readings that were given an elevation, of the watched
// markers that were read once.
spec fn has_samples(
  state: State,
  at: Moment,
  readings: [Reading],
  elevations: [Elevation?],
) -> Bool {
  elevations.size <= readings.size
    and (every i, elevation in elevations {
      if elevation is not none
          and state.markers.row(readings[i].point)?.is_retired == false
          and is_read_once(i, readings) {
        state.samples.row((readings[i].point, at))?.elevation == elevation
      }
    })
    and every marker: Name {
      if state.samples.row((marker, at)) is some(sample) {
        state.markers.row(marker)?.is_retired == false and any i, elevation in elevations {
          readings[i].point == marker
            and elevation == sample.elevation
            and is_read_once(i, readings)
        }
      }
    }
}

// A reference keeps its surveyed height. If it was read, it's now trusted exactly when it agreed.
spec fn is_judged(now: Reference?, was: Named, readings: [Reading], low: Mm, high: Mm) -> Bool {
  reference = now else return false
  if every reading in readings { reading.point != was.0 } { return reference == was.1 }
  reference.surveyed_height == was.1.surveyed_height
    and (reference.standing is :trusted) == survey.reads_within(was, readings, low, high)
}

// What's saved is what the survey found, and an unusable round changes no marker or reference.
spec fn is_measured(
  was: State,
  now: State,
  at: Moment,
  readings: [Reading],
  tolerance: Tolerance,
  shift: Offset?,
) -> Bool {
  references = was.references.entries()
  found = survey.reduce(references, readings, tolerance)
    else return shift is none
      and identical(now.samples, was.samples)
      and identical(now.references, was.references)
  shift == found.shift
    and has_samples(now, at, readings, found.elevations)
    and every it in references {
      is_judged(
        now.references.row(it.0),
        it,
        readings,
        found.shift - tolerance,
        found.shift + tolerance,
      )
    }
}

// Judges a round and records it. If it's already recorded, this returns the same answer again, so
// an instrument that got no reply can safely resend.
pub fn collect(edit state: State, at: Moment, readings: [Reading], tolerance: Tolerance) -> Round {
  claim if succeeds {
    state.rounds.row(at) == result and state.readings.row(at) == readings
  }

  claim history.keeps_rounds(old state, state)
  claim every name: Name {
    state.references.row(name)?.surveyed_height == (old state).references.row(name)?.surveyed_height
  }

  // A round that's sent again changes nothing.
  claim if (old state).rounds.row(at) is not none {
    identical(state, old state) and succeeds == (state.readings.row(at) == readings)
  }

  // Any other is accepted unless it's late, whatever its readings are.
  claim if (old state).rounds.row(at) is none {
    fails == any time: Moment { time > at and (old state).rounds.row(time) is not none }
  }

  claim if succeeds and history.is_consistent(old state) and (old state).rounds.row(at) is none {
    is_measured(old state, state, at, readings, tolerance, result.shift)
  }

  claim if succeeds and history.is_consistent(old state) {
    history.is_consistent(state) and safety.new_rounds_are_judged(old state, state)
  }

  if first_result(state, at, readings) is some(round) { return round }
  if state.latest_round() is some((latest, _)) and at < latest { fail reject(:late, "{latest}") }

  measurement = measure(edit state, at, readings, tolerance)
  proof if history.is_consistent(old state) { progress_is_kept(old state, state, at) }
  spec measured = state

  judged = judgment.of_site(state, at, is_usable: measurement.shift is not none, is_recent: true)
  round = summarize(state, at, readings, measurement, judged)
  record(edit state, at, round, readings, judged)
  prove identical(state.samples, measured.samples) and identical(state.markers, measured.markers)
  proof safety.records_change_no_alert(measured, state, at)
  prove if history.is_consistent(old state) { history.samples_are_right(state) }
  prove if history.is_consistent(old state) { leaning.saved_progress_is_right(state) }
  round
}

// Returns what was made of the round if it has been sent before, and refuses a different one at the
// same time.
fn first_result(state: State, at: Moment, readings: [Reading]) -> Round? {
  round = try state.rounds.get(at)
  if state.readings.get(at) != readings { fail reject(:conflict, "{at}") }
  round
}

// ## Measuring

// The shift is none if the round is unusable. `moved` has the references that didn't agree.
data Measurement { shift: Offset? = none, moved: List<Name> = [] }

// Saves what the round shows of the references and the markers.
fn measure(
  edit state: State,
  at: Moment,
  readings: [Reading],
  tolerance: Tolerance,
) -> Measurement {
  references = state.references.all().to_list()
  found = survey.reduce(references, readings, tolerance) else return Measurement {}
  moved = judge_references(edit state.references, references, found, tolerance)
  add_samples(edit state, at, readings, found.elevations)
  Measurement { shift: found.shift, moved }
}

// Updates the standing of each reference that was read, and returns those that don't agree.
fn judge_references(
  edit saved: store.Table<Name, Reference>,
  references: [Named],
  found: Survey,
  tolerance: Tolerance,
) -> List<Name> {
  proved require identical(references, saved.entries()), found.sightings.size == references.size
  claim every i, it in references {
    takes_standing(saved.row(it.0), it.1, found.sightings[i], found.shift, tolerance)
  }

  claim every name: Name {
    saved.row(name)?.surveyed_height == (old saved).row(name)?.surveyed_height
  }

  prove every i in 0..references.size, j in 0..i { references[j].0 != references[i].0 }
  var moved = List<Name>()
  for i, (name, reference) in references {
    sighting = found.sightings[i]
    furthest = sighting.offsets.max_by(offset => (found.shift - offset).abs()) else continue
    standing: Standing = if sighting.agrees(found.shift, tolerance) { :trusted } else { :moved }
    saved.put(name, Reference { ..reference, standing, settlement: found.shift - furthest })

    if standing is :moved { moved.push(name) }
  }

  moved
}

fn add_samples(edit state: State, at: Moment, readings: [Reading], elevations: [Elevation?]) {
  require elevations.size == readings.size
  claim if has_samples(old state, at, readings, []) { has_samples(state, at, readings, elevations) }
  claim if is_ready(old state, at) { is_ready(state, at) and differ_only_at(old state, state, at) }

  // There's no telling which of a marker's two readings is right, so it gets no sample.
  repeated = repeated_points(readings)
  for i, elevation in elevations {
    point = readings[i].point
    if elevation is some(known) and not repeated.has(point) {
      add_sample(edit state, point, at, known)
    }
  }
}

fn repeated_points(readings: [Reading]) -> Set<Name> {
  claim every i, it in readings { result.has(it.point) != is_read_once(i, readings) }

  var seen = Set<Name>(), repeated = Set<Name>()
  for done, reading in readings {
    invariant every name: Name {
      seen.has(name) == any j in 0..done { readings[j].point == name }
    }

    invariant every name: Name {
      repeated.has(name)
        == any i in 0..done, j in 0..i { readings[i].point == name and readings[j].point == name }
    }

    if not seen.add(reading.point) { repeated.add(reading.point) }
  }

  repeated
}

fn add_sample(edit state: State, point: Name, at: Moment, elevation: Elevation) {
  claim if state.markers.row(point)?.is_retired == false {
    (old state).samples.row((point, at)) is none
      and state.samples.row((point, at))?.elevation == elevation
      and state.samples.differs_only_at(old state.samples, (point, at))
  } else {
    identical(state, old state)
  }

  claim if is_ready(old state, at) { is_ready(state, at) and differ_only_at(old state, state, at) }

  marker = state.watched_marker(point) else return
  previous = state.sample_before(point, at)
  state.samples.insert(
    (point, at),
    settlement.next_sample(previous, at, elevation, marker.replacements),
  )
  proof if is_ready(old state, at) { sample_was_added(old state, state, point, at, previous) }
}

// ## Recording

fn summarize(
  state: State,
  at: Moment,
  readings: [Reading],
  measurement: Measurement,
  judged: Judgment,
) -> Round {
  Round {
    verdict: judged.verdict,
    shift: measurement.shift,
    moved: measurement.moved,
    exceeded: judged.alarms.size,
    unread: judged.buildings.sum(each => verdict.unread(each, at).size),
    ignored: readings.count(each => not state.has_point(each.point)),
    alerts: judged.alerts.size,
  }
}

fn record(edit state: State, at: Moment, round: Round, readings: [Reading], judged: Judgment) {
  state.rounds.insert(at, round)
  state.readings.insert(at, copy readings)
  record_findings(edit state.breaches, judged.alarms, at)
  record_findings(edit state.alerts, judged.alerts, at)
  save_progress(edit state.progress, judged.buildings)
}

// One that stands from an earlier round was recorded by that round.
fn record_findings(edit saved: Breaches, findings: [Finding], at: Moment) {
  for Finding { building, breach } in findings {
    if breach.at == at {
      saved.insert((building, breach.subject, breach.measure.name, at), breach)
    }
  }
}

// This also drops the pairs that are no longer on a wall.
fn save_progress(edit saved: Saved, buildings: [Figures]) {
  claim comes_from(saved, buildings)

  saved.clear()
  for building in buildings {
    for span in building.spans { saved.put(span.pair, span.progress) }
  }
}
