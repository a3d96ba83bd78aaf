// The engineer's commands. Those that describe the site are here, and those that rewrite a marker's
// history are in corrections.stet. Each edits a draft of the State, which is discarded if the
// command is rejected.
import ./corrections
import ./history
import ./protocol { Setup }
import ./rejection { reject }
import ./state {
  Building, Limits, Marker, no_stage, Reference, ReferenceChange, Stage, State, Station, Thresholds,
  Wall,
}
import ./units { Height, Name }
import ./walls

const max_references = 100
const max_buildings = 100
const max_markers = 1_000
const max_places = 2_000  // the stations and kept spans of all walls together
const max_stages = 100

// If this name was a wall or a marker in use, it still is, and on the same building.
spec fn stays_watched(name: Name, was: State, now: State) -> Bool {
  (if was.walls.row(name) is some(wall) { now.walls.row(name)?.building == wall.building })
    and if was.markers.row(name) is some(marker) and not marker.is_retired {
      history.is_watched(now, name, marker.building)
    }
}

spec fn discarded_by(setup: Setup) -> (Name, Moment)? {
  if setup is :discard(marker, at) { (marker, at) } else { none }
}

pub fn apply(edit state: State, setup: Setup) {
  claim if succeeds and history.is_consistent(old state) { history.is_consistent(state) }

  // A building never loses a wall or a marker, unless the engineer retires that one by name.
  claim every name: Name {
    if succeeds and setup != :retire(name) { stays_watched(name, old state, state) }
  }

  // Nor does a wall lose a span, however it's laid out again.
  claim every name: Name {
    if succeeds
        and (old state).walls.row(name) is some(was)
        and state.walls.row(name) is some(now) {
      walls.keeps_spans(was, now)
    }
  }

  // A marker has just the replacements that were reported and not withdrawn.
  claim every name: Name, at: Moment {
    if succeeds {
      history.replacements(state, name).has(at)
        == (setup == :replace(name, at)
          or (setup != :unreplace(name, at) and history.replacements(old state, name).has(at)))
    }
  }

  // A discard takes away that one sample, and no command touches any other's elevation.
  claim if succeeds and history.is_consistent(old state) {
    history.have_same_elevations(old state.samples, state.samples, discarded_by(setup))
  }

  claim every key: (Name, Moment) {
    if succeeds {
      (state.discards.row(key) is not none)
        == (discarded_by(setup) == key or (old state).discards.row(key) is not none)
    }
  }

  // Thresholds stay as they were last given, until they're removed or their building or stage is
  // retired.
  claim every building: Name, stage: Text {
    if succeeds {
      state.thresholds.row((building, stage)) == match setup {
        :alert(name, during, thresholds) if name == building and during == stage => some(thresholds)
        :unalert(name, during) if name == building and during == stage => none
        :retire(name) if name == building or name == stage => none
        else => (old state).thresholds.row((building, stage))
      }
    }
  }

  // Giving or removing them changes nothing else.
  claim if setup is :alert(_, _, _) | :unalert(_, _) {
    identical(state, State { ..old state, thresholds: state.thresholds })
  }

  // What the rounds found of a reference stands, until it's retired or given another height.
  claim every name: Name {
    if succeeds and (old state).references.row(name) is some(was) and setup != :retire(name) {
      state.references.row(name) == was
        or (setup is :reference(named, height) and named == name and height != was.surveyed_height)
    }
  }

  claim if succeeds { history.records_reference_changes(old state, state) }

  match setup {
    :reference(name, height) => set_reference(edit state, name, height)
    :building(name, limits) => set_building(edit state, name, limits)
    :marker(name, building) => add_marker(edit state, name, building)
    :wall(name, stations) => set_wall(edit state, name, stations)
    :stage(stage) => set_stage(edit state, stage)
    :replace(marker, at) => corrections.replace_marker(edit state, marker, at)
    :unreplace(marker, at) => corrections.withdraw_replacement(edit state, marker, at)
    :discard(marker, at) => corrections.discard_reading(edit state, marker, at)
    :alert(building, stage, thresholds) => set_thresholds(edit state, building, stage, thresholds)
    :unalert(building, stage) => set_thresholds(edit state, building, stage, none)
    :retire(name) => retire(edit state, name)
  }
}

// Adds a reference, or gives one that was surveyed again its new height. Hearing its old height
// again is no reason to trust one that has moved.
fn set_reference(edit state: State, name: Name, surveyed_height: Height) {
  was = state.references.get(name)?.surveyed_height
  if was == surveyed_height { return }
  if was is none { check_unused(state, name) }
  state.references.put(name, Reference { surveyed_height })
  if state.references.size() > max_references { fail reject(:full, "references") }

  // The readings can't tell a true survey from another datum, so a report's reader has to see it.
  (latest, _) = state.latest_round() else return
  number = state.reference_changes.size()
  state.reference_changes.insert((latest, number), ReferenceChange { name, surveyed_height, was })
}

fn set_building(edit state: State, name: Name, limits: Limits) {
  if not state.buildings.has(name) { check_unused(state, name) }
  state.buildings.put(name, Building { limits })
  if state.buildings.size() > max_buildings { fail reject(:full, "buildings") }
}

// A retired marker that's added again goes on from its last sample.
fn add_marker(edit state: State, name: Name, building: Name) {
  if state.buildings.get(building)?.is_retired != false { fail reject(:missing, building) }
  if state.markers.get(name) is some(marker) and marker.building == building {
    return state.markers.put(name, Marker { ..marker, is_retired: false })
  }

  check_unused(state, name)
  state.markers.insert(name, Marker { building })
  if state.markers.size() > max_markers { fail reject(:full, "markers") }
}

fn set_wall(edit state: State, name: Name, stations: [Station]) {
  building = building_of(state, stations[0].marker)
  if state.walls.get(name)?.building != building { check_unused(state, name) }

  for i in 1..stations.size {
    Station { marker, distance } = stations[i]
    if building_of(state, marker) != building { fail reject(:bad, "building of {marker}") }
    if stations[..i].any(earlier => earlier.marker == marker) { fail reject(:repeated, marker) }
    if distance <= stations[i - 1].distance { fail reject(:bad, "distance of {marker}") }
  }

  wall = if state.walls.get(name) is some(was) {
    walls.lay_out_again(was, stations)
  } else {
    Wall { building, stations }
  }

  state.walls.put(name, wall)
  if state.walls.all().values().sum(it => it.stations.size + it.kept.size) > max_places {
    fail reject(:full, "walls")
  }
}

fn building_of(state: State, marker: Name) -> Name {
  state.watched_marker(marker)?.building else fail reject(:missing, marker)
}

fn set_stage(edit state: State, stage: Stage) {
  if state.stage_named(stage.name) is some(earlier) { state.stages.remove(earlier.start) }
  check_unused(state, stage.name)
  if state.stages.get(stage.start) is some(other) { fail reject(:conflict, other.name) }

  state.stages.insert(stage.start, stage)
  if state.stages.size() > max_stages { fail reject(:full, "stages") }
}

fn set_thresholds(edit state: State, building: Name, stage: Text, thresholds: Thresholds?) {
  if state.buildings.get(building)?.is_retired != false { fail reject(:missing, building) }
  if stage != no_stage and state.stage_named(stage) is none { fail reject(:missing, stage) }

  if thresholds is some(given) {
    state.thresholds.put((building, stage), given)
  } else {
    state.thresholds.remove((building, stage))
  }
}

// Drops the thresholds of the building or the stage that has this name.
fn forget_thresholds(edit state: State, name: Name) {
  for (building, stage) in state.thresholds.all().keys() {
    if building == name or stage == name { state.thresholds.remove((building, stage)) }
  }
}

// A marker or a building is only set aside, so that its history can still be read.
fn retire(edit state: State, name: Name) {
  claim if succeeds and history.is_consistent(old state) { history.is_consistent(state) }

  forget_thresholds(edit state, name)
  if state.references.has(name) { return state.references.remove(name) }
  if state.walls.has(name) { return state.walls.remove(name) }
  if state.stage_named(name) is some(stage) { return state.stages.remove(stage.start) }

  for (wall_name, wall) in state.walls.all().to_list() {
    if wall.stations.any(station => station.marker == name) { fail reject(:needed, wall_name) }
  }

  for (marker_name, marker) in state.markers.all().to_list() {
    if marker.building == name and not marker.is_retired { fail reject(:needed, marker_name) }
  }

  prove every other: Name {
    if state.walls.row(other) is some(wall) {
      every it in wall.stations { it.marker != name }
    }
  }

  prove every other: Name { not history.is_watched(state, other, name) }
  was_found = state.markers.update(name, marker => { marker.is_retired = true })
    or state.buildings.update(name, building => { building.is_retired = true })
  if not was_found { fail reject(:missing, name) }
}

fn check_unused(state: State, name: Name) {
  is_used = state.references.has(name)
    or state.buildings.has(name)
    or state.markers.has(name)
    or state.walls.has(name)
    or state.stage_named(name) is not none
  if is_used { fail reject(:taken, name) }
}
