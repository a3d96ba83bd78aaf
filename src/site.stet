// The engineer's commands, which describe the site. Each edits a draft of the State, which is
// discarded if the command is rejected.
import ./protocol { Setup }
import ./rejection { reject }
import ./settlement
import ./state { Building, Marker, Reference, State }
import ./units { Height, Name }

const max_references = 100
const max_buildings = 100
const max_markers = 1_000
const max_replacements = 1_000           // of one marker
const max_recalculated_samples = 10_000  // Rounds have to wait while they're rewritten.

pub fn apply(edit state: State, setup: Setup) {
  match setup {
    :reference(name, level) => set_reference(edit state, name, level)
    :building(name) => set_building(edit state, name)
    :marker(name, building) => add_marker(edit state, name, building)
    :replace(marker, at) => replace_marker(edit state, marker, at)
  }
}

// Adds a reference, or gives one that was surveyed again its new level.
fn set_reference(edit state: State, name: Name, level: Height) {
  if not state.references.has(name) { check_unused(state, name) }
  state.references.put(name, Reference { level })
  if state.references.size() > max_references { fail reject(:full, "references") }
}

fn set_building(edit state: State, name: Name) {
  state.buildings.put(name, Building {})
  if state.buildings.size() > max_buildings { fail reject(:full, "buildings") }
}

fn add_marker(edit state: State, name: Name, building: Name) {
  if not state.buildings.has(building) { fail reject(:missing, building) }
  if state.markers.get(name)?.building == building { return }

  check_unused(state, name)
  state.markers.insert(name, Marker { building })
  if state.markers.size() > max_markers { fail reject(:full, "markers") }
}

// Readings from `at` on are of the new marker. The instrument has often sent some before the
// engineer gets to say so, and those are recalculated.
fn replace_marker(edit state: State, name: Name, at: Moment) {
  var marker = state.markers.get(name) else fail reject(:missing, name)
  marker.replacements.push_unique(at)
  if marker.replacements.size > max_replacements { fail reject(:full, "replacements") }

  since =
    state.samples.all().under(name).from((name, at)).limit(max_recalculated_samples + 1).values()
  if since.size > max_recalculated_samples { fail reject(:old, "{at}") }

  var previous = state.sample_as_of(name, at - 1us)
  for stale in since {
    sample = settlement.next_sample(previous, stale.at, stale.level, marker.replacements)
    state.samples.put((name, sample.at), sample)
    previous = sample
  }

  state.markers.put(name, marker)
}

fn check_unused(state: State, name: Name) {
  if state.has_point(name) { fail reject(:taken, name) }
}
