// The engineer's commands, which describe the site. Each edits a draft of the State, which is
// discarded if the command is rejected.
import ./protocol { Setup }
import ./rejection { reject }
import ./state { Reference, State }
import ./units { Height, Name }

const max_references = 100

pub fn apply(edit state: State, setup: Setup) {
  match setup {
    :reference(name, level) => set_reference(edit state, name, level)
  }
}

// Adds a reference, or gives one that was surveyed again its new level.
fn set_reference(edit state: State, name: Name, level: Height) {
  state.references.put(name, Reference { level })
  if state.references.size() > max_references { fail reject(:full, "references") }
}
