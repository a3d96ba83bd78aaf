// The engineer's commands that rewrite a marker's history. Each makes its own edit at one time, and
// then has everything from that time on worked out again.
part proofs/corrections

import ./differential { Pair }
import ./handovers
import ./history { Samples }
import ./leaning
import ./rejection { reject }
import ./settlement { Sample }
import ./state { Marker, State }
import ./units { Name }

const max_replacements = 1_000           // of one marker
const max_recalculated_samples = 10_000  // Rounds have to wait while they're rewritten.

// Readings from `at` on are of the new marker. The instrument has often sent some before the
// engineer gets to say so.
pub fn replace_marker(edit state: State, name: Name, at: Moment) {
  var marker = state.markers.get(name) else fail reject(:missing, name)
  marker.replacements.push_unique(at)
  if marker.replacements.size > max_replacements { fail reject(:full, "replacements") }
  save_replacements(edit state, name, marker, at)
}

pub fn withdraw_replacement(edit state: State, name: Name, at: Moment) {
  var marker = state.markers.get(name) else fail reject(:missing, name)
  if not marker.replacements.has(at) { fail reject(:missing, "{at}") }
  marker.replacements.retain(time => time != at)
  save_replacements(edit state, name, marker, at)
}

// Saves a marker that has gained or lost a replacement at `at`.
fn save_replacements(edit state: State, name: Name, marker: Marker, at: Moment) {
  proved require differs_only_at(at, state.markers.row(name), marker)
  claim if fails { identical(state, old state) }
  claim if succeeds {
    state.markers.row(name) == marker and state.markers.differs_only_at(old state.markers, name)
  }

  claim if succeeds and history.is_consistent(old state) {
    history.is_consistent(state)
      and history.have_same_elevations(old state.samples, state.samples, none)
  }

  stale = samples_in_reach(state, name, at)
  state.markers.put(name, marker)
  recalculate_from(edit state, name, at, stale, proof_only(old state))
}

// The round and its readings stay as they were recorded. Only the marker's sample goes.
pub fn discard_reading(edit state: State, name: Name, at: Moment) {
  // Sending it again changes nothing, and nor does a refusal.
  spec is_repeat = (old state).discards.row((name, at)) is not none
  claim if is_repeat or fails { identical(state, old state) }
  claim if is_repeat and state.markers.row(name) is not none { succeeds }
  claim if succeeds { is_repeat or (old state).samples.row((name, at)) is not none }
  claim if succeeds and history.is_consistent(old state) {
    history.is_consistent(state)
      and history.have_same_elevations(old state.samples, state.samples, (name, at))
  }

  if not state.markers.has(name) { fail reject(:missing, name) }
  if state.discards.has((name, at)) { return }
  if not state.samples.has((name, at)) { fail reject(:missing, "{at}") }

  found = samples_in_reach(state, name, at)
  later = found[1..]
  state.samples.remove((name, at))
  proof if history.is_consistent(old state) {
    first_was_dropped(old state.samples, state.samples, name, at, found, later)
  }

  recalculate_from(edit state, name, at, later, proof_only(old state))
  state.discards.insert((name, at), ())
}

// Returns the marker's samples from `at` on, and refuses the command if there are too many.
fn samples_in_reach(state: State, name: Name, at: Moment) -> List<Sample> {
  state.samples_from(name, at, max_recalculated_samples) else fail reject(:old, "{at}")
}

// Works out all that follows from an edit to a marker's history at `at`. `stale` has its samples
// from then on, and `was` is the State before the edit.
fn recalculate_from(
  edit state: State,
  name: Name,
  at: Moment,
  stale: [Sample],
  was: ProofOnly<State>,
) {
  proved require is_edited_at(at, was, state, name)
  proved require if history.is_consistent(was) {
    history.are_all_from(stale, state.samples, name, at)
  }

  claim if history.is_consistent(was) {
    history.is_consistent(state)
      and history.have_same_elevations(old state.samples, state.samples, none)
  }

  previous = state.sample_before(name, at)
  fresh = settlement.recalculate(previous, stale, state.replacements_of(name))
  put_samples(edit state.samples, name, fresh)
  differential.forget_from(edit state.progress, name, at)
  handovers.forget_from(edit state.handovers, name, at)

  proof if history.is_consistent(was) {
    samples_were_recalculated(was, old state.samples, state, name, at, previous, stale, fresh)
    progress_was_forgotten(was, old state.samples, state, name, at)
    history.handovers_are_kept(was, state)
  }

  _ = handovers.save_missing(edit state, name)
}

fn put_samples(edit samples: Samples, name: Name, fresh: [Sample]) {
  claim if history.is_in_order(fresh) { are_put(old samples, samples, name, fresh) }

  for sample in fresh { samples.put((name, sample.at), sample) }
}
