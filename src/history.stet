// What the stored samples have to be. Only claims use this, and state.stet has every change prove
// that it stays true.
part proofs/history

import server/store
import ./handovers { Handover }
import ./leaning
import ./movement
import ./settlement { Sample }
import ./state { ReferenceChange, State }
import ./steps
import ./units { Limit, Name }

pub type Samples = store.Table<(Name, Moment), Sample, store.OnDisk>

// ## Finding samples

pub spec fn is_filed_by_time(samples: Samples) -> Bool {
  every marker: Name, at: Moment {
    if samples.row((marker, at)) is some(it) { it.at == at }
  }
}

// `found` is the marker's last sample at or before a time, and is none only if there isn't one.
pub spec fn is_latest(found: Sample?, samples: Samples, marker: Name, at: Moment) -> Bool {
  (if found is some(it) { it.at <= at and samples.row((marker, it.at)) == it })
    and every time: Moment {
      if time <= at and samples.row((marker, time)) is not none {
        found is some(it) and time <= it.at
      }
    }
}

// The same, but strictly before that time.
pub spec fn is_previous(found: Sample?, samples: Samples, marker: Name, at: Moment) -> Bool {
  (if found is some(it) { it.at < at and samples.row((marker, it.at)) == it })
    and every time: Moment {
      if time < at and samples.row((marker, time)) is not none {
        found is some(it) and time <= it.at
      }
    }
}

// `found` is the marker's first sample at or after a time.
pub spec fn is_next(found: Sample?, samples: Samples, marker: Name, at: Moment) -> Bool {
  (if found is some(it) { it.at >= at and samples.row((marker, it.at)) == it })
    and every time: Moment {
      if time >= at and samples.row((marker, time)) is not none {
        found is some(it) and time >= it.at
      }
    }
}

pub spec fn is_in_order(found: [Sample]) -> Bool {
  every i in 0..found.size, j in 0..i { found[j].at < found[i].at }
}

// `found` has each of the marker's samples at or after a time, in order.
pub spec fn are_all_from(found: [Sample], samples: Samples, marker: Name, at: Moment) -> Bool {
  (every it in found { it.at >= at and samples.row((marker, it.at)) == it })
    and is_in_order(found)
    and every time: Moment {
      if time >= at and samples.row((marker, time)) is not none {
        any it in found { it.at == time }
      }
    }
}

// ## Settlement

// The two tables have samples at the same times, with the same elevations, except that any
// `dropped` one is gone.
pub spec fn have_same_elevations(was: Samples, now: Samples, dropped: (Name, Moment)?) -> Bool {
  every marker: Name, at: Moment {
    now.row((marker, at))?.elevation
      == if dropped == (marker, at) { none } else { was.row((marker, at))?.elevation }
  }
}

// Settlement starts at zero. A new marker carries forward the old one's, and otherwise it grows by
// exactly what the marker sank.
pub spec fn follows(sample: Sample, previous: Sample?, replaced: [Moment]) -> Bool {
  last = previous else return sample.settlement == 0 and not sample.is_replacement
  if any time in replaced { last.at < time <= sample.at } {
    sample.is_replacement and sample.settlement == last.settlement
  } else {
    not sample.is_replacement
      and sample.settlement + sample.elevation == last.settlement + last.elevation
  }
}

// The marker's sample at this time, if it has one, follows from the one before it.
pub spec fn follows_at(samples: Samples, marker: Name, at: Moment, replaced: [Moment]) -> Bool {
  sample = samples.row((marker, at)) else return true
  sample.at == at and every previous: Sample? {
    if is_previous(previous, samples, marker, at) { follows(sample, previous, replaced) }
  }
}

pub spec fn replacements(state: State, marker: Name) -> [Moment] {
  state.markers.row(marker)?.replacements else []
}

pub spec fn each_sample_follows(state: State) -> Bool {
  every marker: Name, at: Moment {
    follows_at(state.samples, marker, at, replacements(state, marker))
  }
}

// ## Handovers

spec fn is_handover_at(replaced_at: Moment, row: Handover, state: State, marker: Name) -> Bool {
  movement.is_old_rate(row.rate, state, marker, replaced_at)
    and if row.step_time is some(time) {
      time.micros() == steps.time_before(replaced_at, state, marker)
    }
}

// The samples are in order, and each saved handover is what they give.
pub spec fn can_trust_handovers(state: State) -> Bool {
  is_filed_by_time(state.samples) and every marker: Name, at: Moment {
    if state.handovers.row((marker, at)) is some(it) { is_handover_at(at, it, state, marker) }
  }
}

// Also, no round that's still to come can change one.
pub spec fn handovers_are_right(state: State) -> Bool {
  can_trust_handovers(state) and every marker: Name, at: Moment {
    if state.handovers.row((marker, at)) is not none {
      any round: Moment { round >= at and state.rounds.row(round) is not none }
    }
  }
}

// ## The whole site

pub spec fn each_sample_has_a_round(state: State) -> Bool {
  every marker: Name, at: Moment {
    if state.samples.row((marker, at)) is not none { state.rounds.row(at) is not none }
  }
}

pub spec fn samples_are_right(state: State) -> Bool {
  is_filed_by_time(state.samples) and each_sample_has_a_round(state) and each_sample_follows(state)
}

// A discarded reading has no sample, and its round is over, so it can't be given another.
spec fn discards_are_gone(state: State) -> Bool {
  every marker: Name, at: Moment {
    if state.discards.row((marker, at)) is not none {
      state.samples.row((marker, at)) is none and state.rounds.row(at) is not none
    }
  }
}

pub spec fn is_watched(state: State, marker: Name, building: Name) -> Bool {
  state.markers.row(marker) is some(it) and it.building == building and not it.is_retired
}

// No marker or wall that's in use belongs to something retired, where a verdict would miss it.
pub spec fn nothing_is_orphaned(state: State) -> Bool {
  (every name: Name {
    if state.markers.row(name) is some(it) and not it.is_retired {
      state.buildings.row(it.building)?.is_retired == false
    }
  })
    and every name: Name {
      if state.walls.row(name) is some(wall) {
        every it in wall.stations { is_watched(state, it.marker, wall.building) }
      }
    }
}

pub spec fn is_consistent(state: State) -> Bool {
  nothing_is_orphaned(state)
    and samples_are_right(state)
    and discards_are_gone(state)
    and leaning.saved_progress_is_right(state)
    and handovers_are_right(state)
}

pub spec fn keeps_alarms(was: State, now: State) -> Bool {
  every key: (Name, Text, Text, Moment) {
    (if was.breaches.row(key) is some(it) { now.breaches.row(key) == it })
      and if was.alerts.row(key) is some(it) { now.alerts.row(key) == it }
  }
}

// No round that was recorded is changed or removed, and nor are its readings, alarms or alerts.
pub spec fn keeps_rounds(was: State, now: State) -> Bool {
  keeps_alarms(was, now) and every at: Moment {
    (if was.rounds.row(at) is some(it) { now.rounds.row(at) == it })
      and if was.readings.row(at) is some(it) { now.readings.row(at) == it }
  }
}

pub spec fn keeps_discards(was: State, now: State) -> Bool {
  every key: (Name, Moment) {
    if was.discards.row(key) is not none { now.discards.row(key) is not none }
  }
}

// ## The references' surveyed heights

spec fn change_of(name: Name, was: State, now: State) -> ReferenceChange? {
  surveyed_height = try now.references.row(name)?.surveyed_height
  earlier = was.references.row(name)?.surveyed_height
  if earlier == surveyed_height { return none }
  ReferenceChange { name, surveyed_height, was: earlier }
}

spec fn is_new_change(key: (Moment, Int), was: State, now: State) -> Bool {
  was.reference_changes.row(key) is none and now.reference_changes.row(key) is not none
}

spec fn is_latest_round(at: Moment, state: State) -> Bool {
  state.rounds.row(at) is not none
    and every time: Moment { time <= at or state.rounds.row(time) is none }
}

// Once there's a round, each new height is recorded once, under the latest round, and for good.
// Nothing else is recorded.
pub spec fn records_reference_changes(was: State, now: State) -> Bool {
  (every name: Name, at: Moment {
    if change_of(name, was, now) is some(change) and was.rounds.row(at) is not none {
      any key: (Moment, Int) {
        is_new_change(key, was, now) and now.reference_changes.row(key) == change
      }
    }
  })
    and every key: (Moment, Int) {
      if was.reference_changes.row(key) is some(kept) {
        now.reference_changes.row(key) == kept
      } else if now.reference_changes.row(key) is some(change) {
        change_of(change.name, was, now) == change
          and is_latest_round(key.0, was)
          and every other: (Moment, Int) { other == key or not is_new_change(other, was, now) }
      } else {
        true
      }
    }
}

pub proof fn a_new_site_is_consistent() { claim is_consistent(State {}) }
