// Saves what each old marker hands over to the one that replaced it. Without this shortcut, a rate
// or a forecast would go back through every replacement of a marker that's replaced day after day.
import server/store
import ./forecast
import ./history
import ./movement
import ./state { State }
import ./units { Mm, Name }

// What's known at a marker's last sample before one of its replacements.
pub data Handover {
  rate: Mm?,                    // The one that's shown for that sample.
  step_time: Duration? = none,  // What a trend can draw on by then. An older build saved none.
}

pub type Saved = store.Table<(Name, Moment), Handover, store.OnDisk>

// Saves the handovers that are missing, and returns false if the time runs out first. It saves at
// least one marker's, so calling it again always gets further.
pub fn catch_up(edit state: State, allowed: Duration) -> Bool {
  claim identical(state, State { ..old state, handovers: state.handovers })
  claim if history.handovers_are_right(old state) { history.handovers_are_right(state) }

  deadline = Clock.monotonic() + allowed
  for marker in state.markers.all().keys() {
    if save_missing(edit state, marker) and Clock.monotonic() >= deadline { return false }
  }

  true
}

// Goes on from the marker's last saved handover to the latest round, in order, so that each takes
// one step. Returns whether it saved any.
pub fn save_missing(edit state: State, marker: Name) -> Bool {
  claim identical(state, State { ..old state, handovers: state.handovers })
  claim if history.handovers_are_right(old state) { history.handovers_are_right(state) }

  replacements = state.replacements_of(marker)
  if replacements.is_empty() { return false }
  (latest, _) = state.latest_round() else return false
  done = saved_through(state.handovers, marker)
  missing = replacements.filter(at => at <= latest and (done is not some(last) or last < at))
  for at in missing.sorted() {
    handover = Handover {
      rate: movement.old_rate(state, marker, at),
      step_time: forecast.step_time_before(state, marker, at),
    }

    state.handovers.put((marker, at), handover)
  }

  not missing.is_empty()
}

// Returns the time of the marker's last saved handover. If an older build saved that, they all lack
// their step times and have to be saved again, so this returns none.
fn saved_through(saved: Saved, marker: Name) -> Moment? {
  var newest_first = saved.all().under(marker).reversed()
  newest = try newest_first.next()
  is_from_older_build = newest.value().step_time is none
  if is_from_older_build { none } else { newest.key().1 }
}

pub spec fn has_forgotten(was: Saved, now: Saved, marker: Name, at: Moment) -> Bool {
  every name: Name, time: Moment {
    if now.row((name, time)) is some(it) {
      was.row((name, time)) == it and (name != marker or time < at)
    }
  }
}

// Drops the handovers that a marker's replacement or discard at this time may make wrong.
pub fn forget_from(edit saved: Saved, marker: Name, at: Moment) {
  claim has_forgotten(old saved, saved, marker, at)

  for key in saved.all().under(marker).from((marker, at)).keys() { saved.remove(key) }
}
