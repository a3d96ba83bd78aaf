// Carries out the requests that write. Nothing here waits, so tests need no server.
import ./history
import ./protocol { Command }
import ./rejection { reject }
import ./reports
import ./rounds
import ./safety
import ./settings { is_in_future, Settings }
import ./site
import ./state { State }

// Returns the reply. The State is a draft, which has to be discarded if this fails.
pub fn run(edit state: State, command: Command, settings: Settings, now: Moment) -> Text {
  claim if succeeds and history.is_consistent(old state) {
    history.is_consistent(state) and safety.new_rounds_are_judged(old state, state)
  }

  claim if succeeds {
    history.keeps_rounds(old state, state)
      and history.keeps_discards(old state, state)
      and history.records_reference_changes(old state, state)
  }

  // One round dated next year would make every real one late, and a replacement dated then would
  // hide a reading's movement long after it was forgotten.
  if command is :round(at, _) | :setup(:replace(_, at)) and is_in_future(at, now) {
    fail reject(:future, "{at}")
  }

  match command {
    :setup(setup) => {
      site.apply(edit state, setup)
      "OK"
    }
    :round(at, readings) => {
      "OK {reports.round_summary(rounds.collect(edit state, at, readings, settings.tolerance))}"
    }
  }
}
