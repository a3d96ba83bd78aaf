// These tests break each rule in `State.rules` on purpose, which the commands never do.
import ./bench { Bench, hour }

// Starts from a safe round at hour 0, an exceeded one at hour 1 and an unusable one at hour 2.
fn is_allowed(make_edit: fn(edit State)) -> Bool {
  var site = Bench(references: 3)
  site.set_up(["BUILDING chawl {bench.limits}", "MARKER A chawl"])
  _ = site.steady(0, "A=0")
  _ = site.steady(1, "A=-30")
  _ = site.round(2, "A=0")

  var after = copy site.state, tx = saved_state.fake_tx("", Moment.epoch())
  make_edit(edit after)
  saved_state.run_rules(site.state, after, edit tx)
  tx.broken_rule is none
}

fn put_sample(edit state: State, at: Moment) {
  state.samples.put(("A", at), Sample { at, level: 0, settlement: 7 })
}

test "a round, its readings and its alarms can't be changed" {
  expect not is_allowed(state => {
    _ = state.rounds.update(hour(1), round => { round.verdict = :safe })
  })

  expect not is_allowed(state => state.readings.remove(hour(2)))
  expect not is_allowed(state => state.breaches.remove(("chawl", "A", "rate", hour(1))))
}

test "only a usable round can have samples" {
  expect is_allowed(state => put_sample(edit state, hour(1)))
  expect not is_allowed(state => put_sample(edit state, hour(2)))
  expect not is_allowed(state => put_sample(edit state, hour(3)))
}
