import ./bench { Bench, column, on_day, Plan }

// A and B rise by 4 mm, and are then replaced before each of four more rounds.
fn site_replaced_daily() -> Bench {
  var site = Bench(Plan { markers: "A B" })
  for n in 1..=6 {
    _ = site.round(on_day(n), "A={4 * n} B={4 * n}")
    if n > 2 {
      site.set_up(["REPLACE A {site.now}", "REPLACE B {site.now}"])
    }
  }

  site
}

test "a rate doesn't go back through every replacement, unless a late one changes them" {
  var site = site_replaced_daily()
  site.state.handovers.put(("A", on_day(6)), Handover { rate: 99 })
  expect column(site.report("HISTORY A"), "rate")
    == ["-", "-4.00", "-4.00", "-4.00", "-4.00", "99.00"]

  site.set_up(["REPLACE A {on_day(2)}"])
  expect column(site.report("HISTORY A"), "rate") == ["-", "0.00", "0.00", "0.00", "0.00", "0.00"]
}

test "catching up on old data gets further each time, however little time it has" {
  var site = site_replaced_daily()
  saved = site.state.handovers.all().to_list()

  site.state.handovers.clear()
  for done in [4, 8] {
    expect not catch_up(edit site.state, 0s)
    expect site.state.handovers.size() == done
  }

  expect catch_up(edit site.state, 0s)
  expect site.state.handovers.all().to_list() == saved
}
