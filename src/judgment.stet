// Judges the whole site by one round, as that arrives and again for each STATUS.
import ./alerts
import ./figures { Figures }
import ./history
import ./safety
import ./state { State }
import ./verdict { Finding, Verdict }

pub data Judgment {
  verdict: Verdict,
  buildings: List<Figures>,
  alarms: List<Finding>,  // The figures that are over their limits.
  alerts: List<Finding>,  // Those that are only past their thresholds.
}

pub fn of_site(state: State, at: Moment, is_usable: Bool, is_recent: Bool) -> Judgment {
  spec is_sound = history.nothing_is_orphaned(state) and figures.can_be_trusted(state)
  claim (result.verdict is :unusable) == not is_usable
  claim if is_sound {
    safety.is_judged(result.verdict, is_usable and is_recent, state, at)
  }

  claim if is_sound {
    every building in result.buildings { building.are_right(state, at) }
  }

  buildings = figures.of_site(state, at)
  proof if is_sound {
    safety.figures_decide(buildings, state, at)
    safety.alerts_decide(buildings, state, at)
  }

  alarms = verdict.alarms(buildings)
  on_alert = alerts.of_site(state, buildings, at)
  judged = verdict.judge(buildings, at, is_usable, is_recent, has_alerts: not on_alert.is_empty())
  Judgment { verdict: judged, buildings, alarms, alerts: on_alert }
}
