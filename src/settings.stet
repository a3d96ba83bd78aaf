// How the server was set up to run.
import ./units { Tolerance }

// How far a client's clock may be ahead of the server's.
const max_clock_lead = 5m

pub data Settings {
  tolerance: Tolerance,
  stale_after: Duration,
  catch_up_time: Duration,  // for each change that catches up on history, while other writes wait
}

pub fn is_in_future(at: Moment, now: Moment) -> Bool { at > now + max_clock_lead }

// A round that seems to be in the future has no known age, since the clock was set back.
pub fn Settings.is_recent(self, at: Moment, now: Moment) -> Bool {
  now - at <= @stale_after and not is_in_future(at, now)
}
