// Sets what happened to a building beside the stages of digging.
import ./differential { Pair, Progress }
import ./figures { Figures }
import ./history
import ./state { Breaches, ReferenceChange, Stage, State }
import ./units { Mm, Name }
import ./verdict { Breach }
import ./walls

// The largest figure of its kind, up or down, and the marker or span that has it.
pub data Peak { value: Mm, subject: Text }

// A limit or a threshold that was passed, as the first and last rounds to say so reported it. The
// worst is the earliest on a tie.
pub data Alarm { first: Breach, last: Breach, worst: Breach }

// Something that the engineer did. A change to a reference has the time of the round before it.
pub type Event = replaced(marker: Name) | discarded(marker: Name) | surveyed(ReferenceChange)

// The peaks are as of the stage's end, and only from what was measured during it.
pub data Summary {
  stage: Stage?,  // This is none for the time before the first stage.
  rounds: Int = 0,
  unusable: Int = 0,
  settlement: Peak? = none,
  change: Peak? = none,  // The settlement during this stage alone.
  rate: Peak? = none,
  acceleration: Peak? = none,
  tilt: Peak? = none,
  alarms: List<Alarm> = [],
  alerts: List<Alarm> = [],
  events: List<(Moment, Event)> = [],
}

// Both ends are included.
data Period { start: Moment, end: Moment }

// One measure of one subject, whose breaches are stored together in order of time.
type Series = (Name, Text, Text)

// Returns a summary of each stage that had begun by the latest round.
pub fn summarize(state: State, building: Name) -> List<Summary> {
  first = state.rounds.all().limit(1).keys().first() else return []
  (latest, _) = state.latest_round() else panic("there's a first round")

  var starts = state.stages.all().through(latest).keys()
  if starts.is_empty() or first < starts[0] { starts.insert(0, first) }

  breached = breached_series(state.breaches, building)
  alerted = breached_series(state.alerts, building)
  var summaries = List<Summary>(), earlier = Map<Pair, Progress>()
  for i, start in starts {
    invariant if history.is_consistent(state) { walls.can_start_from(state, earlier) }

    end = if starts.get(i + 1) is some(next) { next - 1us } else { latest }
    known = figures.of_building(state, building, end, with_retired: true, earlier: earlier)
    summaries.push(summarize_period(state, known, breached, alerted, Period { start, end }))
    earlier = Map.of(known.spans, span => (span.pair, span.progress))
  }

  for (at, event) in take events_of(state, building) {
    begun = starts.partition_point(start => start <= at)
    if begun > 0 and at <= latest { summaries[begun - 1].events.push((at, event)) }
  }

  summaries
}

// `known` has the building's figures at the period's end.
fn summarize_period(
  state: State,
  known: Figures,
  breached: [Series],
  alerted: [Series],
  period: Period,
) -> Summary {
  proved require known.are_whole(state, true)
  proved require if history.is_consistent(state) { known.are_right(state, period.end) }

  var summary = Summary { stage: state.stage_at(period.start) }
  for row in state.rounds.all().from(period.start).through(period.end) {
    summary.rounds += 1
    if row.value().verdict is :unusable { summary.unusable += 1 }
  }

  summary.find_peaks(state, known, period)
  summary.alarms = breached.filter_map(series => alarm_during(state.breaches, series, period))
  summary.alerts = alerted.filter_map(series => alarm_during(state.alerts, series, period))
  summary
}

fn Summary.find_peaks(edit self, state: State, known: Figures, period: Period) {
  for marker in known.markers {
    sample = marker.sample else continue
    if sample.at < period.start { continue }

    // A marker that's first measured during the stage starts from zero.
    before = state.sample_as_of(marker.name, period.start - 1us)?.settlement else 0
    raise(edit @settlement, sample.settlement, marker.name)
    raise(edit @change, sample.settlement - before, marker.name)
    raise(edit @rate, marker.movement.rate, marker.name)
    raise(edit @acceleration, marker.movement.acceleration, marker.name)
  }

  for span in known.spans {
    if span.lean is some(lean) and lean.at >= period.start {
      raise(edit @tilt, lean.tilt, span.name)
    }
  }
}

fn raise(edit peak: Peak?, figure: Mm?, subject: Str) {
  value = figure else return
  if peak is some(highest) and highest.value.abs() >= value.abs() { return }
  peak = Peak { value, subject }
}

// Returns the replacements by marker and then as they were sent, the discards by marker and then
// time, and the references' changes as they were sent. Retired markers count too.
fn events_of(state: State, building: Name) -> List<(Moment, Event)> {
  markers = state.markers.all().to_list().filter(((_, marker)) => marker.building == building)
  var events = List<(Moment, Event)>()
  for (name, marker) in markers {
    for at in marker.replacements { events.push((at, :replaced(name))) }
  }

  for (name, _) in markers {
    for row in state.discards.all().under(name) { events.push((row.key().1, :discarded(name))) }
  }

  for row in state.reference_changes.all() { events.push((row.key().0, :surveyed(row.value()))) }

  events
}

// This skips from one series to the next, since each may have a breach for every round.
fn breached_series(saved: Breaches, building: Name) -> List<Series> {
  var found = List<Series>()
  loop {
    var rest = saved.all().under(building)
    if found.last() is some(previous) { rest = rest.after(previous) }
    (_, subject, measure, _) = rest.next()?.key() else return found
    found.push((building, subject, measure))
  }
}

fn alarm_during(saved: Breaches, series: Series, period: Period) -> Alarm? {
  (building, subject, measure) = series
  start = (building, subject, measure, period.start)
  end = (building, subject, measure, period.end)
  var breaches = saved.all().from(start).through(end)
  first = (try breaches.next()).value()
  var alarm = Alarm { first, last: first, worst: first }
  for row in take breaches {
    alarm.last = row.value()
    if alarm.last.is_worse_than(alarm.worst) { alarm.worst = alarm.last }
  }

  alarm
}
