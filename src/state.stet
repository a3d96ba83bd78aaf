// The stored data, and the rules that every change to it has to follow.
import server/saved_state
import server/store
import ./differential { Pair, Progress }
import ./handovers { Handover }
import ./history
import ./safety
import ./settlement { Sample }
import ./units { Days, Distance, Height, Limit, Mm, Name, Offset }
import ./verdict { Breach, Verdict }

// A mark that's meant to be fixed. Its standing and settlement come from the last usable round that
// read it.
pub data Reference {
  surveyed_height: Height,  // In the site's datum.
  standing: Standing = :trusted,
  settlement: Mm? = none,
}

pub Reference is store.Row { surveyed_height as "level" }

pub type Standing = trusted | moved

// A reference was given another surveyed height, or was added, and then `was` is none.
pub data ReferenceChange { name: Name, surveyed_height: Height, was: Height? }

pub ReferenceChange is store.Row { surveyed_height as "level" }

// In millimeters, millimeters per day, and millimeters per meter.
pub data Limits { settlement: Limit, rate: Limit, tilt: Limit }

// When to warn that a limit is near. The protocol calls these levels. The first three are in the
// limits' units.
pub data Thresholds {
  settlement: Limit? = none,
  rate: Limit? = none,
  tilt: Limit? = none,
  days: Days? = none,  // until a marker's settlement is due to reach its limit
}

pub data Building { limits: Limits, is_retired: Bool = false }

// A point on a building. It keeps its name when the marker that's fixed there is replaced.
pub data Marker { building: Name, replacements: List<Moment> = [], is_retired: Bool = false }

// A marker, and how far along a wall it is.
pub data Station { marker: Name, distance: Distance }

// `kept` has the spans of earlier layouts that aren't now a bay or the ends, as indexes of
// stations.
pub data Wall { building: Name, stations: List<Station>, kept: List<(Int, Int)> = [] }
  where stations.size >= 2,
    every i in 1..stations.size { stations[i - 1].distance < stations[i].distance },
    every span in kept { 0 <= span.0 < span.1 < stations.size }

// A stage of digging lasts until the next one starts.
pub data Stage { name: Name, start: Moment, depth: Distance }

// Stands for a stage that begins before all the others. It isn't a valid name.
pub const no_stage = "-"

// A height as the instrument sent it, which is relative to wherever the instrument stood.
pub data Reading { point: Name, height: Height }

// What the server made of a round when it arrived.
pub data Round {
  verdict: Verdict,
  shift: Offset?,     // This is none if the round is unusable.
  moved: List<Name>,  // The references that didn't agree.
  exceeded: Int,      // How many figures were over their limits.
  unread: Int,        // How many markers it didn't measure.
  ignored: Int,       // How many readings were of points that the site doesn't have.
  alerts: Int = 0,    // How many figures were on alert.
} where (verdict is :unusable) == (shift is none)

// By building, subject, measure and round.
pub type Breaches = store.Table<(Name, Text, Text, Moment), Breach, store.OnDisk>

pub data State {
  references: store.Table<Name, Reference> = store.Table(),
  buildings: store.Table<Name, Building> = store.Table(),
  markers: store.Table<Name, Marker> = store.Table(),
  walls: store.Table<Name, Wall> = store.Table(),
  stages: store.Table<Moment, Stage> = store.Table(),

  // By building and stage. The stage may be `no_stage`.
  thresholds: store.Table<(Name, Text), Thresholds> = store.Table(),

  // Where the latest round got to with each span's markers, so the next needn't start again. It's
  // only a shortcut, and a missing row is worked out from the samples.
  progress: store.Table<Pair, Progress> = store.Table(),

  // These grow for as long as the site is watched.
  rounds: store.Table<Moment, Round, store.OnDisk> = store.Table(),
  readings: store.Table<Moment, List<Reading>, store.OnDisk> = store.Table(),
  samples: store.Table<(Name, Moment), Sample, store.OnDisk> = store.Table(),

  // By marker and round, the readings that the engineer set aside. Their samples are gone, so no
  // figure can use them.
  discards: store.Table<(Name, Moment), (), store.OnDisk> = store.Table(),

  // By the latest round when each was sent, and by how many came before it.
  reference_changes: store.Table<(Moment, Int), ReferenceChange, store.OnDisk> = store.Table(),

  // By marker and replacement. It's a shortcut too, through a marker that's replaced day after day.
  handovers: store.Table<(Name, Moment), Handover, store.OnDisk> = store.Table(),

  breaches: Breaches = store.Table(),  // of limits
  alerts: Breaches = store.Table(),    // of thresholds
}

pub State is store.Tables {
  thresholds as "alert_levels"
  handovers as "old_rates"
}

pub const database = saved_state.Database<State>.new()

pub State is saved_state.Stored {
  // This runs after every change, and nothing is saved if a rule is broken.
  fn rules(before: State, after: State, edit tx: saved_state.Tx) {
    rounds_are_fixed = after.rounds.all_old_rows(before.rounds, _ => false)
      and after.readings.all_old_rows(before.readings, _ => false)
      and after.breaches.all_old_rows(before.breaches, _ => false)
      and after.alerts.all_old_rows(before.alerts, _ => false)
    tx.guard_rule("a round is never changed or removed", rounds_are_fixed)

    samples_are_usable = after.samples.all_changes(before.samples, ((_, at), _, _) => {
      after.rounds.get(at) is some(round) and round.shift is not none
    })

    tx.guard_rule("only a usable round measures a marker", samples_are_usable)

    rounds_are_in_order = after.rounds.all_changes(before.rounds, (at, _, _) => {
      before.latest_round() is not some((latest, _)) or latest < at
    })

    tx.guard_rule("a new round is later than all the others", rounds_are_in_order)

    elevations_are_fixed = after.samples.all_changes(before.samples, ((marker, at), was, now) => {
      sample = now else return after.discards.has((marker, at))
      sample.at == at
        and if was is some(it) {
          it.elevation == sample.elevation
        } else {
          not before.rounds.has(at)
        }
    })

    tx.guard_rule("a sample comes with its round, and keeps its elevation", elevations_are_fixed)

    discards_are_final = after.discards.all_changes(before.discards, (key, was, _) => {
      was is none and before.samples.has(key) and not after.samples.has(key)
    })

    tx.guard_rule("a discard takes a sample away, and is never undone", discards_are_final)

    markers_are_kept = after.markers.all_changes(before.markers, (_, was, now) => {
      marker = was else return true
      now is some(it)
        and it.building == marker.building
        and marker.replacements.count(time => not it.replacements.has(time)) <= 1
    })

    tx.guard_rule(
      "a marker keeps its building, and loses one replacement at most",
      markers_are_kept,
    )

    safe_means_measured = after.rounds.all_changes(before.rounds, (at, _, round) => {
      round?.verdict is not some(:safe | :alert) or after.has_every_marker_within_limit(at)
    })

    tx.guard_rule("a safe round found every marker within its limit", safe_means_measured)

    safe_means_no_alerts = after.rounds.all_changes(before.rounds, (_, _, round) => {
      round?.verdict != :safe or round?.alerts == 0
    })

    tx.guard_rule("a safe round has nothing on alert", safe_means_no_alerts)

    // These are proved for every change, and never run. Only tests skip the proofs.
    if not tx.skips_proof {
      proved require history.keeps_rounds(before, after)
      proved require history.keeps_discards(before, after)
      proved require history.records_reference_changes(before, after)
      proved require if history.is_consistent(before) { history.is_consistent(after) }
      proved require if history.is_consistent(before) {
        safety.new_rounds_are_judged(before, after)
      }
    }
  }
}

fn State.has_every_marker_within_limit(self, at: Moment) -> Bool {
  watched = @markers.all().to_list().filter(((_, marker)) => not marker.is_retired)
  not watched.is_empty() and watched.all(((name, marker)) => {
    sample = @samples.get((name, at)) else return false
    @buildings.get(marker.building) is some(it) and sample.settlement.abs() <= it.limits.settlement
  })
}

pub fn State.has_point(self, name: Name) -> Bool {
  @references.has(name) or @watched_marker(name) is not none
}

pub fn State.watched_marker(self, name: Name) -> Marker? {
  marker = try @markers.get(name)
  if marker.is_retired { none } else { marker }
}

pub fn State.replacements_of(self, marker: Name) -> List<Moment> {
  @markers.get(marker)?.replacements else panic("the marker exists")
}

// Returns the marker's last replacement between two samples. With no `start`, any before `to`
// counts.
pub fn State.replaced_between(self, marker: Name, start: Sample?, to: Sample) -> Moment? {
  @replacements_of(marker)
    .filter(time => time <= to.at and (start is not some(from) or from.at < time))
    .max()
}

pub fn State.stage_at(self, at: Moment) -> Stage? {
  @stages.all().through(at).reversed().limit(1).values().first()
}

pub fn State.stage_named(self, name: Str) -> Stage? {
  @stages.all().values().first_where(stage => stage.name == name)
}

pub fn State.latest_round(self) -> (Moment, Round)? {
  claim if result is some((at, round)) { @rounds.row(at) == round }
  claim every at: Moment {
    if @rounds.row(at) is not none { result is some((latest, _)) and at <= latest }
  }

  @rounds.all().reversed().limit(1).to_list().first()
}

// Returns a marker's last sample at or before a time.
pub fn State.sample_as_of(self, marker: Name, at: Moment) -> Sample? {
  claim if history.is_filed_by_time(@samples) { history.is_latest(result, @samples, marker, at) }

  var earlier = @samples.all().under(marker).through((marker, at)).reversed()
  row = try earlier.next()
  prove row.key().0 == marker and row.key().1 <= at
  prove @samples.row((marker, row.key().1)) == row.value()
  row.value()
}

pub fn State.sample_before(self, marker: Name, at: Moment) -> Sample? {
  claim if history.is_filed_by_time(@samples) { history.is_previous(result, @samples, marker, at) }

  var earlier = @samples.all().under(marker).before((marker, at)).reversed()
  row = try earlier.next()
  prove row.key().0 == marker and row.key().1 < at
  prove @samples.row((marker, row.key().1)) == row.value()
  row.value()
}

pub fn State.first_sample(self, marker: Name) -> Sample? {
  claim if history.is_filed_by_time(@samples) and result is some(it) {
    @samples.row((marker, it.at)) == it
  }

  claim if history.is_filed_by_time(@samples) {
    every at: Moment {
      if @samples.row((marker, at)) is not none { result is some(first) and first.at <= at }
    }
  }

  var samples = @samples.all().under(marker)
  row = try samples.next()
  prove row.key().0 == marker
  prove @samples.row((marker, row.key().1)) == row.value()
  row.value()
}

// Returns a marker's first sample at or after a time.
pub fn State.first_sample_from(self, marker: Name, at: Moment) -> Sample? {
  claim if history.is_filed_by_time(@samples) { history.is_next(result, @samples, marker, at) }

  var later = @samples.all().under(marker).from((marker, at))
  row = try later.next()
  prove row.key().0 == marker and row.key().1 >= at
  prove @samples.row((marker, row.key().1)) == row.value()
  row.value()
}

// Returns a marker's samples at or after a time, in order, or none if there are more than `most`.
pub fn State.samples_from(self, marker: Name, at: Moment, most: u32) -> List<Sample>? {
  claim if history.is_filed_by_time(@samples) and result is some(found) {
    history.are_all_from(found, @samples, marker, at)
  }

  rows = @samples.all().under(marker).from((marker, at)).limit(Int(most) + 1).to_list()
  if rows.size > most { return none }
  prove every i in 0..rows.size {
    rows[i].0.0 == marker and rows[i].0.1 >= at and @samples.row((marker, rows[i].0.1)) == rows[i].1
  }

  prove every i in 0..rows.size, j in 0..i { rows[j].0.1 < rows[i].0.1 }
  prove every t: Moment {
    if t >= at and @samples.row((marker, t)) is not none {
      any i in 0..rows.size { rows[i].0.1 == t }
    }
  }

  rows.map(row => row.1)
}
