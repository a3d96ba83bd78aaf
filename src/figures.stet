// Everything that's known about one building at one time.
import ./differential { Pair, Progress }
import ./history
import ./movement { Movement }
import ./settlement { Sample }
import ./state { Limits, State }
import ./units { Name }
import ./walls { Span }

// The sample is the marker's latest, and is none if it hasn't been measured yet.
pub data MarkerFigures { name: Name, sample: Sample?, movement: Movement }

pub data Figures {
  name: Name,
  limits: Limits,
  markers: List<MarkerFigures> = [],
  spans: List<Span> = [],
}

pub spec fn Figures.are_right(self, state: State, at: Moment) -> Bool {
  (every marker in @markers {
    history.is_latest(marker.sample, state.samples, marker.name, at)
  }) and every span in @spans { span.is_right(state, at) }
}

pub spec fn can_be_trusted(state: State) -> Bool {
  history.is_filed_by_time(state.samples)
    and every pair: Pair { differential.can_start_from(state, pair, none) }
}

pub fn of_site(state: State, at: Moment) -> List<Figures> {
  claim if can_be_trusted(state) {
    every building in result { building.are_right(state, at) }
  }

  watched = state.buildings.all().to_list().filter(((_, building)) => not building.is_retired)
  watched.map(((name, _)) => of_building(state, name, at))
}

// `earlier` is the spans' progress at an earlier time, which saves going over those rounds again.
pub fn of_building(
  state: State,
  building: Name,
  at: Moment,
  with_retired: Bool = false,
  earlier: Map<Pair, Progress> = Map(),
) -> Figures {
  claim if history.is_filed_by_time(state.samples) and walls.can_start_from(state, earlier) {
    result.are_right(state, at)
  }

  spec is_sound = history.is_filed_by_time(state.samples) and walls.can_start_from(state, earlier)
  limits = state.buildings.get(building)?.limits else panic("the building exists")
  var figures = Figures { name: building, limits }
  for row in state.markers.all() {
    invariant if is_sound { figures.are_right(state, at) }

    marker = row.value()
    if marker.building == building and (with_retired or not marker.is_retired) {
      figures.markers.push(of_marker(state, row.key(), at))
    }
  }

  for row in state.walls.all() {
    invariant if is_sound { figures.are_right(state, at) }

    wall = row.value()
    if wall.building == building {
      figures.spans.append(walls.spans(state, row.key(), wall, at, earlier))
    }
  }

  figures
}

fn of_marker(state: State, name: Name, at: Moment) -> MarkerFigures {
  sample = state.sample_as_of(name, at)
    else return MarkerFigures { name, sample: none, movement: Movement {} }
  MarkerFigures { name, sample, movement: movement.at_sample(state, name, sample) }
}
