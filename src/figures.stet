// Everything that's known about one building at one time.
import ./differential { Pair, Progress }
import ./movement { Movement }
import ./settlement { Sample }
import ./state { Limits, State }
import ./units { Name }
import ./walls { Span }

// The sample is the marker's latest, and is none if it hasn't been measured yet.
pub data MarkerFigures { name: Name, sample: Sample?, movement: Movement }

pub data Figures {
  name: Name,
  limits: Limits,
  markers: List<MarkerFigures> = [],
  spans: List<Span> = [],
}

pub fn of_site(state: State, at: Moment) -> List<Figures> {
  watched = state.buildings.all().to_list().filter(((_, building)) => not building.is_retired)
  watched.map(((name, _)) => of_building(state, name, at))
}

// `earlier` is the spans' progress at an earlier time, which saves going over those rounds again.
pub fn of_building(
  state: State,
  building: Name,
  at: Moment,
  with_retired: Bool = false,
  earlier: Map<Pair, Progress> = Map(),
) -> Figures {
  limits = state.buildings.get(building)?.limits else panic("the building exists")
  var figures = Figures { name: building, limits }
  for row in state.markers.all() {
    marker = row.value()
    if marker.building == building and (with_retired or not marker.is_retired) {
      figures.markers.push(of_marker(state, row.key(), at))
    }
  }

  for row in state.walls.all() {
    wall = row.value()
    if wall.building == building {
      figures.spans.append(walls.spans(state, row.key(), wall, at, earlier))
    }
  }

  figures
}

fn of_marker(state: State, name: Name, at: Moment) -> MarkerFigures {
  sample = state.sample_as_of(name, at)
    else return MarkerFigures { name, sample: none, movement: Movement {} }
  MarkerFigures { name, sample, movement: movement.at_sample(state, name, sample) }
}
