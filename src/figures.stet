// Everything that's known about one building at one time.
import ./differential { Pair, Progress }
import ./history
import ./movement { Movement }
import ./settlement { Sample }
import ./state { Limits, Marker, State }
import ./units { Name }
import ./walls { Span }

// The sample is the marker's latest, and is none if it hasn't been measured yet.
pub data MarkerFigures { name: Name, sample: Sample?, movement: Movement }

pub data Figures {
  name: Name,
  limits: Limits,
  markers: List<MarkerFigures> = [],
  spans: List<Span> = [],
}

// ## What gathering the figures guarantees

spec fn MarkerFigures.are_right(self, state: State, at: Moment) -> Bool {
  history.is_latest(@sample, state.samples, @name, at)
    and if @sample is some(it) { movement.is_rate_of(@movement.rate, state, @name, it) }
}

pub spec fn Figures.are_right(self, state: State, at: Moment) -> Bool {
  (every marker in @markers { marker.are_right(state, at) })
    and every span in @spans { span.is_right(state, at) }
}

spec fn is_listed(marker: Marker?, building: Name, with_retired: Bool) -> Bool {
  marker is some(it) and it.building == building and (with_retired or not it.is_retired)
}

// It has each of the building's markers once, and no others.
spec fn has_its_markers(
  found: [MarkerFigures],
  state: State,
  building: Name,
  with_retired: Bool,
) -> Bool {
  (every it in found {
    is_listed(state.markers.row(it.name), building, with_retired)
  })
    and (every i in 0..found.size, j in 0..i { found[j].name != found[i].name })
    and every name: Name {
      if is_listed(state.markers.row(name), building, with_retired) {
        any it in found { it.name == name }
      }
    }
}

spec fn belongs(span: Span, state: State, building: Name) -> Bool {
  any name: Name {
    state.walls.row(name) is some(wall) and wall.building == building and span.is_on(wall)
  }
}

// It has each span of each of the building's walls, and no others.
spec fn has_its_spans(found: [Span], state: State, building: Name) -> Bool {
  (every span in found { belongs(span, state, building) }) and every name: Name {
    if state.walls.row(name) is some(wall) and wall.building == building {
      walls.cover(found, wall)
    }
  }
}

pub spec fn Figures.are_whole(self, state: State, with_retired: Bool) -> Bool {
  state.buildings.row(@name)?.limits == @limits
    and has_its_markers(@markers, state, @name, with_retired)
    and has_its_spans(@spans, state, @name)
}

// There are whole figures for each building that isn't retired, and for no others.
pub spec fn cover_site(buildings: [Figures], state: State) -> Bool {
  (every it in buildings {
    state.buildings.row(it.name)?.is_retired == false and it.are_whole(state, false)
  })
    and every name: Name {
      if state.buildings.row(name)?.is_retired == false {
        any it in buildings { it.name == name }
      }
    }
}

pub spec fn can_be_trusted(state: State) -> Bool {
  history.can_trust_handovers(state)
    and every pair: Pair { differential.can_start_from(state, pair, none) }
}

// ## Gathering them

pub fn of_site(state: State, at: Moment) -> List<Figures> {
  claim cover_site(result, state)
  claim if can_be_trusted(state) {
    every building in result { building.are_right(state, at) }
  }

  watched = state.buildings.all().to_list().filter(((_, building)) => not building.is_retired)
  watched.map(((name, _)) => of_building(state, name, at))
}

// `earlier` is the spans' progress at an earlier time, which saves going over those rounds again.
pub fn of_building(
  state: State,
  building: Name,
  at: Moment,
  with_retired: Bool = false,
  earlier: Map<Pair, Progress> = Map(),
) -> Figures {
  claim result.name == building and result.are_whole(state, with_retired)
  claim if history.can_trust_handovers(state) and walls.can_start_from(state, earlier) {
    result.are_right(state, at)
  }

  limits = state.buildings.get(building)?.limits else panic("the building exists")
  markers = of_markers(state, building, at, with_retired)
  Figures { name: building, limits, markers, spans: of_walls(state, building, at, earlier) }
}

pub fn of_markers(
  state: State,
  building: Name,
  at: Moment,
  with_retired: Bool,
) -> List<MarkerFigures> {
  claim has_its_markers(result, state, building, with_retired)
  claim if history.can_trust_handovers(state) {
    every it in result { it.are_right(state, at) }
  }

  var found = List<MarkerFigures>()
  for row in state.markers.all() {
    invariant every it in found { _rest.rows_left().get(it.name) is none }
    invariant every name: Name {
      if is_listed(state.markers.row(name), building, with_retired)
          and _rest.rows_left().get(name) is none {
        any it in found { it.name == name }
      }
    }

    marker = row.value()
    if marker.building == building and (with_retired or not marker.is_retired) {
      found.push(of_marker(state, row.key(), at))
    }
  }

  found
}

fn of_walls(state: State, building: Name, at: Moment, earlier: Map<Pair, Progress>) -> List<Span> {
  claim has_its_spans(result, state, building)
  claim if walls.can_start_from(state, earlier) {
    every it in result { it.is_right(state, at) }
  }

  var found = List<Span>()
  for row in state.walls.all() {
    invariant every span in found { belongs(span, state, building) }
    invariant every name: Name {
      if state.walls.row(name) is some(it)
          and it.building == building
          and _rest.rows_left().get(name) is none {
        walls.cover(found, it)
      }
    }

    wall = row.value()
    if wall.building == building {
      found.append(walls.spans(state, row.key(), wall, at, earlier))
    }
  }

  found
}

fn of_marker(state: State, name: Name, at: Moment) -> MarkerFigures {
  claim result.name == name
  claim if history.can_trust_handovers(state) { result.are_right(state, at) }

  sample = state.sample_as_of(name, at)
    else return MarkerFigures { name, sample: none, movement: Movement {} }
  MarkerFigures { name, sample, movement: movement.at_sample(state, name, sample) }
}
