// Changes the delay of a few openings, but only if that helps and no jet is the worse for it.
import ./fountain { Fountain, has_same_jets, is_fully_fed }
import ./jet { Opening }
import ./nozzles { Nozzle }
import ./timing

// Where an opening is in a fountain, which doesn't change with its delay.
pub data Place { nozzle: Nozzle, index: Size }

pub fn Place.opening(self, fountain: Fountain) -> read Opening {
  fountain.valves[@nozzle].openings[@index]
}

pub fn Place.most_delay(self, fountain: Fountain) -> Int {
  fountain.valves[@nozzle].most_delay(@index)
}

pub fn are_together(fountain: Fountain, places: [Place]) -> Bool {
  places.all(place => place.opening(fountain).delay == places[0].opening(fountain).delay)
}

// Openings that are all to get this delay, and how early they would then peak.
pub data Move { places: List<Place>, delay: Int, early_ms: Int }

// How an opening fares before a move.
data Standing { place: Place, early_ms: Int, sags: Bool }

spec fn differs_only_at(before: Fountain, after: Fountain, places: [Place]) -> Bool {
  has_same_jets(before, after) and every nozzle, valve in before.valves {
    every index, was in valve.openings {
      places.has(Place { nozzle, index }) or after.valves[nozzle].openings[index] == was
    }
  }
}

spec fn fares_no_worse(before: Fountain, was: Opening, after: Fountain, now: Opening) -> Bool {
  before.first_peak(was) <= after.first_peak(now) <= was.jet.peak
    and if is_fully_fed(before, was) { is_fully_fed(after, now) }
}

// The same jets play, and none is late, earlier than it was, or newly short.
pub spec fn is_no_worse(before: Fountain, after: Fountain) -> Bool {
  has_same_jets(before, after) and every nozzle, valve in before.valves {
    every index, was in valve.openings {
      fares_no_worse(before, was, after, after.valves[nozzle].openings[index])
    }
  }
}

// The openings that run at any time from `from` to `to`.
pub fn running_between(fountain: Fountain, from: Int, to: Int) -> List<Place> {
  claim every nozzle, valve in fountain.valves {
    every index, opening in valve.openings {
      if from < opening.end() and opening.start() <= to { result.has(Place { nozzle, index }) }
    }
  }

  var places = List<Place>()
  for nozzle, valve in fountain.valves {
    (first, end) = valve.running_between(from, to)
    for index in first..end { places.push(Place { nozzle, index }) }
  }

  places
}

// These openings run between these two times, with any delays that don't make them late.
pub fn span(fountain: Fountain, places: [Place]) -> (Int, Int) {
  claim every place in places {
    jet = place.opening(fountain).jet
    result.0 <= jet.launch() and jet.peak + jet.duration <= result.1
  }

  var from = Int.max_value(), to = 0
  for place in places {
    jet = place.opening(fountain).jet
    (from, to) = (min(from, jet.launch()), max(to, jet.peak + jet.duration))
  }

  (from, to)
}

// Makes the first of these moves that harms no jet, and either gathers openings that were apart or
// brings a jet nearer its beat. Returns false if there's none.
pub fn make_first_helpful(edit fountain: Fountain, moves: [Move]) -> Bool {
  proved require timing.is_never_late(fountain)
  claim is_no_worse(old fountain, fountain)

  if moves.is_empty() { return false }

  // Only the jets that run alongside can be affected.
  (from, to) = span(fountain, moves.flat_map(move => move.places))
  standings = running_between(fountain, from, to).map(place => {
    opening = place.opening(fountain)
    Standing { place, early_ms: fountain.early_ms(opening), sags: fountain.sags(opening) }
  })

  spec before = fountain
  for move in moves {
    invariant differs_only_at(before, fountain, [])

    gathers = not are_together(fountain, move.places)
    delays = move.places.map(place => (place, place.opening(fountain).delay))
    set_delays(edit fountain, move.places.map(place => (place, move.delay)))
    prove differs_only_at(before, fountain, move.places)
    is_harmless = standings.all(standing => standing.is_kept_in(fountain))
    if is_harmless and (gathers or standings.any(standing => standing.is_bettered_in(fountain))) {
      proof harm_would_be_nearby(before, fountain, move.places, from, to)
      return true
    }

    // The old delays still leave the valves their rests, so they go back exactly.
    set_delays(edit fountain, delays)
    prove every place in move.places { place.most_delay(fountain) == place.most_delay(before) }
    prove every (place, delay) in delays { place.opening(fountain).delay == delay }
  }

  prove fountain == before
  false
}

fn Standing.is_kept_in(self, fountain: Fountain) -> Bool {
  opening = @place.opening(fountain)
  0 <= fountain.early_ms(opening) <= @early_ms and (@sags or not fountain.sags(opening))
}

fn Standing.is_bettered_in(self, fountain: Fountain) -> Bool {
  fountain.early_ms(@place.opening(fountain)) < @early_ms
}

fn set_delays(edit fountain: Fountain, delays: [(Place, Int)]) {
  claim differs_only_at(old fountain, fountain, delays.map(it => it.0))
  claim every (place, _) in delays {
    any (other, delay) in delays {
      other == place and place.opening(fountain).delay == delay.clamp(0, place.most_delay(fountain))
    }
  }

  for (place, delay) in delays { fountain.valves[place.nozzle].set_delay(place.index, delay) }
}

// Demand changes only within the span of the openings that moved, so a jet outside it is
// unaffected.
proof fn harm_would_be_nearby(
  before: Fountain,
  after: Fountain,
  moved: [Place],
  from: Int,
  to: Int,
) {
  require timing.is_never_late(before) and differs_only_at(before, after, moved)
  require every place in moved {
    jet = place.opening(before).jet
    from <= jet.launch() and jet.peak + jet.duration <= to
  }

  require every nozzle, valve in before.valves {
    every index, was in valve.openings {
      if from < was.end() and was.start() <= to {
        fares_no_worse(before, was, after, after.valves[nozzle].openings[index])
      }
    }
  }

  claim is_no_worse(before, after)

  prove every nozzle, valve in before.valves {
    every index, was in valve.openings {
      now = after.valves[nozzle].openings[index]
      now == was or (from <= min(was.start(), now.start()) and max(was.end(), now.end()) <= to)
    }
  }

  prove every time: Int {
    from <= time < to or after.demand_at(time) == before.demand_at(time)
  } by {
    prove every nozzle, valve in before.valves {
      from <= time < to or after.valves[nozzle].asked_at(time) == valve.asked_at(time)
    }
  }
}
