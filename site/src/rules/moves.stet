// Changes the delay of a few openings, but only if that helps and no jet is the worse for it.
import ./fountain { Fountain, has_same_jets, is_fully_fed }
import ./jet { Opening }
import ./lateness
import ./nozzles { Nozzle }

// Where an opening is in a fountain, which doesn't change with its delay.
pub data Place { nozzle: Nozzle, index: Size }

pub spec fn Place.is_in(self, fountain: Fountain) -> Bool {
  @index < fountain.valves[@nozzle].openings.size
}

pub fn Place.opening(self, fountain: Fountain) -> read Opening {
  fountain.valves[@nozzle].openings[@index]
}

pub fn Place.most_delay(self, fountain: Fountain) -> Int {
  fountain.valves[@nozzle].most_delay(@index)
}

pub spec fn share_a_delay(fountain: Fountain, places: [Place]) -> Bool {
  every place in places { place.is_in(fountain) } and every a in places {
    every b in places { a.opening(fountain).delay == b.opening(fountain).delay }
  }
}

pub fn are_together(fountain: Fountain, places: [Place]) -> Bool {
  proved require every place in places { place.is_in(fountain) }
  claim result == share_a_delay(fountain, places)

  places.all(place => place.opening(fountain).delay == places[0].opening(fountain).delay)
}

// Openings that are all to get this delay, and how early they would then peak.
pub data Move { places: List<Place>, delay: Int, early_ms: Int }

// How an opening fares before a move.
data Standing { place: Place, early_ms: Int, sags: Bool }

pub spec fn differs_only_at(before: Fountain, after: Fountain, places: [Place]) -> Bool {
  has_same_jets(before, after) and every nozzle, valve in before.valves {
    every index, was in valve.openings {
      places.has(Place { nozzle, index }) or after.valves[nozzle].openings[index] == was
    }
  }
}

spec fn fares_no_worse(before: Fountain, was: Opening, after: Fountain, now: Opening) -> Bool {
  before.first_peak(was) <= after.first_peak(now)
    and not lateness.is_late(after, now)
    and if is_fully_fed(before, was) { is_fully_fed(after, now) }
}

// The same jets play, and none is late, earlier than it was, or newly short.
pub spec fn is_no_worse(before: Fountain, after: Fountain) -> Bool {
  has_same_jets(before, after) and every nozzle, valve in before.valves {
    every index, was in valve.openings {
      fares_no_worse(before, was, after, after.valves[nozzle].openings[index])
    }
  }
}

// The move's openings have as much of its delay as they can take, and the others haven't changed.
pub spec fn was_made(move: Move, before: Fountain, after: Fountain) -> Bool {
  differs_only_at(before, after, move.places) and every place in move.places {
    place.is_in(before)
      and place.is_in(after)
      and place.opening(after).delay == move.delay.clamp(0, place.most_delay(before))
  }
}

pub spec fn brings_one_nearer(before: Fountain, after: Fountain) -> Bool {
  any place: Place {
    place.is_in(before)
      and place.is_in(after)
      and after.early_ms(place.opening(after)) < before.early_ms(place.opening(before))
  }
}

pub fn all_places(fountain: Fountain) -> List<Place> {
  claim every place in result { place.is_in(fountain) }
  claim every nozzle, valve in fountain.valves {
    every index in 0..valve.openings.size { result.has(Place { nozzle, index }) }
  }

  var places = List<Place>()
  for nozzle, valve in fountain.valves {
    for index in 0..valve.openings.size { places.push(Place { nozzle, index }) }
  }

  places
}

// The openings that run at any time from `from` to `to`.
pub fn running_between(fountain: Fountain, from: Int, to: Int) -> List<Place> {
  claim every nozzle, valve in fountain.valves {
    every index, opening in valve.openings {
      if from < opening.end() and opening.start() <= to { result.has(Place { nozzle, index }) }
    }
  }

  claim every place in result { place.is_in(fountain) }

  var places = List<Place>()
  for nozzle, valve in fountain.valves {
    (first, end) = valve.running_between(from, to)
    for index in first..end { places.push(Place { nozzle, index }) }
  }

  places
}

// These openings run between these two times, with any delays that don't make them late.
pub fn span(fountain: Fountain, places: [Place]) -> (Int, Int) {
  claim every place in places {
    jet = place.opening(fountain).jet
    result.0 <= jet.launch() and jet.peak + jet.duration <= result.1
  }

  var from = Int.max_value(), to = 0
  for place in places {
    jet = place.opening(fountain).jet
    (from, to) = (min(from, jet.launch()), max(to, jet.peak + jet.duration))
  }

  (from, to)
}

// Makes the first of these moves that harms no jet, and either gathers openings that were apart or
// brings a jet nearer its beat. Returns false if there's none.
pub fn make_first_helpful(edit fountain: Fountain, moves: [Move]) -> Bool {
  proved require lateness.is_never_late(fountain)
  proved require every move in moves {
    every place in move.places { place.is_in(fountain) }
  }

  claim is_no_worse(old fountain, fountain)
  claim result or fountain == old fountain
  claim if result {
    any move in moves {
      was_made(move, old fountain, fountain)
        and (not share_a_delay(old fountain, move.places)
          or brings_one_nearer(old fountain, fountain))
    }
  }

  if moves.is_empty() { return false }

  // Only the jets that run alongside can be affected.
  (from, to) = span(fountain, moves.flat_map(move => move.places))
  standings = running_between(fountain, from, to).map(place => {
    opening = place.opening(fountain)
    Standing { place, early_ms: fountain.early_ms(opening), sags: fountain.sags(opening) }
  })

  spec before = fountain
  for move in moves {
    invariant differs_only_at(before, fountain, [])

    gathers = not are_together(fountain, move.places)
    delays = move.places.map(place => (place, place.opening(fountain).delay))
    set_delays(edit fountain, move.places.map(place => (place, move.delay)))
    prove differs_only_at(before, fountain, move.places)

    // The limit is the slowest to check, and few moves get that far.
    is_harmless = standings.all(standing => standing.is_kept_in(fountain))
      and standings.all(it => lateness.excess_ms(fountain, it.place.opening(fountain)) == 0)
    if is_harmless and (gathers or standings.any(standing => standing.is_bettered_in(fountain))) {
      // The checks cover every jet that runs alongside, and the lemma covers the rest.
      prove every standing in standings {
        place = standing.place
        fares_no_worse(before, place.opening(before), fountain, place.opening(fountain))
      }

      proof harm_would_be_nearby(before, fountain, move.places, from, to)
      return true
    }

    // The old delays still leave the valves their rests, so they go back exactly.
    set_delays(edit fountain, delays)
    prove every place in move.places { place.most_delay(fountain) == place.most_delay(before) }
    prove every (place, delay) in delays { place.opening(fountain).delay == delay }
  }

  prove fountain == before
  false
}

fn Standing.is_kept_in(self, fountain: Fountain) -> Bool {
  opening = @place.opening(fountain)
  0 <= fountain.early_ms(opening) <= @early_ms and (@sags or not fountain.sags(opening))
}

fn Standing.is_bettered_in(self, fountain: Fountain) -> Bool {
  fountain.early_ms(@place.opening(fountain)) < @early_ms
}

pub fn set_delays(edit fountain: Fountain, delays: [(Place, Int)]) {
  claim differs_only_at(old fountain, fountain, delays.map(it => it.0))
  claim every (place, _) in delays {
    any (other, delay) in delays {
      other == place and place.opening(fountain).delay == delay.clamp(0, place.most_delay(fountain))
    }
  }

  for (place, delay) in delays { fountain.valves[place.nozzle].set_delay(place.index, delay) }
}

// Demand changes only within the span of the openings that moved, so a jet outside it is
// unaffected.
proof fn harm_would_be_nearby(
  before: Fountain,
  after: Fountain,
  moved: [Place],
  from: Int,
  to: Int,
) {
  require lateness.is_never_late(before) and differs_only_at(before, after, moved)
  require every place in moved {
    jet = place.opening(before).jet
    from <= jet.launch() and jet.peak + jet.duration <= to
  }

  require every nozzle, valve in before.valves {
    every index, was in valve.openings {
      if from < was.end() and was.start() <= to {
        fares_no_worse(before, was, after, after.valves[nozzle].openings[index])
      }
    }
  }

  claim is_no_worse(before, after)

  prove every nozzle, valve in before.valves {
    every index, was in valve.openings {
      now = after.valves[nozzle].openings[index]
      now == was or (from <= min(was.start(), now.start()) and max(was.end(), now.end()) <= to)
    }
  }

  prove every time: Int {
    from <= time < to or after.demand_at(time) == before.demand_at(time)
  } by {
    prove every nozzle, valve in before.valves {
      from <= time < to or after.valves[nozzle].asked_at(time) == valve.asked_at(time)
    }
  }
}

pub proof fn sum_falls(places: [Place], after: fn(Place) -> Int, before: fn(Place) -> Int) {
  require every place in places { after(place) <= before(place) }
  require any place in places { after(place) < before(place) }
  claim places.sum(after) < places.sum(before)
}
