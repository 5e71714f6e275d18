// Why trimming comes to an end, and misses no jet that's late.
part of trimming

spec fn include_all_late(suspects: [Place], fountain: Fountain) -> Bool {
  every place in suspects { place.is_in(fountain) } and every nozzle, valve in fountain.valves {
    every index, opening in valve.openings {
      suspects.has(Place { nozzle, index }) or not lateness.is_late(fountain, opening)
    }
  }
}

spec fn include_all_alongside(found: [Place], fountain: Fountain, places: [Place]) -> Bool {
  every place in found { place.is_in(fountain) } and every place in places {
    opening = place.opening(fountain)
    every nozzle, valve in fountain.valves {
      every index, other in valve.openings {
        if opening.jet.launch() < other.end() and other.start() <= opening.end() {
          found.has(Place { nozzle, index })
        }
      }
    }
  }
}

// These openings have shorter delays, and nothing else has changed.
spec fn are_trimmed(places: [Place], before: Fountain, after: Fountain) -> Bool {
  moves.differs_only_at(before, after, places) and every place in places {
    place.is_in(before) and place.opening(after).delay < place.opening(before).delay
  }
}

spec fn delay_at(fountain: Fountain, place: Place) -> Int {
  if place.is_in(fountain) { place.opening(fountain).delay } else { 0 }
}

spec fn total_delay(fountain: Fountain, places: [Place]) -> Int {
  opaque

  claim result >= 0

  places.sum(place => delay_at(fountain, place))
}

proof fn trims_lower_the_total(
  before: Fountain,
  after: Fountain,
  trimmed: [Place],
  places: [Place],
) {
  require are_trimmed(trimmed, before, after) and trimmed.size > 0 and places.has(trimmed[0])
  claim total_delay(after, places) < total_delay(before, places)

  moves.sum_falls(places, place => delay_at(after, place), place => delay_at(before, place))
}

// Demand changes only where the openings that were trimmed could run.
proof fn only_jets_alongside_become_late(
  before: Fountain,
  after: Fountain,
  trimmed: [Place],
  suspects: [Place],
) {
  require are_trimmed(trimmed, before, after) and include_all_late(trimmed, before)
  require include_all_alongside(suspects, before, trimmed)
  claim include_all_late(suspects, after)

  prove every time: Int {
    is_within(trimmed, before, time) or after.demand_at(time) == before.demand_at(time)
  } by {
    prove every nozzle, valve in before.valves {
      is_within(trimmed, before, time)
        or after.valves[nozzle].asked_at(time) == valve.asked_at(time)
    }
  }
}

spec fn is_within(places: [Place], fountain: Fountain, time: Int) -> Bool {
  any place in places {
    place.opening(fountain).jet.launch() <= time < place.opening(fountain).end()
  }
}
