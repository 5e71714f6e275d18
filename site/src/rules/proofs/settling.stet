// Why settling comes to an end. No move takes a jet further from its beat, so the jets' total
// earliness never grows. A move either lowers that, or leaves fewer jets straggling from their
// sets.
part of settling

spec fn are_all_places(fountain: Fountain, places: [Place]) -> Bool {
  every place in places { place.is_in(fountain) } and every nozzle, valve in fountain.valves {
    every index in 0..valve.openings.size { places.has(Place { nozzle, index }) }
  }
}

spec fn are_of_one_set(fountain: Fountain, a: Place, b: Place) -> Bool {
  a.is_in(fountain)
    and b.is_in(fountain)
    and a.opening(fountain).jet.peak == b.opening(fountain).jet.peak
    and a.opening(fountain).jet.flow == b.opening(fountain).jet.flow
    and a.opening(fountain).jet.duration == b.opening(fountain).jet.duration
}

spec fn is_whole_set(fountain: Fountain, set: [Place]) -> Bool {
  set.size > 0 and every place: Place { set.has(place) == are_of_one_set(fountain, set[0], place) }
}

// The move is for some of the set, and leaves out none that has as much room as one of those.
spec fn takes_all_that_can(fountain: Fountain, move: Move, set: [Place]) -> Bool {
  every place in move.places {
    set.has(place)
      and place.is_in(fountain)
      and move.delay <= place.most_delay(fountain)
      and every other in set {
        other.is_in(fountain)
          and (other.most_delay(fountain) < place.most_delay(fountain) or move.places.has(other))
      }
  }
}

spec fn early_ms_at(fountain: Fountain, place: Place) -> Int {
  if place.is_in(fountain) { max(0, fountain.early_ms(place.opening(fountain))) } else { 0 }
}

spec fn earliness(fountain: Fountain, places: [Place]) -> Int {
  opaque

  claim result >= 0

  places.sum(place => early_ms_at(fountain, place))
}

// A jet straggles if it opens apart from one of its set that has at least as much room for a delay.
spec fn straggles(fountain: Fountain, place: Place) -> Bool {
  any other: Place {
    are_of_one_set(fountain, place, other)
      and other.most_delay(fountain) >= place.most_delay(fountain)
      and other.opening(fountain).delay != place.opening(fountain).delay
  }
}

spec fn stragglers(fountain: Fountain, places: [Place]) -> Int {
  opaque

  claim result >= 0

  places.sum(place => Int(straggles(fountain, place)))
}

spec fn has_fewer_stragglers(before: Fountain, after: Fountain) -> Bool {
  every place: Place { straggles(before, place) or not straggles(after, place) }
    and any place: Place { straggles(before, place) and not straggles(after, place) }
}

spec fn helps(before: Fountain, after: Fountain) -> Bool {
  moves.brings_one_nearer(before, after) or has_fewer_stragglers(before, after)
}

spec fn is_progress(before: Fountain, after: Fountain, places: [Place]) -> Bool {
  earliness(after, places) < earliness(before, places)
    or (earliness(after, places) == earliness(before, places)
      and stragglers(after, places) < stragglers(before, places))
}

proof fn delays_leave_sets_whole(before: Fountain, after: Fountain, set: [Place]) {
  require has_same_jets(before, after) and is_whole_set(before, set)
  claim is_whole_set(after, set)
}

proof fn a_move_is_progress(before: Fountain, after: Fountain, places: [Place]) {
  require are_all_places(before, places)
    and moves.is_no_worse(before, after)
    and helps(before, after)
  claim is_progress(before, after, places)

  prove every place: Place { places.has(place) == place.is_in(before) }

  // The total earliness doesn't grow, and either it or the count of stragglers falls.
  sum_le(places, place => early_ms_at(after, place), place => early_ms_at(before, place))
  if moves.brings_one_nearer(before, after) {
    // One term is smaller, and none is larger.
    sum_falls(places, place => early_ms_at(after, place), place => early_ms_at(before, place))
  } else {
    sum_falls(places, place => Int(straggles(after, place)), place => Int(straggles(before, place)))
  }
}

proof fn gathering_leaves_fewer_stragglers(
  before: Fountain,
  after: Fountain,
  set: [Place],
  move: Move,
) {
  require is_whole_set(before, set) and moves.was_made(move, before, after)
  require takes_all_that_can(before, move, set) and not share_a_delay(before, move.places)
  claim has_fewer_stragglers(before, after)

  prove every place: Place {
    if place.is_in(before) { place.most_delay(after) == place.most_delay(before) }
  }

  // Those that moved straggle no more, and at least one of them did.
  prove every place in move.places { not straggles(after, place) }
  prove any place in move.places { straggles(before, place) }

  // Those that were left behind were straggling already, and other sets haven't changed.
  prove every place in set { move.places.has(place) or straggles(before, place) }
  prove every place: Place {
    set.has(place) or straggles(after, place) == straggles(before, place)
  }
}
