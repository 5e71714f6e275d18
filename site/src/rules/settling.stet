// The rounds in timing.stet move every jet at once, and can leave some early that needn't be. This
// goes on from there, moving one set at a time until no move helps. A set is the jets of one height
// that are due together.
import ./fountain { Fountain }
import ./jet { Jet }
import ./moves { Move, Place, are_together }
import ./pump
import ./timing
import ./water

fn set_of(jet: Jet) -> (Int, Int) { (jet.peak, jet.flow) }

// This ends, since a move takes no jet further from its beat, and either brings one nearer or
// gathers more of a set together.
pub fn settle(aimed: Fountain) -> Fountain {
  proved require timing.is_never_late(aimed)
  claim moves.is_no_worse(aimed, result)

  var sets = Map<(Int, Int), List<Place>>()
  for nozzle, valve in aimed.valves {
    for index, opening in valve.openings {
      sets.get_or_insert(set_of(opening.jet), []).push(Place { nozzle, index })
    }
  }

  var fountain = aimed, unsettled = Set.of(sets.keys())
  while not unsettled.is_empty() {
    for key in unsettled.keys().sorted() {
      unsettled.swap_remove(key)
      set = sets[key]
      choices = gathering_moves(fountain, set) + later_moves(fountain, set)
      if moves.make_first_helpful(edit fountain, choices) {
        for jet in jets_near(fountain, set) { unsettled.add(set_of(jet)) }
      }
    }
  }

  fountain
}

// The jets that could run alongside a set, including its own. Its move may have freed them to move.
fn jets_near(fountain: Fountain, set: [Place]) -> List<Jet> {
  (from, to) = moves.span(fountain, set)
  moves.running_between(fountain, from - water.max_rise_ms, to + water.max_rise_ms)
    .map(place => place.opening(fountain).jet)
    .filter(jet => jet.launch() < to and from < jet.peak + jet.duration)
}

// The moves that bring a set back together. A rest that holds a jet back in just one of the rounds
// can leave it apart from the others.
fn gathering_moves(fountain: Fountain, set: [Place]) -> List<Move> {
  if are_together(fountain, set) { return [] }
  moves_from(fountain, set, 0).filter(move => not are_together(fountain, move.places))
}

// The moves that bring jets which open together nearer their beat.
fn later_moves(fountain: Fountain, set: [Place]) -> List<Move> {
  Set.of(set.map(place => place.opening(fountain).delay)).keys().sorted().flat_map(delay => {
    together = set.filter(place => place.opening(fountain).delay == delay)
    early_ms = fountain.early_ms(together[0].opening(fountain))
    if early_ms == 0 { return List<Move>() }
    moves_from(fountain, together, delay + 1).filter(move => move.early_ms < early_ms)
  })
}

// The moves worth trying with a delay of `least` or more, the nearest to the beat first. Each
// leaves behind any jet whose rest it would cost.
fn moves_from(fountain: Fountain, set: [Place], least: Int) -> List<Move> {
  jet = set[0].opening(fountain).jet
  var found = List<Move>(), first = least
  for last in edges(fountain, set, least) {
    if last < first { continue }
    places = set.filter(place => last <= place.most_delay(fountain))
    start = jet.launch() + last
    joining = places.count(place => not place.opening(fountain).runs_at(start))
    flow = pump.share(jet.flow, fountain.demand_at(start) + joining * jet.flow, fountain.capacity)
    on_beat = water.rise_ms(jet.flow) - water.rise_ms(flow)
    delay = min(on_beat, last)
    if delay >= first {
      found.push(Move { places, delay, early_ms: on_beat - delay })
    }

    first = last + 1
  }

  found.sorted_by(move => move.early_ms)
}

// The delays, in order, past which a set's water would meet different jets, or a rest would hold
// one back. From one to the next, a longer delay only makes the set peak later, so one try is
// enough.
fn edges(fountain: Fountain, set: [Place], least: Int) -> List<Int> {
  jet = set[0].opening(fountain).jet
  launch = jet.launch()
  var found = set.map(place => min(place.most_delay(fountain), water.rise_ms(jet.flow)))
  most = found.max() else panic("a set has at least one jet")
  for duration in Set.of(set.map(place => place.opening(fountain).jet.duration)) {
    for place in moves.running_between(fountain, launch + least, launch + most + duration) {
      other = place.opening(fountain)
      (starts, ends) = (other.start() - launch, other.end() - launch)
      found.extend([starts - duration, starts - 1, starts, ends - 1])
    }
  }

  found.filter(delay => least <= delay <= most).sorted()
}
