// The rounds in timing.stet move every jet at once, and they and the trims can leave some early
// that needn't be. This goes on from there, moving one set at a time until no move helps. A set is
// the jets of one height and one length that are due together.
import ./fountain { Fountain, has_same_jets }
import ./jet { Jet }
import ./lateness
import ./load { Level }
import ./moves { Move, Place, are_together, share_a_delay, sum_falls }
import ./pump
import ./water

part proofs/settling

fn set_of(jet: Jet) -> (Int, Int, Int) { (jet.peak, jet.flow, jet.duration) }

// proofs/settling.stet shows why this ends.
pub fn settle(aimed: Fountain) -> Fountain {
  proved require lateness.is_never_late(aimed)
  claim moves.is_no_worse(aimed, result)
  claim terminates

  places = moves.all_places(aimed)
  sets = sets_among(aimed, places)
  var fountain = aimed, unsettled = Set.of(sets.keys())
  while not unsettled.is_empty() {
    // A pass leaves a set unsettled only if it made a move, and each move is progress.
    decreases (earliness(fountain, places), stragglers(fountain, places), unsettled.size)
    invariant moves.is_no_worse(aimed, fountain)
    invariant every key in unsettled { sets.has(key) }

    spec at_first = fountain
    keys = unsettled.keys().sorted()
    for at, key in keys {
      invariant moves.is_no_worse(aimed, fountain)
      invariant every left in unsettled { sets.has(left) }
      invariant is_progress(at_first, fountain, places)
        or (fountain == at_first and every left in unsettled { keys[at..].has(left) })

      unsettled.swap_remove(key)
      set = sets[key]
      spec before = fountain
      proof delays_leave_sets_whole(aimed, fountain, set)
      if move_set(edit fountain, set) {
        proof a_move_is_progress(before, fountain, places)
        for jet in jets_near(fountain, set) { unsettled.add(set_of(jet)) }
      }
    }

    // A pass that made no move has crossed off every set, so there's no first one left.
    prove unsettled.is_empty() or unsettled.has(unsettled.keys()[0])
    prove is_progress(at_first, fountain, places) or (fountain == at_first and unsettled.size == 0)
  }

  fountain
}

fn sets_among(fountain: Fountain, places: [Place]) -> Map<(Int, Int, Int), List<Place>> {
  proved require are_all_places(fountain, places)
  claim every _, set in result { is_whole_set(fountain, set) }
  claim every place in places { result.has(set_of(place.opening(fountain).jet)) }

  var sets = Map<(Int, Int, Int), List<Place>>()
  for at, place in places {
    invariant every key, set in sets {
      set.size > 0 and every member in set {
        member.is_in(fountain) and set_of(member.opening(fountain).jet) == key
      }
    }

    invariant every done in places[..at] {
      sets.get(set_of(done.opening(fountain).jet)) is some(set) and set.has(done)
    }

    sets.get_or_insert(set_of(place.opening(fountain).jet), []).push(place)
  }

  prove every place: Place { places.has(place) == place.is_in(fountain) }
  sets
}

// Makes the best move that there is for this set, or returns false if there's none.
fn move_set(edit fountain: Fountain, set: [Place]) -> Bool {
  proved require lateness.is_never_late(fountain) and is_whole_set(fountain, set)
  claim moves.is_no_worse(old fountain, fountain)
  claim if result { helps(old fountain, fountain) } else { fountain == old fountain }

  spec before = fountain
  choices = gathering_moves(fountain, set) + later_moves(fountain, set)
  has_moved = moves.make_first_helpful(edit fountain, choices)
  prove every move in choices {
    if moves.was_made(move, before, fountain) and not share_a_delay(before, move.places) {
      has_fewer_stragglers(before, fountain)
    }
  } by {
    gathering_leaves_fewer_stragglers(before, fountain, set, move)
  }

  has_moved
}

// The jets that could run alongside a set, including its own. Its move may have freed them to move.
fn jets_near(fountain: Fountain, set: [Place]) -> List<Jet> {
  proved require set.size > 0 and every place in set { place.is_in(fountain) }
  claim every jet in result {
    any valve in fountain.valves {
      any opening in valve.openings { opening.jet == jet }
    }
  }

  (from, to) = moves.span(fountain, set)
  moves.running_between(fountain, from - water.max_rise_ms, to + water.max_rise_ms)
    .map(place => place.opening(fountain).jet)
    .filter(jet => jet.launch() < to and from < jet.peak + jet.duration)
}

// The moves that bring a set back together. A rest that holds a jet back in just one of the rounds
// can leave it apart from the others.
fn gathering_moves(fountain: Fountain, set: [Place]) -> List<Move> {
  proved require every place in set { place.is_in(fountain) }
  claim every move in result { takes_all_that_can(fountain, move, set) }

  if are_together(fountain, set) { return [] }
  moves_from(fountain, set, 0).filter(move => not are_together(fountain, move.places))
}

// The moves that bring jets which open together nearer their beat.
fn later_moves(fountain: Fountain, set: [Place]) -> List<Move> {
  proved require every place in set { place.is_in(fountain) }
  claim every move in result { share_a_delay(fountain, move.places) }

  delays_among(fountain, set).flat_map(delay => nearer_moves(fountain, set, delay))
}

fn delays_among(fountain: Fountain, set: [Place]) -> List<Int> {
  proved require every place in set { place.is_in(fountain) }
  claim every delay in result {
    any place in set { place.opening(fountain).delay == delay }
  }

  Set.of(set.map(place => place.opening(fountain).delay)).keys().sorted()
}

// The same, for just those of the set that have this delay.
fn nearer_moves(fountain: Fountain, set: [Place], delay: Int) -> List<Move> {
  proved require every place in set { place.is_in(fountain) }
  proved require any place in set { place.opening(fountain).delay == delay }
  claim every move in result { share_a_delay(fountain, move.places) }

  together = set.filter(place => place.opening(fountain).delay == delay)
  early_ms = fountain.early_ms(together[0].opening(fountain))
  if early_ms == 0 { return [] }
  moves_from(fountain, together, delay + 1).filter(move => move.early_ms < early_ms)
}

// The moves worth trying with a delay of `least` or more, the nearest to the beat first. Each
// leaves behind any jet whose rest it would cost.
fn moves_from(fountain: Fountain, set: [Place], least: Int) -> List<Move> {
  proved require set.size > 0 and every place in set { place.is_in(fountain) }
  proved require 0 <= least <= water.max_rise_ms + 1
  claim every move in result { takes_all_that_can(fountain, move, set) }

  jet = set[0].opening(fountain).jet
  rooms = set.map(place => min(place.most_delay(fountain), water.rise_ms(jet.flow)))
  most = rooms.max() else panic("a set has at least one jet")
  if most < least { return [] }
  levels = load.levels(fountain, jet.launch() + least, jet.launch() + most + jet.duration)
  edges = (rooms + meetings(jet, levels)).filter(delay => least <= delay <= most).sorted()

  // From one edge to the next, the same jets move and every jet gets the same flows. A longer delay
  // then only makes the set peak later, so one try is enough.
  var found = List<Move>(), first = least, at = 0
  for last in edges {
    if last < first { continue }
    places = set.filter(place => last <= place.most_delay(fountain))
    while at + 1 < levels.size and levels[at + 1].time <= jet.launch() + last { at += 1 }
    if best_between(fountain, jet, places, levels[at..], first, last) is some((delay, early_ms)) {
      found.push(Move { places, delay, early_ms })
    }

    first = last + 1
  }

  found.sorted_by(move => move.early_ms)
}

// The longest delay from `first` to `last` with which these jets wouldn't be late, and how early
// they would then peak. `levels` begins with the one that they would start in.
fn best_between(
  fountain: Fountain,
  jet: Jet,
  places: [Place],
  levels: [Level],
  first: Int,
  last: Int,
) -> (Int, Int)? {
  proved require levels.size > 0 and every place in places { place.is_in(fountain) }
  proved require 0 <= first <= last <= water.max_rise_ms
  claim if result is some((delay, _)) { first <= delay <= last }

  on_beat = time_saved(fountain, jet, places, levels[0])
  var delay = min(on_beat, last)
  for level in levels[1..] {
    if delay < first or level.time >= jet.launch() + last + jet.duration { break }
    delay = min(delay, time_saved(fountain, jet, places, level) + lateness.max_late_ms)
  }

  if delay >= first { (delay, on_beat - delay) } else { none }
}

// The delays past which a jet's start or end would reach a new level, or leave that moment behind.
fn meetings(jet: Jet, levels: [Level]) -> List<Int> {
  var found = List<Int>()
  for level in levels {
    starts = level.time - jet.launch()
    found.extend([starts - jet.duration - 1, starts - jet.duration, starts - 1, starts])
  }

  found
}

// How much the sag would shorten the rise of these jets, if they all ran at this level's time.
fn time_saved(fountain: Fountain, jet: Jet, places: [Place], level: Level) -> Int {
  proved require every place in places { place.is_in(fountain) }

  joining = places.count(place => not place.opening(fountain).runs_at(level.time))
  flow = pump.share(jet.flow, level.demand + joining * jet.flow, fountain.capacity)
  water.rise_ms(jet.flow) - water.rise_ms(flow)
}
