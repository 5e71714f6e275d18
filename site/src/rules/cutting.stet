// The rounds in timing.stet aim only a jet's first water, and may not settle, so they can leave a
// jet late. This cuts such delays back.
import ./fountain { Fountain, has_same_jets }
import ./moves { Place }
import ./timing

part proofs/cutting

// A cut changes which jets share the pump, and so can make another late, and so on through a whole
// show. Each round therefore looks only at the jets that ran alongside the last one's cuts.
pub fn cut_back(aimed: Fountain) -> Fountain {
  claim timing.is_never_late(result)
  claim has_same_jets(aimed, result)
  claim if timing.is_never_late(aimed) { result == aimed }
  claim terminates

  var fountain = aimed, suspects = moves.all_places(aimed)
  spec places = suspects
  loop {
    decreases total_delay(fountain, places)
    invariant has_same_jets(aimed, fountain) and include_all_late(suspects, fountain)

    cuts = cuts_among(fountain, suspects)
    if cuts.is_empty() { return fountain }
    late = cuts.map(cut => cut.0)
    suspects = alongside(fountain, late)
    spec before = fountain
    moves.set_delays(edit fountain, cuts)
    proof cuts_lower_the_total(before, fountain, late, places)
    proof only_jets_alongside_become_late(before, fountain, late, suspects)
  }
}

// Those of these openings that are late, and the delays that they're cut back to.
fn cuts_among(fountain: Fountain, places: [Place]) -> List<(Place, Int)> {
  proved require every place in places { place.is_in(fountain) }
  claim every (place, delay) in result {
    place.is_in(fountain)
      and timing.is_late(fountain, place.opening(fountain))
      and 0 <= delay < place.opening(fountain).delay
  }

  claim every place in places {
    if timing.is_late(fountain, place.opening(fountain)) { result.any(cut => cut.0 == place) }
  }

  var cuts = List<(Place, Int)>()
  for place in places {
    opening = place.opening(fountain)
    excess_ms = timing.excess_ms(fountain, opening)
    if excess_ms > 0 { cuts.push((place, opening.delay - excess_ms)) }
  }

  cuts
}

// The openings that run with any of these, or would if its delay were cut.
fn alongside(fountain: Fountain, places: [Place]) -> List<Place> {
  proved require every place in places { place.is_in(fountain) }
  claim include_all_alongside(result, fountain, places)

  var found = List<Place>()
  for at, place in places {
    invariant include_all_alongside(found, fountain, places[..at])

    opening = place.opening(fountain)
    found.append(moves.running_between(fountain, opening.jet.launch(), opening.end()))
  }

  Set.of(found).keys()
}
