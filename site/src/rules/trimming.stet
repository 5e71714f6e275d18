// The rounds in timing.stet aim only a jet's first water, and may not settle, so they can leave a
// jet late. This trims such delays.
import ./fountain { Fountain, has_same_jets }
import ./lateness
import ./moves { Place }

part proofs/trimming

// A trim changes which jets share the pump, and so can make another late, and so on through a whole
// show. Each round therefore looks only at the jets that ran alongside the last one's trims.
pub fn trim_delays(aimed: Fountain) -> Fountain {
  claim lateness.is_never_late(result)
  claim has_same_jets(aimed, result)
  claim if lateness.is_never_late(aimed) { result == aimed }
  claim terminates

  var fountain = aimed, suspects = moves.all_places(aimed)
  spec places = suspects
  loop {
    decreases total_delay(fountain, places)
    invariant has_same_jets(aimed, fountain) and include_all_late(suspects, fountain)

    trims = trims_among(fountain, suspects)
    if trims.is_empty() { return fountain }
    late = trims.map(trim => trim.0)
    suspects = alongside(fountain, late)
    spec before = fountain
    moves.set_delays(edit fountain, trims)
    proof trims_lower_the_total(before, fountain, late, places)
    proof only_jets_alongside_become_late(before, fountain, late, suspects)
  }
}

// Those of these openings that are late, and the delays that they're trimmed to.
fn trims_among(fountain: Fountain, places: [Place]) -> List<(Place, Int)> {
  proved require every place in places { place.is_in(fountain) }
  claim every (place, delay) in result {
    place.is_in(fountain)
      and lateness.is_late(fountain, place.opening(fountain))
      and 0 <= delay < place.opening(fountain).delay
  }

  claim every place in places {
    if lateness.is_late(fountain, place.opening(fountain)) { result.any(trim => trim.0 == place) }
  }

  var trims = List<(Place, Int)>()
  for place in places {
    opening = place.opening(fountain)
    excess_ms = lateness.excess_ms(fountain, opening)
    if excess_ms > 0 { trims.push((place, opening.delay - excess_ms)) }
  }

  trims
}

// The openings that run with any of these, or would if its delay were trimmed.
fn alongside(fountain: Fountain, places: [Place]) -> List<Place> {
  proved require every place in places { place.is_in(fountain) }
  claim include_all_alongside(result, fountain, places)

  var found = List<Place>()
  for at, place in places {
    invariant include_all_alongside(found, fountain, places[..at])

    opening = place.opening(fountain)
    found.append(moves.running_between(fountain, opening.jet.launch(), opening.end()))
  }

  Set.of(found).keys()
}
