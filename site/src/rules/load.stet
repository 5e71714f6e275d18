// How hard the pump works over the whole show.
import ./fountain { Fountain }

// A stretch of time in which no jet starts or stops.
pub data Stretch { start: Int, end: Int, demand: Int, delivered: Int }

// The stretches in which any water runs, in order.
pub fn stretches(fountain: Fountain) -> List<Stretch> {
  claim every stretch in result { stretch.delivered <= fountain.capacity }

  var moments = List<Int>()
  for valve in fountain.valves {
    for opening in valve.openings { moments.extend([opening.start(), opening.end()]) }
  }

  moments.sort()
  var found = List<Stretch>()
  for i in 1..moments.size {
    (start, end) = (moments[i - 1], moments[i])
    demand = fountain.demand_at(start)
    if start < end and demand > 0 {
      found.push(Stretch { start, end, demand, delivered: fountain.flows_at(start).sum() })
    }
  }

  found
}
