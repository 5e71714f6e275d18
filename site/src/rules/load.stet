// How hard the pump works over the whole show.
import ./fountain { Fountain }
import ./nozzles
import ./water

// A time during which no jet starts or stops.
pub data Period { start: Int, end: Int, demand: Int, delivered: Int }

// The periods in which any water runs, in order.
pub fn periods(fountain: Fountain) -> List<Period> {
  claim every period in result { period.delivered <= fountain.capacity }

  var moments = List<Int>()
  for valve in fountain.valves {
    for opening in valve.openings { moments.extend([opening.start(), opening.end()]) }
  }

  moments.sort()
  var found = List<Period>()
  for i in 1..moments.size {
    (start, end) = (moments[i - 1], moments[i])
    demand = fountain.demand_at(start)
    if start < end and demand > 0 {
      found.push(Period { start, end, demand, delivered: fountain.flows_at(start).sum() })
    }
  }

  found
}

// The demand from this time until the next level's.
pub data Level { time: Int, demand: Int } where 0 <= demand <= nozzles.count * water.max_flow

// There's a level at `from`, and one at each moment up to `to` when a jet starts or stops.
pub fn levels(fountain: Fountain, from: Int, to: Int) -> List<Level> {
  require from <= to
  claim result.size > 0 and result[0].time == from
  claim every level in result { from <= level.time <= to }

  var found = List<Level>(), time = from
  while time <= to {
    found.push(Level { time, demand: fountain.demand_at(time) })
    time = fountain.steady_until(time, to + 1)
  }

  found
}
