// One pump feeds every nozzle. When they ask for more than it has, the pressure drops, and they all
// lose the same fraction of their flow.
import ./water { Flow }

pub const min_capacity = 2000
pub const max_capacity = 14_000

// The most that the pump can deliver, in tenths of a liter a minute.
pub type Capacity = Int where min_capacity <= it <= max_capacity

// What a nozzle gets when it asks for `asked`, and all of them together ask for `demand`.
pub fn share(asked: Flow, demand: Int, capacity: Capacity) -> Flow {
  claim result <= asked
  claim (result == asked) == (demand <= capacity or asked == 0)

  // In a sag it gets its fraction of the pump, rounded down.
  claim if demand > capacity { result * demand <= asked * capacity < (result + 1) * demand }

  if demand <= capacity { asked } else { asked * capacity / demand }
}

// What each of the nozzles gets.
pub fn deliver(asked: [Flow], capacity: Capacity) -> List<Flow> {
  claim result.sum() <= capacity
  claim result.size == asked.size
  claim every i in 0..asked.size { result[i] == share(asked[i], asked.sum(), capacity) }

  demand = asked.sum()
  var given = List<Flow>()
  for at, flow in asked {
    invariant if demand > capacity {
      given.sum() * demand <= asked[..at].sum() * capacity
    } else {
      given.sum() == asked[..at].sum()
    }

    given.push(share(flow, demand, capacity))
  }

  given
}

expect deliver([1000, 0, 1000], 2000) == [1000, 0, 1000]
expect deliver([1500, 1000, 0, 1500], 2000) == [750, 500, 0, 750]
expect deliver([1000, 1000, 1000], 2000) == [666, 666, 666]
