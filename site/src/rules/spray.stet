// The water that's in the air. A drop remembers only how it left its nozzle, so nothing that a
// valve or the pump does later can change its flight.
import ./fountain { Fountain }
import ./jet { Time }
import ./nozzles { Nozzle }
import ./water { Flow }

// A running nozzle is shown as throwing one drop in each tick.
pub const tick_ms = 10

pub data Drop { cue: Size, nozzle: Nozzle, flow: Flow, launched: Int }

pub fn Drop.is_flying_at(self, time: Int) -> Bool {
  @launched <= time < @launched + water.flight_ms(@flow)
}

// A drop for each nozzle that's running at this time.
pub fn launched_at(fountain: Fountain, time: Int) -> List<Drop> {
  claim every drop in result {
    drop.launched == time and drop.flow == fountain.flows_at(time)[drop.nozzle]
  }

  claim every nozzle, flow in fountain.flows_at(time) {
    flow == 0 or any drop in result { drop.nozzle == nozzle }
  }

  flows = fountain.flows_at(time)
  var drops = List<Drop>()
  for nozzle, valve in fountain.valves {
    jet = valve.jet_at(time) else continue
    drops.push(Drop { cue: jet.cue, nozzle, flow: flows[nozzle], launched: time })
  }

  drops
}

// Every drop that has been thrown and hasn't yet landed.
pub fn airborne(fountain: Fountain, time: Time) -> List<Drop> {
  claim every tick in 0..=time / tick_ms {
    every drop in launched_at(fountain, tick * tick_ms) {
      if drop.is_flying_at(time) { result.has(drop) }
    }
  }

  claim every drop in result { drop.is_flying_at(time) and was_thrown(fountain, drop) }

  first_tick = max(0, time - 2 * water.max_rise_ms) / tick_ms
  var drops = List<Drop>()
  for tick in first_tick..=time / tick_ms {
    drops.append(launched_at(fountain, tick * tick_ms).filter(drop => drop.is_flying_at(time)))
  }

  drops
}

spec fn was_thrown(fountain: Fountain, drop: Drop) -> Bool {
  drop.launched >= 0
    and drop.launched % tick_ms == 0
    and launched_at(fountain, drop.launched).has(drop)
}

// Water that's in the air stays there for its whole flight, whatever its valve does meanwhile.
pub proof fn water_keeps_flying(fountain: Fountain, drop: Drop, now: Time, later: Time) {
  require airborne(fountain, now).has(drop)
  require now <= later < drop.launched + water.flight_ms(drop.flow)
  claim airborne(fountain, later).has(drop)
}
