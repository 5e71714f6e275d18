// The valves and their pump together, and what flows through them at each moment.
import ./jet { Jet, Opening }
import ./nozzles { Nozzle }
import ./pump { Capacity }
import ./valve { Valve }
import ./water { Flow }

pub data Fountain { capacity: Capacity, valves: List<Valve> } where valves.size == nozzles.count

pub fn Fountain.new(capacity: Capacity) -> Fountain {
  Fountain { capacity, valves: List.filled(nozzles.count, Valve()) }
}

// Each valve plays only its own nozzle's jets, so a jet's nozzle says which valve is meant.
pub spec fn is_wired_right(valves: [Valve]) -> Bool {
  every nozzle, valve in valves {
    every opening in valve.openings { opening.jet.nozzle == nozzle }
  }
}

// The two differ in nothing but their openings' delays.
pub spec fn has_same_jets(before: Fountain, after: Fountain) -> Bool {
  after.capacity == before.capacity and every nozzle, valve in before.valves {
    openings = after.valves[nozzle].openings
    openings.size == valve.openings.size
      and every index, opening in valve.openings { openings[index].jet == opening.jet }
  }
}

// What all of the open valves are asking of the pump.
pub fn Fountain.demand_at(self, time: Int) -> Int { @valves.sum(valve => valve.asked_at(time)) }

// What leaves each nozzle.
pub fn Fountain.flows_at(self, time: Int) -> List<Flow> {
  // Total flow never exceeds the pump's capacity.
  claim result.sum() <= @capacity
  claim result.size == nozzles.count
  claim every nozzle, valve in @valves {
    result[nozzle] == pump.share(valve.asked_at(time), @demand_at(time), @capacity)
  }

  pump.deliver(@valves.map(valve => valve.asked_at(time)), @capacity)
}

// When any water next starts or stops, or `end` if that's sooner.
pub fn Fountain.steady_until(self, time: Int, end: Int) -> Int {
  require time < end
  claim time < result <= end
  claim every later in time..result { @demand_at(later) == @demand_at(time) }

  var until = end
  for valve in @valves { until = valve.steady_until(time, until) }
  until
}

// What an opening gets at a time when it's running.
pub fn Fountain.flow_of(self, opening: Opening, time: Int) -> Flow {
  pump.share(opening.jet.flow, @demand_at(time), @capacity)
}

// An opening's highest water is the greatest flow that it gets.
pub fn Fountain.highest_flow(self, opening: Opening) -> Flow {
  claim every time in opening.start()..opening.end() { @flow_of(opening, time) <= result }
  claim any time in opening.start()..opening.end() { @flow_of(opening, time) == result }

  var time = opening.start(), highest = @flow_of(opening, time)
  while highest < opening.jet.flow {
    invariant opening.start() <= time < opening.end()
    invariant every done in opening.start()..=time { @flow_of(opening, done) <= highest }

    time = @steady_until(time, opening.end())
    if time == opening.end() { break }
    highest = max(highest, @flow_of(opening, time))
  }

  highest
}

// All of the time for which an opening gets just this flow, whether or not that's in one piece.
pub fn Fountain.ms_at_flow(self, opening: Opening, flow: Flow) -> Int {
  spec start = opening.start()
  claim result == range_list(start, opening.end()).count(time => @flow_of(opening, time) == flow)

  var time = opening.start(), total = 0
  while time < opening.end() {
    invariant start <= time <= opening.end()
    invariant total == range_list(start, time).count(done => @flow_of(opening, done) == flow)

    until = @steady_until(time, opening.end())
    if @flow_of(opening, time) == flow { total += until - time }
    time = until
  }

  total
}

// When an opening's first water really reaches the top.
pub fn Fountain.first_peak(self, opening: Opening) -> Int {
  claim result <= opening.jet.peak + opening.delay

  opening.start() + water.rise_ms(@flow_of(opening, opening.start()))
}

pub fn Fountain.early_ms(self, opening: Opening) -> Int { opening.jet.peak - @first_peak(opening) }

// The greatest demand from `start` until just before `end`. Demand only grows when a jet starts, so
// those are the only other moments to look at.
pub fn Fountain.worst_demand(self, start: Int, end: Int) -> Int {
  require start < end
  claim every time in start..end { @demand_at(time) <= result }
  claim any time in start..end { @demand_at(time) == result }

  moments = [start] + @valves.flat_map(valve => valve.starts_between(start, end - 1))
  worst = moments.map(time => @demand_at(time)).max() else panic("there's at least one moment")
  prove every time in moments { @demand_at(time) <= worst }

  prove every time in start..end { @demand_at(time) <= worst } by {
    demand_peaks_at_a_start(self, start, time, worst)
  }

  worst
}

pub spec fn is_fully_fed(fountain: Fountain, opening: Opening) -> Bool {
  every time in opening.start()..opening.end() { fountain.demand_at(time) <= fountain.capacity }
}

// Unlike `worst_demand`, this stops at the first overload, which matters under a long plume.
pub fn Fountain.sags(self, opening: Opening) -> Bool {
  claim result == not is_fully_fed(self, opening)

  (start, end) = (opening.start(), opening.end())
  if @demand_at(start) > @capacity { return true }
  moments = @valves.flat_map(valve => valve.starts_between(start, end - 1))
  if moments.any(time => @demand_at(time) > @capacity) { return true }

  prove every time in start..end { @demand_at(time) <= @capacity } by {
    demand_peaks_at_a_start(self, start, time, @capacity)
  }

  false
}

proof fn demand_peaks_at_a_start(fountain: Fountain, start: Int, time: Int, limit: Int) {
  require start <= time and fountain.demand_at(start) <= limit
  require every valve in fountain.valves {
    every opening in valve.openings {
      if start < opening.start() <= time { fountain.demand_at(opening.start()) <= limit }
    }
  }

  claim fountain.demand_at(time) <= limit
  decreases time - start

  is_a_start = any valve in fountain.valves {
    any it in valve.openings { it.start() == time }
  }

  // If no jet starts now, no valve asks for more than it did a millisecond ago.
  if time > start and not is_a_start { demand_peaks_at_a_start(fountain, start, time - 1, limit) }
}
