// One nozzle's valve, which has to rest between its openings.
import ./jet { Jet, Opening }
import ./water { Flow }

pub const rest_ms = 200

// Planning spends most of its time searching for openings, so their `starts` are kept ready.
pub type Valve { pub readonly openings: List<Opening> = [], starts: List<i32> = [] }
  claim @starts.size == @openings.size
  claim every i, opening in @openings { @starts[i] == opening.start() }
  // Each opening closes, and the valve has its rest, before any later one opens.
  claim every later in 0..@openings.size {
    every earlier in 0..later {
      @openings[earlier].closes() + rest_ms <= @openings[later].opens()
    }
  }
  // That would still be so if any delay were taken back.
  claim every later in 0..@openings.size {
    every earlier in 0..later { leaves_rest(@openings[earlier], @openings[later].jet) }
  }

fn leaves_rest(earlier: Opening, later: Jet) -> Bool { earlier.end() + rest_ms <= later.launch() }

pub fn Valve.new() -> Valve { Valve {} }

// Adds a jet, or returns false if there's no room for it with a rest on each side. It needn't go
// last, since a tall jet may leave the nozzle well before a low one that peaks sooner.
pub fn Valve.admit(edit self, jet: Jet) -> Bool {
  spec was = old @openings
  claim result == every other in was {
    other.end() + rest_ms <= jet.launch()
      or jet.launch() + jet.duration + rest_ms <= other.jet.launch()
  }

  claim if result { is_permutation(@openings, was + [Opening { jet }]) } else { @openings == was }

  opening = Opening { jet }
  index = @count_started(jet.launch())
  if index > 0 and not leaves_rest(@openings[index - 1], jet) { return false }
  if @openings.get(index) is some(next) and not leaves_rest(opening, next.jet) { return false }
  @openings.insert(index, opening)
  @starts.insert(index, i32(jet.launch()))
  true
}

// The longest delay for an opening that leaves the valve its rest.
pub fn Valve.most_delay(self, index: Size) -> Int {
  require index < @openings.size

  opening = @openings[index]
  next = @openings.get(index + 1) else return water.max_rise_ms
  min(water.max_rise_ms, opening.delay + next.jet.launch() - rest_ms - opening.end())
}

// Gives an opening as much of this delay as leaves the valve its rest.
pub fn Valve.set_delay(edit self, index: Size, wanted: Int) {
  require index < @openings.size
  claim @openings.size == old @openings.size
  claim every i in 0..@openings.size { @openings[i].jet == (old @openings)[i].jet }
  claim if wanted == old @openings[index].delay { self == old self }
  claim if 0 <= wanted <= old @openings[index].delay { @openings[index].delay == wanted }

  @openings[index].delay = wanted.clamp(0, @most_delay(index))
  @starts[index] = i32(@openings[index].start())
}

// How many of the openings have started by this time.
fn Valve.count_started(self, time: Int) -> Int {
  claim 0 <= result <= @openings.size
  claim every i in 0..@openings.size { (i < result) == (@openings[i].start() <= time) }

  @starts.partition_point(start => start <= time)
}

// The moments when water starts, after `from` and up to `to`.
pub fn Valve.starts_between(self, from: Int, to: Int) -> List<Int> {
  require from <= to
  claim every start in result { from < start <= to }
  claim every opening in @openings {
    if from < opening.start() <= to { result.has(opening.start()) }
  }

  @openings[@count_started(from)..@count_started(to)].map(opening => opening.start())
}

// When the valve's water next starts or stops, or `end` if that's sooner.
pub fn Valve.steady_until(self, time: Int, end: Int) -> Int {
  require time < end
  claim time < result <= end
  claim every later in time..result { @asked_at(later) == @asked_at(time) }

  started = @count_started(time)
  if started > 0 and time < @openings[started - 1].end() {
    return min(end, @openings[started - 1].end())
  }

  if started < @starts.size { min(end, Int(@starts[started])) } else { end }
}

// The range of the openings that run at any time from `from` to `to`.
pub fn Valve.running_between(self, from: Int, to: Int) -> (Int, Int) {
  claim 0 <= result.0 and result.1 <= @openings.size
  claim every i, opening in @openings {
    (result.0 <= i < result.1) == (from < opening.end() and opening.start() <= to)
  }

  started = @count_started(from)
  is_running = started > 0 and from < @openings[started - 1].end()
  (if is_running { started - 1 } else { started }, @count_started(to))
}

// The jet whose water is leaving the nozzle at this time, if there is one.
pub fn Valve.jet_at(self, time: Int) -> Jet? {
  claim every opening in @openings {
    if opening.runs_at(time) { result == opening.jet }
  }

  claim if result is some(jet) {
    any opening in @openings { opening.runs_at(time) and opening.jet == jet }
  }

  // Only the last one to have started can be running.
  started = @count_started(time)
  if started == 0 or @openings[started - 1].end() <= time { return none }
  @openings[started - 1].jet
}

// The flow that the valve is asking of the pump at this time.
pub fn Valve.asked_at(self, time: Int) -> Flow {
  claim every opening in @openings {
    if opening.runs_at(time) { result == opening.jet.flow }
  }

  claim result == 0 or any opening in @openings { opening.runs_at(time) }

  @jet_at(time)?.flow else 0
}
