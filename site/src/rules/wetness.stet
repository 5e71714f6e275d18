// Where a whole show's water comes down, and which paths it wets.
import ./breeze { Breeze, Grain, Speed, max_speed }
import ./fountain { Fountain }
import ./load
import ./nozzles { Nozzle }
import ./park { Side, Spot }
import ./spray
import ./water { Flow }

// All the water that one nozzle throws at one flow, which so follows one arc.
pub data Arc { nozzle: Nozzle, flow: Flow, liters: F64 = 0.0, cues: Set<Size> = Set() }

pub data WetPath { key side: Side, liters: F64, cues: List<Size> }

pub fn arcs(fountain: Fountain) -> List<Arc> {
  var found = Map<(Nozzle, Flow), Arc>()
  for period in load.periods(fountain) {
    minutes = F64(period.end - period.start) / 60_000.0
    for drop in spray.launched_at(fountain, period.start) {
      (nozzle, flow) = (drop.nozzle, drop.flow)
      edit arc = found.get_or_insert((nozzle, flow), Arc { nozzle, flow })
      arc.liters += F64(flow) / 10.0 * minutes
      arc.cues.add(drop.cue)
    }
  }

  found.values()
}

pub fn Arc.landing(self, grain: Grain, breeze: Breeze) -> Spot {
  breeze.carry(@nozzle, @flow, grain, water.flight_ms(@flow))
}

// The fraction of an arc's water that wets this path.
fn Arc.share_on(self, side: Side, breeze: Breeze) -> F64 {
  Grain.all.sum(grain => {
    if side.is_wetted_from(@landing(grain, breeze)) { grain.share } else { 0.0 }
  })
}

pub fn wet_paths(arcs: [Arc], breeze: Breeze) -> List<WetPath> {
  Side.all.filter_map(side => wet_path(side, arcs, breeze))
}

fn wet_path(side: Side, arcs: [Arc], breeze: Breeze) -> WetPath? {
  var liters = 0.0, cues = Set<Size>()
  for arc in arcs {
    share = arc.share_on(side, breeze)
    if share == 0.0 { continue }
    liters += share * arc.liters
    for cue in arc.cues { cues.add(cue) }
  }

  if cues.is_empty() { none } else { WetPath { side, liters, cues: cues.keys().sorted() } }
}

// The strongest breeze from the same direction up to which every path stays dry. Mist drifts
// furthest, so it's always the first to reach one.
pub fn dry_up_to(arcs: [Arc], breeze: Breeze) -> Speed {
  max_speed.partition_point(slower => {
    faster = Breeze { ..breeze, speed: slower + 1 }
    arcs.all(arc => not arc.landing(:mist, faster).wets_a_path())
  })
}
