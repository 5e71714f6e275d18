// The park from above, with a mark wherever the show's water lands. North is at the top.
import ../editor
import ../rules/breeze { Grain }
import ../rules/nozzles
import ../rules/park { Side, Spot }

fn point(spot: Spot) -> Text { "{spot.east.to_fixed(1)},{(0.0 - spot.north).to_fixed(1)}" }

fn outline(corners: [Spot]) -> Text { corners.map(point).join(" ") }

pub view ParkMap() {
  breeze = editor.show.breeze

  <svg viewBox="-25 -12 50 24" role="img" aria-label="Where the water lands, from above">
    for side in Side.all {
      <polygon
        class="path"
        class.wet={editor.wet_paths.any(path => path.side == side)}
        points={outline(side.corners())}
      />
    }
    <polygon class="pool" points={outline(park.pool_corners)}/>
    for grain in Grain.all {
      <path
        class="landings {grain.name}"
        d={editor.arcs.map(arc => "M{point(arc.landing(grain, breeze))}h0").join("")}
      />
    }
    for nozzle in 0..nozzles.count { <circle cx={park.spot_of(nozzle).east} r="0.3"/> }
    <text y="-9.8">"N"</text>
    if breeze.speed > 0 {
      <path
        class="arrow"
        d="M0 -1.4V1.4m-0.9 -1l0.9 1l0.9 -1"
        transform="translate(-23 -10) rotate({breeze.from.degrees()})"
      />
    }
  </svg>
}
