// What the pump delivers over the show, and above that, what's asked for and not delivered.
import ../editor
import ../rules/load { Period }
import ./scale

const height = scale.graph_height
const headroom = 6.0

pub view PumpGraph() {
  live most = max(editor.show.capacity, editor.peak_demand)
  live overloaded = editor.periods.filter(period => period.demand > period.delivered)

  fn y_of(flow: Int) -> F64 {
    (height - (height - headroom) * F64(flow) / F64(@most)).round_to(1)
  }

  fn bar(period: Period, low: Int, high: Int) -> Text {
    "M{scale.x_of(period.start)} {y_of(low)}V{y_of(high)}H{scale.x_of(period.end)}V{y_of(low)}Z"
  }

  limit = y_of(editor.show.capacity)

  <svg height={height} role="img" aria-label="The pump's load over the show">
    <path class="delivered" d={editor.periods.map(it => bar(it, 0, it.delivered)).join("")}/>
    <path class="unmet" d={@overloaded.map(it => bar(it, it.delivered, it.demand)).join("")}/>
    <line class="capacity" x1="0" x2="100%" y1={limit} y2={limit}/>
    <text x="6" y={min(limit + 12.0, height - 1.0)}>"Capacity"</text>
  </svg>
}
