// The pump's size, and the list of every jet that falls short.
import icons { Icon }
import ../editor
import ../rules/jet { Jet }
import ../rules/plan
import ../rules/pump
import ../rules/units
import ../selection
import ./slider { Slider }

pub view PumpPanel() {
  live needed = plan.capacity_needed(editor.show)

  // A jet's cue and its place in that, so that a long list isn't redrawn when one row comes or
  // goes.
  fn row_key(jet: Jet) -> (Int, Int) { (jet.cue, jet.nozzle - editor.show.cues[jet.cue].nozzle) }

  <Slider
    label="Pump capacity"
    shown="{units.liters_a_minute(editor.show.capacity)} L/min"
    amount={editor.show.capacity}
    min={pump.min_capacity}
    max={pump.max_capacity}
    step="100"
    on.slide={editor.preview(show => show.capacity = value)}
    on.commit={editor.commit()}
  />
  <p class="muted needed">
    "To play with no sag, it needs {units.liters_a_minute(@needed)} L/min."
  </p>
  <p class="verdict" class.trouble={not editor.plan.shortfalls.is_empty()} role="status">
    if editor.plan.shortfalls.is_empty() {
      <Icon name={icons.circle_check}/>"Every jet reaches its height."
    } else {
      <Icon name={icons.triangle_alert}/>
      "{editor.plan.shortfalls.size.with_noun("jet falls", "jets fall")} short."
    }
  </p>
  <ul class="findings">
    for outcome in editor.plan.shortfalls key row_key(outcome.jet) {
      <li>
        <button class="plain" on.click={selection.go_to(outcome.jet.cue)}>
          "{editor.show.cues[outcome.jet.cue].name()} "
          <small class.skipped={outcome.opening is none}>{editor.plan.explain(outcome)}</small>
        </button>
      </li>
    }
  </ul>
}
