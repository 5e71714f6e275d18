// The selected cue's settings and valve times. With nothing selected, it sets up the next cue.
import icons { Icon }
import ../brush
import ../editor
import ../rules/beat
import ../rules/cue { Cue, Light, max_length }
import ../rules/jet
import ../rules/nozzles
import ../rules/placing
import ../rules/plan { Outcome }
import ../rules/units
import ../rules/water
import ../selection
import ./slider { Slider }

pub view Inspector() {
  <section aria-label="Cue">
    if editor.selected is some(cue) {
      <header>
        <h2>{cue.name()}</h2>
        <button class="ghost icon small" aria-label="Deselect" on.click={editor.select(none)}>
          <Icon name={icons.x}/>
        </button>
      </header>
      <Look height={cue.height} light={cue.light}/>
      if cue.kind() != :burst { <Length cue={cue}/> }
      <Timing/>
      <Actions/>
    } else {
      <header><h2>"Your next {brush.kind.name}"</h2></header>
      <Look height={brush.height} light={brush.light}/>
      <Introduction/>
    }
  </section>
}

view Introduction() {
  <svg class="diagram" viewBox="0 0 288 80" aria-hidden="true">
    <path class="beat" d="M210 6V74"/>
    <path d="M28 56Q120 18 210 18"/>
    <path d="M16 56H70" stroke-width="5"/>
    <circle cx="210" cy="18" r="7"/>
    <text x="16" y="73">"The valve opens early"</text>
    <text x="223" y="22">"to peak on"</text>
    <text x="223" y="35">"the beat."</text>
  </svg>
  <p class="muted">
    "Water takes time to rise, so a fountain that's cued on the beat looks late. "
    "Place each peak where you want it, and the valve times follow. Select a cue to see them."
  </p>
}

view Look(height: Int, light: Light) {
  <Slider
    label="Height"
    shown="{units.meters(height)} m"
    amount={height}
    min={water.min_height}
    max={water.max_height}
    step={selection.height_notch}
    on.slide={selection.preview_height(value)}
    on.commit={selection.commit_height()}
  />
  <div class="lights" role="group" aria-label="Light">
    <span class="muted">"Light"</span>
    for choice in Light.all {
      <button
        class="plain"
        aria-label={choice.label}
        data-tip={choice.label}
        aria-pressed={choice == light}
        style.background-color={choice.color}
        on.click={selection.set_light(choice)}
      ></button>
    }
  </div>
}

view Length(cue: Cue) {
  <Slider
    label="Length"
    shown={beat.length_name(cue.length())}
    amount={cue.length()}
    min="1"
    max={max_length}
    on.slide={editor.preview_selected(placing.stretched(cue, value - cue.length(), 0))}
    on.commit={editor.commit()}
  />
}

// A sweep has a valve for each of its jets, and this shows the times of the first.
view Timing() {
  first = editor.selected_outcomes.first() else return
  short = editor.selected_outcomes.filter(outcome => outcome.falls_short())

  <ValveTimes outcome={first}/>
  if not short.is_empty() {
    <div class="shortfalls" role="group" aria-label="Jets that fall short" tabindex="0">
      for i, outcome in short key i { <p class="shortfall">{editor.plan.explain(outcome)}</p> }
    </div>
  }
}

view ValveTimes(outcome: Outcome) {
  opening = outcome.opening else return
  peak = editor.plan.fountain.first_peak(opening)

  <dl class="times">
    <div>
      <dt>"{nozzles.name(opening.jet.nozzle)} valve opens"</dt>
      <dd>"{units.seconds(opening.opens())} s"</dd>
    </div>
    <div class="muted"><dt>"Valve lag"</dt><dd>"+ {units.seconds(jet.lag_ms)} s"</dd></div>
    <div class="muted">
      <dt>"Water rises"</dt><dd>"+ {units.seconds(peak - opening.start())} s"</dd>
    </div>
    <div><dt>"Peak"</dt><dd>"{units.seconds(peak)} s"</dd></div>
  </dl>
}

view Actions() {
  <div class="row actions">
    <button
      class="small"
      data-tip="Copy it to the other side"
      disabled={not selection.can_mirror}
      on.click={selection.mirror()}
    >
      <Icon name={icons.flip_horizontal_2}/>"Mirror"
    </button>
    <button
      class="small"
      data-tip="Copy it to a later bar"
      disabled={not selection.can_repeat}
      on.click={selection.repeat()}
    >
      <Icon name={icons.copy_plus}/>"Repeat"
    </button>
    <button class="small" on.click={selection.delete()}><Icon name={icons.trash}/>"Delete"</button>
  </div>
}
