// The nozzles' lanes. A cue is shown at its peak, and behind it are its rise and its valve's times.
import ../editor
import ../keys
import ../player
import ../rules/beat
import ../rules/cue { Cue }
import ../rules/jet { Opening }
import ../rules/plan { Outcome }
import ../selection
import ./gestures
import ./scale

pub view Lanes() {
  live short_cues = Set.of(editor.plan.shortfalls.map(outcome => outcome.jet.cue))

  <div
    id="lanes"
    tabindex="-1"
    style.height="{scale.all_lanes_height}px"
    on.pointerdown={if event.target_is_self { gestures.press_lane(event) }}
    on.pointermove={gestures.drag(event)}
    on.pointerup={gestures.let_go(event)}
    on.pointercancel={gestures.interrupt()}
    on.keydown={keys.press_on_lanes(event)}
  >
    <svg aria-hidden="true">
      <BeatLines/>
      for i, outcome in editor.plan.outcomes key i {
        <JetTrace outcome={outcome} cue={editor.show.cues[outcome.jet.cue]}/>
      }
    </svg>
    for position, cue in editor.show.cues key position {
      <Handle position={position} cue={cue} is_short={@short_cues.has(position)}/>
    }
  </div>
}

view BeatLines() {
  fn lines_every(steps: Int) -> Text {
    var path = ""
    for step in 0..player.bar_count * beat.steps_per_bar by steps {
      path.add("M{scale.x_of_step(step, editor.grid)} 0V{scale.all_lanes_height}")
    }

    path
  }

  <rect class="lead-in" width={scale.x_of_step(0, editor.grid)} height={scale.all_lanes_height}/>
  <path class="beats" d={lines_every(beat.steps_per_beat)}/>
  <path class="bars" d={lines_every(beat.steps_per_bar)}/>
}

view JetTrace(outcome: Outcome, cue: Cue) {
  jet = outcome.jet
  (x, y) = (scale.x_of(jet.peak), scale.peak_y(jet.nozzle))

  <g style.color={cue.light.color}>
    if outcome.opening is some(opening) { <Rise opening={opening}/> }
    if cue.kind() == :sweep {
      if jet.nozzle == cue.nozzle {
        <line
          class="link"
          x1={x}
          y1={y}
          x2={scale.x_of_step(cue.last_step(), editor.grid)}
          y2={scale.peak_y(cue.last_nozzle())}
        />
      }
      <circle
        class.short={outcome.falls_short()}
        cx={x}
        cy={y}
        r="5.5"
        on.pointerdown={gestures.press_cue(event, jet.cue, :moving)}
      />
    }
  </g>
}

view Rise(opening: Opening) {
  (floor, top) = (scale.floor_y(opening.jet.nozzle), scale.peak_y(opening.jet.nozzle))
  start = scale.x_of(opening.start())
  peak = scale.x_of(editor.plan.fountain.first_peak(opening))

  <path class="rise" d="M{start} {floor}Q{(start + peak) / 2.0} {top} {peak} {top}"/>
  <line
    class="valve"
    x1={scale.x_of(opening.opens())}
    x2={scale.x_of(opening.closes())}
    y1={floor}
    y2={floor}
  />
}

view Handle(position: Size, cue: Cue, is_short: Bool) {
  left = scale.x_of_step(cue.step, editor.grid)
  right = scale.x_of_step(cue.last_step(), editor.grid)

  <button
    id="cue-{position}"
    class="plain cue {cue.kind().name}"
    class.short={is_short}
    aria-label={cue.name()}
    aria-pressed={editor.selection == position}
    style.left="{left}px"
    style.top="{scale.peak_y(cue.nozzle)}px"
    style.padding-right="{if cue.kind() == :plume { right - left } else { 0.0 }}px"
    style.background-color={cue.light.color}
    on.pointerdown={gestures.press_cue(event, position, :moving)}
    on.focus={editor.select(position)}
    on.keydown.enter={selection.go_to(position)}
  >
    "{cue.height / 10}"
    if cue.height % 10 != 0 { <small>".{cue.height % 10}"</small> }
  </button>
  if cue.kind() != :burst {
    <span
      class="grip"
      class.free={cue.kind() == :sweep}
      style.left="{right}px"
      style.top="{scale.peak_y(cue.last_nozzle())}px"
      on.pointerdown={gestures.press_cue(event, position, :stretching)}
    ></span>
  }
}
