// The breeze, and the paths that it wets over the whole show.
import icons { Icon }
import ../editor
import ../rules/breeze { Compass, max_speed }
import ../rules/units
import ../rules/wetness { WetPath }
import ../selection
import ./park_map { ParkMap }
import ./slider { Slider }

pub view BreezePanel() {
  <Slider
    label="Breeze speed"
    shown="{units.meters_a_second(editor.show.breeze.speed)} m/s from the {editor.show.breeze.from.name}"
    amount={editor.show.breeze.speed}
    min="0"
    max={max_speed}
    on.slide={editor.preview(show => show.breeze.speed = value)}
    on.commit={editor.commit()}
  />
  <div class="segmented compass" role="group" aria-label="Breeze direction">
    for from in Compass.all {
      <button
        class="small"
        aria-label="From the {from.name}"
        aria-pressed={editor.show.breeze.from == from}
        on.click={editor.change(show => show.breeze.from = from)}
      >
        {from.letters}
      </button>
    }
  </div>
  <Verdict/>
  <ParkMap/>
  for path in editor.wet_paths { <Culprits path={path}/> }
}

view Verdict() {
  live limit = units.meters_a_second(wetness.dry_up_to(editor.arcs, editor.show.breeze))

  <p class="verdict" class.trouble={not editor.wet_paths.is_empty()} role="status">
    if editor.wet_paths.is_empty() {
      <Icon name={icons.circle_check}/>"The paths stay dry up to {@limit} m/s."
    } else {
      names = editor.wet_paths.map(path => path.side.label).join(" and ")
      verb = if editor.wet_paths.size == 1 { "gets" } else { "get" }
      <Icon name={icons.umbrella}/>"{names} {verb} wet. Dry up to {@limit} m/s."
    }
  </p>
}

view Culprits(path: WetPath) {
  amount = if path.liters < 0.1 { "under 0.1" } else { path.liters.to_fixed(1) }

  <h3>"{path.side.label} gets {amount} L, from:"</h3>
  <ul class="findings">
    for position in path.cues {
      <li>
        <button class="plain" on.click={selection.go_to(position)}>
          {editor.show.cues[position].name()}
        </button>
      </li>
    }
  </ul>
}
