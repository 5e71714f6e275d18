// What a press on the lanes does to the cues. Nothing is saved until it's let go.
import ../brush
import ../editor
import ../player
import ../rules/cue { Cue }
import ../rules/placing
import ../selection
import ./presses { Purpose }
import ./scale

// Returns whether the press may take a cue, which only one at a time can.
fn begin(event: PointerEvent) -> Bool { presses.begin(event) and not presses.has_cue }

fn take_cue(event: PointerEvent, cue: Cue, purpose: Purpose) {
  presses.take_hold(event, :cue(cue, purpose, editor.selection))
}

fn pick_up(event: PointerEvent, position: Size, purpose: Purpose) {
  editor.select(position)
  take_cue(event, editor.show.cues[position], purpose)
}

pub fn press_cue(event: PointerEvent, position: Size, purpose: Purpose) {
  if begin(event) { pick_up(event, position, purpose) }
}

pub fn press_lane(event: PointerEvent) {
  may_take_cue = begin(event)
  at = presses.point_of(event)
  is_in_lead_in = scale.steps_at(at.x, editor.grid) < -1.0
  nearest = if is_in_lead_in { none } else { editor.grid.nearest_step_in_show(scale.time_at(at.x)) }
  step = nearest else return editor.select(none)
  if not may_take_cue { return }

  cue = brush.cue_at(scale.nozzle_at(at.y), step)
  if event.touch {
    take_cue(event, cue, :tapping)
  } else if editor.show.cue_starting_at(cue.nozzle, step) is some(position) {
    pick_up(event, position, :moving)
  } else {
    editor.preview_new_cue(cue)
    take_cue(event, cue, :drawing)
  }
}

pub fn drag(event: PointerEvent) {
  press = presses.of(event) else return
  :cue(cue, purpose, _) = press.target else return
  to = presses.follow(event) else return

  distance = scale.steps_at(to.x, editor.grid) - scale.steps_at(press.from.x, editor.grid)
  steps = distance.round().to_int_clamped()
  lanes = scale.lane_at(to.y) - scale.nozzle_at(press.from.y)
  editor.preview_selected(match purpose {
    :tapping => return
    :drawing => {
      step = editor.grid.nearest_step_anywhere(scale.time_at(to.x))
      placing.ending_at(cue, step, scale.nozzle_at(to.y))
    }
    :moving => placing.moved(cue, steps, lanes)
    :stretching => placing.stretched(cue, steps, lanes)
  })
}

pub fn let_go(event: PointerEvent) {
  some(:cue(cue, purpose, _)) = presses.of(event)?.target else return
  if purpose == :tapping { editor.add_cue(cue) } else { editor.commit() }
  selection.focus()
  player.look_at_selected()
}

// The browser has taken a pointer from the lanes, as it does to scroll them.
pub fn interrupt() {
  if not presses.has_cue { return }
  presses.loosen(target => target is :cue(_, _, _))
  editor.drop_draft()
}
