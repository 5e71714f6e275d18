// What a pointer does on the lanes. Nothing is saved until it's let go.
import page
import ../brush
import ../editor
import ../player
import ../rules/cue { Cue }
import ../rules/placing
import ../selection
import ./hold
import ./scale

// A finger on an empty lane may be about to scroll, so it's only `tapping` until it's lifted.
pub type Purpose = tapping | drawing | moving | stretching

// `x`, `y` and `cue` are as they were at the press, and `position` is the cue's in the show.
data Gesture {
  purpose: Purpose,
  pointer: Int,
  x: F64,
  y: F64,
  cue: Cue,
  position: Size?,
  is_click: Bool = true,
}

var gesture: Gesture? = none

fn point_of(event: PointerEvent) -> (F64, F64) {
  lanes = page.rect("#lanes") else panic("only the lanes report gestures")
  (event.client_x - lanes.x, event.client_y - lanes.y)
}

fn can_begin(event: PointerEvent) -> Bool {
  event.button == 0 and (@gesture is none or @gesture?.pointer == event.id)
}

fn begin(purpose: Purpose, event: PointerEvent, cue: Cue) {
  (x, y) = point_of(event)
  @gesture = Gesture { purpose, pointer: event.id, x, y, cue, position: editor.selection }
}

pub fn press_lane(event: PointerEvent) {
  (x, y) = point_of(event)
  is_in_lead_in = scale.steps_at(x, editor.grid) < -1.0
  nearest = if is_in_lead_in { none } else { editor.grid.nearest_step(scale.time_at(x)) }
  step = nearest else return editor.select(none)
  if not can_begin(event) { return }

  cue = brush.cue_at(scale.nozzle_at(y), step)
  if event.touch {
    begin(:tapping, event, cue)
  } else if editor.show.cue_starting_at(cue.nozzle, step) is some(position) {
    press_cue(event, position, :moving)
  } else {
    editor.preview_new_cue(cue)
    begin(:drawing, event, cue)
  }
}

pub fn press_cue(event: PointerEvent, position: Size, purpose: Purpose) {
  if not can_begin(event) { return }
  editor.select(position)
  begin(purpose, event, editor.show.cues[position])
}

pub fn drag(event: PointerEvent) {
  held = @gesture else return

  // The Tab key, or a change in another window, may have taken the selection since the press.
  if held.pointer != event.id or held.position != editor.selection { return }

  (x, y) = point_of(event)
  if held.is_click and max((x - held.x).abs(), (y - held.y).abs()) < hold.slack { return }
  @gesture = Gesture { ..held, is_click: false }

  distance = scale.steps_at(x, editor.grid) - scale.steps_at(held.x, editor.grid)
  steps = distance.round().to_int_clamped()
  lanes = scale.lane_at(y) - scale.nozzle_at(held.y)
  editor.preview_selected(match held.purpose {
    :tapping => return
    :drawing =>
      placing.ending_at(held.cue, editor.grid.nearest(scale.time_at(x)), scale.nozzle_at(y))
    :moving => placing.moved(held.cue, steps, lanes)
    :stretching => placing.stretched(held.cue, steps, lanes)
  })
}

pub fn release(event: PointerEvent) {
  held = @gesture else return
  if held.pointer != event.id { return }
  @gesture = none
  if held.purpose == :tapping { editor.add_cue(held.cue) } else { editor.commit() }
  selection.focus()
  player.look_at_selected()
}

pub fn cancel() {
  if @gesture.take() is not none { editor.cancel() }
}
