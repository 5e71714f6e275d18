// The presses that are being held on the lanes and the pins. This follows each from its start to
// its end, and gestures.stet and pin_row.stet say what it does to the show.
import browser
import page
import ../editor
import ../rules/cue { Cue }
import ../rules/pinning { Pin }

// A press that strays by fewer pixels than this is a click.
const slack = 5.0

// In pixels from the top left corner of the lanes, however far they've scrolled.
pub data Point { x: F64, y: F64 }

// A finger on an empty lane may be about to scroll, so it's only `tapping` until it's lifted.
pub type Purpose = tapping | drawing | moving | stretching

// What a press has hold of, as it was when it was pressed. `selected` is the selection then.
pub type Target = nothing | cue(cue: Cue, purpose: Purpose, selected: Size?) | pin(Pin)

pub data Press { target: Target, from: Point, is_drag: Bool = false }

// Each press, by its pointer.
var held = Map<Int, Press>()

// A drag is measured along the tracks, so they mustn't scroll by themselves while this is true.
pub live are_held = not @held.is_empty() or wait_for_click.running

pub live has_cue = @held.any((_, press) => press.target is :cue(_, _, _))

pub fn point_of(event: PointerEvent) -> Point {
  lanes = page.rect("#lanes") else panic("the lanes are drawn wherever there's a press")
  Point { x: event.client_x - lanes.x, y: event.client_y - lanes.y }
}

// Starts a press that has hold of nothing yet. Returns false for any but the main button.
pub fn begin(event: PointerEvent) -> Bool {
  if event.button != 0 { return false }
  @held[event.id] = Press { target: :nothing, from: point_of(event) }
  true
}

pub fn take_hold(event: PointerEvent, target: Target) { @held[event.id].target = target }

// The presses on these targets go on, but with hold of nothing.
pub fn loosen(is_chosen: fn(Target) -> Bool) {
  for pointer, press in @held {
    if is_chosen(press.target) { @held[pointer].target = :nothing }
  }
}

pub fn of(event: PointerEvent) -> Press? { @held.get(event.id) }

// Where a press has been dragged to, unless it's still a click or has been overtaken.
pub fn follow(event: PointerEvent) -> Point? {
  press = try of(event)
  if is_overtaken(press) { return none }
  to = point_of(event)
  if not press.is_drag and not has_strayed(press, to) { return none }
  @held[event.id].is_drag = true
  to
}

fn has_strayed(press: Press, to: Point) -> Bool {
  (sideways, down) = ((to.x - press.from.x).abs(), (to.y - press.from.y).abs())
  sideways >= slack or (down >= slack and press.target is not :pin(_))
}

// Whether the editor has lost what the press was changing, as it does at another tab's edit. A cue
// is changed through the selection, which the Tab key can move too. A pin is never selected, and is
// changed only in the draft.
fn is_overtaken(press: Press) -> Bool {
  match press.target {
    :nothing => false
    :cue(_, _, selected) => selected != editor.selection
    :pin(_) => press.is_drag and not editor.has_draft
  }
}

// From now on, these pointers neither drag nor click, even if they're still down.
pub fn end_all() { @held.clear() }

// Ends any presses, and drops what they've dragged.
pub fn abandon() {
  if not @are_held { return }
  end_all()
  editor.drop_draft()
}

// A tap's click comes after the finger has lifted, and goes to whatever is there by then.
action wait_for_click() {
  restart if running

  await sleep(100ms)
}

fn end(pointer: Int, may_be_tap: Bool) {
  if @held.swap_remove(pointer) is not none and may_be_tap { wait_for_click() }
}

// The window hears of a press's end after what was pressed does, and even if that has gone.
task hear_ends {
  window.on_pointerup(event => end(event.pointer_id, may_be_tap: event.pointer_type != "mouse"))
  window.on_pointercancel(event => end(event.pointer_id, may_be_tap: false))

  // A button that's let go in a context menu, or in another window, is never reported.
  window.on_pointermove(event => if event.buttons == 0 and @held.has(event.pointer_id) {
    abandon()
  })

  window.on_blur(_ => abandon())
  await until false
}
