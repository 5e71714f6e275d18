// The presses that are being held on the lanes and the pins. A drag is measured along the tracks,
// so they mustn't scroll by themselves until it's over.
import browser
import ../editor
import ./gestures

// A press that strays by fewer pixels than this is a click.
pub const slack = 5.0

var pointers = Set<Int>()

pub live is_on = not @pointers.is_empty() or wait_for_click.running

pub fn begin(event: PointerEvent) {
  if event.button == 0 { @pointers.add(event.id) }
}

pub fn is_by(pointer: Int) -> Bool { @pointers.has(pointer) }

// Ends every press, and drops whatever is only half done.
pub fn cancel() {
  @pointers.clear()
  gestures.cancel()
  editor.cancel()
}

// A tap's click comes after the finger has lifted, and goes to whatever is there by then.
action wait_for_click() {
  restart if running

  await sleep(100ms)
}

fn end(pointer: Int, may_be_tap: Bool) {
  if is_by(pointer) and may_be_tap { wait_for_click() }
  _ = @pointers.swap_remove(pointer)
}

// The window hears of a press's end even if what was pressed has gone.
task hear_ends {
  window.on_pointerup(event => end(event.pointer_id, event.pointer_type != "mouse"))
  window.on_pointercancel(event => end(event.pointer_id, false))

  // A button that's let go in a context menu, or in another window, is never reported.
  window.on_pointermove(event => if event.buttons == 0 and is_by(event.pointer_id) { cancel() })
  window.on_blur(_ => if @is_on { cancel() })
  await until false
}
