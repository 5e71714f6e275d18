// The keyboard's shortcuts, and the help sheet that lists them.
import widgets/dialog
import widgets/shortcuts { Command }
import ./brush
import ./editor
import ./pins
import ./player
import ./rules/cue { Kind }
import ./rules/nozzles { Nozzle }
import ./selection
import ./tempo
import ./tracks/presses

type Action =
  | play
  | rewind
  | tap
  | pin
  | choose(Kind)
  | place(Nozzle)
  | raise(notches: Int)
  | next_light
  | move(steps: Int, lanes: Int)
  | stretch(steps: Int, lanes: Int)
  | mirror
  | repeat
  | delete
  | escape
  | undo
  | redo
  | help

fn command(id: Action, label: Str, keys: shortcuts.Keys) -> Command<Action> {
  Command { id, label, keys }
}

const general: List<Command<Action>> = [
  command(:play, "Play or pause", "space"),
  command(:rewind, "Back to the start", "0"),
  command(:tap, "Tap the beat", "t"),
  command(:pin, "Pin the bar", "d"),
  command(:choose(:burst), "Place bursts", "b"),
  command(:choose(:sweep), "Place sweeps", "s"),
  command(:choose(:plume), "Place plumes", "p"),
  command(:raise(1), "Higher", "plus"),
  command(:raise(-1), "Lower", "-"),
  command(:next_light, "Next light", "l"),
  command(:mirror, "Mirror the cue", "m"),
  command(:repeat, "Repeat the cue", "r"),
  command(:delete, "Delete the cue", "delete"),
  command(:escape, "Cancel a drag, and deselect", "escape"),
  command(:undo, "Undo", "mod+z"),
  command(:redo, "Redo", "mod+shift+z"),
  command(:help, "Help", "?"),
]

// The help sheet doesn't give these a row each.
const unlisted: List<Command<Action>> = List.filled_by(nozzles.count, nozzle => {
  command(:place(nozzle), nozzles.name(nozzle), "{nozzle + 1}")
}) + [command(:delete, "Delete the cue", "backspace"), command(:raise(1), "Higher", "=")]

// These work only on the lanes, since sliders and tabs have their own use for the arrows.
const arrows: List<Command<Action>> = [
  command(:move(-1, 0), "Earlier", "left"),
  command(:move(1, 0), "Later", "right"),
  command(:move(0, -1), "West", "up"),
  command(:move(0, 1), "East", "down"),
  command(:stretch(-1, 0), "Shorter", "shift+left"),
  command(:stretch(1, 0), "Longer", "shift+right"),
  command(:stretch(0, -1), "End further west", "shift+up"),
  command(:stretch(0, 1), "End further east", "shift+down"),
]

var listener = shortcuts.Listener()
var shows_help = false

pub fn press_on_page(event: KeyEvent) {
  action = @listener.press(event, general + unlisted) else return
  if not event.repeat or action is :raise(_) | :undo | :redo { run(action, event) }
}

pub fn press_on_lanes(event: KeyEvent) { run(@listener.press(event, arrows) else return, event) }

// Drops any drag, on the tracks or of a slider. Otherwise a key's change would also save one that's
// only half done, or would remove the slider that was to save it.
pub fn drop_drags() {
  presses.end_all()
  editor.drop_draft()
}

fn run(action: Action, event: KeyEvent) {
  if action is not :play { drop_drags() }

  match action {
    :play => player.toggle()
    :rewind => player.seek(0)
    :tap => tempo.tap(event.time_stamp)
    :pin => pins.pin_at_playhead(event.time_stamp)
    :choose(kind) => brush.choose_kind(kind)
    :place(nozzle) => selection.place_at_playhead(nozzle)
    :raise(notches) => selection.raise(notches)
    :next_light => selection.next_light()
    :move(steps, lanes) => selection.move(steps, lanes)
    :stretch(steps, lanes) => selection.stretch(steps, lanes)
    :mirror => selection.mirror()
    :repeat => selection.repeat()
    :delete => selection.delete()
    :escape => editor.select(none)
    :undo => editor.undo()
    :redo => editor.redo()
    :help => show_help()
  }

  if action is :place(_) | :mirror | :repeat { selection.focus() }
}

pub fn show_help() { @shows_help = true }

pub view Help() {
  if @shows_help {
    <dialog.Dialog aria-label="Keys" on.close={@shows_help = false}>
      <h2>"Keys"</h2>
      <p>
        <kbd>"1"</kbd>" to "<kbd>"9"</kbd>
        " place a cue on that nozzle at the playhead, so you can play them in while the show runs. "
        "The arrows move the cue that has the focus, and with "
        <kbd>"Shift"</kbd>
        " they move its end."
      </p>
      <shortcuts.Sheet commands={general}/>
      <footer><button on.click={@shows_help = false}>"Close"</button></footer>
    </dialog.Dialog>
  }
}
