// What can be done to the selected cue.
import ./brush
import ./editor
import ./player
import ./rules/cue { Cue, Light }
import ./rules/nozzles { Nozzle }
import ./rules/placing
import ./rules/water

// Heights are chosen in half meters.
pub const height_notch = 5

live mirror_image = unless_present(editor.selected?.mirrored())

live repetition = if editor.selected is some(cue) {
  unless_present(placing.repeated(cue))
} else {
  none
}

pub live can_mirror = @mirror_image is not none
pub live can_repeat = @repetition is not none

// A second copy of a cue would hide under the first, and be skipped.
fn unless_present(wanted: Cue?) -> Cue? {
  cue = try wanted
  if editor.show.cue_starting_at(cue.nozzle, cue.step) is none { cue } else { none }
}

pub fn go_to(position: Size) {
  editor.select(position)
  player.look_at_selected()
}

pub fn mirror() { add_copy(@mirror_image else return) }
pub fn repeat() { add_copy(@repetition else return) }

fn add_copy(cue: Cue) {
  editor.add_cue(cue)
  player.look_at_selected()
}

pub fn delete() {
  position = editor.selection else return
  editor.select(none)
  editor.change(show => _ = show.cues.remove(position))
  Window.focus("lanes")
}

pub fn preview_height(wanted: Int) {
  height = wanted.clamp(water.min_height, water.max_height)
  cue = editor.selected else return brush.choose_height(height)
  editor.preview_selected(Cue { ..cue, height })
}

// The selected cue's height is also kept for the cues that are placed next.
pub fn commit_height() {
  if editor.selected is some(cue) { brush.choose_height(cue.height) }
  editor.commit()
}

pub fn raise(notches: Int) {
  preview_height((editor.selected?.height else brush.height) + notches * height_notch)
  commit_height()
}

// The light is also kept for the cues that are placed next.
pub fn set_light(light: Light) {
  brush.choose_light(light)
  if editor.selected is some(cue) { editor.preview_selected(Cue { ..cue, light }) }
  editor.commit()
}

pub fn next_light() {
  light = editor.selected?.light else brush.light
  set_light(Light.all[(Int(light) + 1) % Light.all.size])
}

pub fn move(steps: Int, lanes: Int) {
  reshape(placing.moved(editor.selected else return, steps, lanes))
}

pub fn stretch(steps: Int, lanes: Int) {
  reshape(placing.stretched(editor.selected else return, steps, lanes))
}

fn reshape(cue: Cue) {
  editor.preview_selected(cue)
  editor.commit()
  player.look_at_selected()
}

pub fn place_at_playhead(nozzle: Nozzle) {
  step = editor.grid.nearest_step_in_show(player.time) else return
  editor.add_cue(brush.cue_at(nozzle, step))
  if not player.is_playing { player.seek_step(step) }
}

pub fn focus() {
  if editor.selection is some(position) { Window.focus("cue-{position}") }
}
