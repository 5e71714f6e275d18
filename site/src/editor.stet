// The show that's being edited, and all that follows from it.
import router
import storage
import widgets/toasts
import ./rules/cue { Cue }
import ./rules/history { History }
import ./rules/load
import ./rules/plan { Plan }
import ./rules/sample
import ./rules/show { Show }
import ./rules/wetness

live store = storage.slot("show", sample.show(), on.outside_change: forget_edits())

var history = History<Show>.new(max_steps: 200)

// The name of the run that the latest change was part of, if it was.
var latest_run: Text? = none

// A drag or a slider works on a draft, which is shown at once, and is saved as one step at the end.
var draft: Show? = none

// The position in the show of the cue that's selected.
pub var selection: Size? = none

pub live show = @draft else @store.value
pub live saved_show = @store.value
pub live has_draft = @draft is not none
pub live grid = @show.grid()
pub live selected: Cue? = if @selection is some(position) { @show.cues.get(position) } else { none }
pub live is_save_unreadable = @store.is_unreadable
pub live can_undo = @history.can_undo()
pub live can_redo = @history.can_redo()

pub live plan = Plan(@show)
pub live selected_outcomes = @plan.outcomes.filter(outcome => outcome.jet.cue == @selection)
pub live stretches = load.stretches(@plan.fountain)
pub live peak_demand = @stretches.map(stretch => stretch.demand).max() else 0
pub live arcs = wetness.arcs(@plan.fountain)
pub live wet_paths = wetness.wet_paths(@arcs, @show.breeze)

task guard_unsaved_show {
  run while @store.has_failed

  await router.ask_before_leaving("This browser couldn't save the show. Leave anyway?")
}

// Another tab has changed the show, and Undo mustn't erase its work.
fn forget_edits() {
  @history.clear()
  (@draft, @selection, @latest_run) = (none, none, none)
}

pub fn preview(make_change: fn(edit Show)) {
  var next = @show
  make_change(edit next)
  @draft = next
}

// Changes in a row that name the same `run`, such as taps, are undone together.
pub fn commit(run: Text? = none) { _ = take_step(@draft.take() else return, run, false) }

// Puts another show in this one's place, and returns whether that changed it.
pub fn replace_show(next: Show) -> Bool {
  (@draft, @selection) = (none, none)
  take_step(next, none, true)
}

fn take_step(next: Show, run: Text?, is_replacement: Bool) -> Bool {
  if next == @store.value { return false }
  if run is none or run != @latest_run { @history.record(@store.value, is_replacement) }
  @latest_run = run
  save(next)
}

// A tab that was asleep may not have heard of another's work, and mustn't save over it.
fn save(next: Show) -> Bool {
  known = copy @store.value
  is_saved = @store.change(stored => {
    if stored != known { return false }
    stored = copy next
    true
  })

  if not is_saved {
    forget_edits()
    toasts.show("Another tab had changed the show, so this one has caught up. Try that again.")
  }

  is_saved
}

pub fn cancel() {
  @draft = none
  if @selected is none { @selection = none }
}

pub fn change(make_change: fn(edit Show), run: Text? = none) {
  preview(make_change)
  commit(run)
}

pub fn select(position: Size?) { @selection = position }

pub fn preview_new_cue(cue: Cue) {
  preview(it => it.cues.push(cue))
  @selection = @show.cues.size - 1
}

// If a cue already starts there, it's selected instead, since the new one would hide it.
pub fn add_cue(cue: Cue) {
  @selection = @show.cue_starting_at(cue.nozzle, cue.step)
  if @selection is not none { return }
  preview_new_cue(cue)
  commit()
}

pub fn preview_selected(cue: Cue) {
  position = @selection else return
  if @selected != cue { preview(it => it.cues[position] = cue) }
}

pub fn undo() {
  var earlier = copy @store.value
  if @history.undo(edit earlier) { restore(earlier) }
}

pub fn redo() {
  var later = copy @store.value
  if @history.redo(edit later) { restore(later) }
}

fn restore(version: Show) {
  // If a cue has come or gone, the selected position may now be another's.
  if version.cues.size != @store.value.cues.size or @draft is not none { @selection = none }
  (@draft, @latest_run) = (none, none)
  _ = save(version)
}
