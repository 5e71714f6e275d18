// The show that's being edited, and all that follows from it. An edit is previewed in a draft, and
// committing that saves it and then records it for Undo.
import router
import storage
import widgets/toasts
import ./rules/cue { Cue }
import ./rules/history { Change, History }
import ./rules/load
import ./rules/plan { Plan }
import ./rules/sample
import ./rules/show { Show }
import ./rules/wetness

live store = storage.slot("show", sample.show(), on.outside_change: catch_up())

var history = History<Show>.new(depth: 200)

// What shows in place of the saved show while a drag or a slider is under way.
var draft: Show? = none

// The position in the show of the cue that's selected.
pub var selection: Size? = none

pub live show = @draft else @store.value
pub live saved_show = @store.value
pub live has_draft = @draft is not none
pub live grid = @show.grid()
pub live selected: Cue? = if @selection is some(position) { @show.cues.get(position) } else { none }
pub live is_save_unreadable = @store.is_unreadable
pub live can_undo = @history.can_undo()
pub live can_redo = @history.can_redo()

pub live plan = Plan(@show)
pub live selected_outcomes = @plan.outcomes.filter(outcome => outcome.jet.cue == @selection)
pub live periods = load.periods(@plan.fountain)
pub live peak_demand = @periods.map(period => period.demand).max() else 0
pub live arcs = wetness.arcs(@plan.fountain)
pub live wet_paths = wetness.wet_paths(@arcs, @show.breeze)

task guard_unsaved_show {
  run while @store.has_failed

  await router.ask_before_leaving("This browser couldn't save the show. Leave anyway?")
}

pub fn preview(make_change: fn(edit Show)) {
  var next = @show
  make_change(edit next)
  @draft = next
}

pub fn commit(kind: Change = :single) { _ = save_change(@draft.take() else return, kind) }

pub fn change(make_change: fn(edit Show), kind: Change = :single) {
  preview(make_change)
  commit(kind: kind)
}

// A cue that was only in the draft can't stay selected.
pub fn drop_draft() {
  @draft = none
  if @selected is none { @selection = none }
}

// For when the cues are about to change, so that the selected position may become another's.
fn drop_draft_and_selection() { (@draft, @selection) = (none, none) }

// Puts another show in this one's place, and returns whether that changed it.
pub fn replace_show(next: Show) -> Bool {
  drop_draft_and_selection()
  save_change(next, :replacement)
}

// Returns whether the show has changed. Only then is there something for Undo to take back.
fn save_change(next: Show, kind: Change) -> Bool {
  before = copy @store.value
  if next == before or not save(next) { return false }
  @history.record(before, kind)
  true
}

// Returns false if this tab was asleep and hadn't heard of another's work, which it mustn't save
// over.
fn save(next: Show) -> Bool {
  known = copy @store.value
  is_saved = @store.change(stored => {
    if stored != known { return false }
    stored = copy next
    true
  })

  if not is_saved {
    catch_up()
    toasts.show("Another tab had changed the show, so this one has caught up. Try that again.")
  }

  is_saved
}

// Another tab has changed the show, and neither a draft nor Undo may erase its work.
fn catch_up() {
  drop_draft_and_selection()
  @history.clear()
}

pub fn select(position: Size?) { @selection = position }

pub fn preview_new_cue(cue: Cue) {
  preview(it => it.cues.push(cue))
  @selection = @show.cues.size - 1
}

// If a cue already starts there, it's selected instead, since the new one would hide it.
pub fn add_cue(cue: Cue) {
  @selection = @show.cue_starting_at(cue.nozzle, cue.step)
  if @selection is not none { return }
  preview_new_cue(cue)
  commit()
}

pub fn preview_selected(cue: Cue) {
  position = @selection else return
  if @selected != cue { preview(it => it.cues[position] = cue) }
}

pub fn undo() {
  var earlier = copy @store.value
  if @history.undo(edit earlier) { restore(earlier) }
}

pub fn redo() {
  var later = copy @store.value
  if @history.redo(edit later) { restore(later) }
}

fn restore(version: Show) {
  if @has_draft or version.cues.size != @store.value.cues.size { drop_draft_and_selection() }
  _ = save(version)
}
