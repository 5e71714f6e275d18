// The bar along the top of the page.
import icons { Icon }
import ./editor
import ./keys
import ./music_controls { MusicControls }
import ./schedule_dialog { ScheduleDialog }
import ./show_menu { ShowMenu }

pub view Header() {
  var shows_schedule = false

  <header>
    <h1><Icon name={icons.droplets}/>"Fountain Choreographer"</h1>
    <ShowMenu/>
    <MusicControls/>
    <UndoButtons/>
    <button
      class="ghost icon wide-only"
      aria-label="Keys"
      data-tip="Keys"
      on.click={keys.show_help()}
    >
      <Icon name={icons.keyboard}/>
    </button>
    <button on.click={@shows_schedule = true}>
      <Icon name={icons.list_ordered}/>"Valve schedule"
    </button>
    if editor.is_save_unreadable {
      <p class="alert warning unreadable" role="alert">
        "The show that this browser had saved couldn't be read, so this is the sample."
      </p>
    }
  </header>
  if @shows_schedule { <ScheduleDialog on.close={@shows_schedule = false}/> }
}

view UndoButtons() {
  <div class="undo">
    <button
      class="ghost icon"
      aria-label="Undo"
      data-tip="Undo"
      disabled={not editor.can_undo}
      on.click={editor.undo()}
    >
      <Icon name={icons.undo_2}/>
    </button>
    <button
      class="ghost icon"
      aria-label="Redo"
      data-tip="Redo"
      disabled={not editor.can_redo}
      on.click={editor.redo()}
    >
      <Icon name={icons.redo_2}/>
    </button>
  </div>
}
