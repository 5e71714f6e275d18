// The valve schedule, to read and to download.
import browser
import icons { Icon }
import extra/data_table { DataTable, column }
import widgets/dialog
import ./editor
import ./rules/beat
import ./rules/sheet
import ./rules/units
import ./rules/valve

pub view ScheduleDialog(on.close) {
  live rows = sheet.rows(editor.show, editor.plan)
  live columns = [
    column("time", "Time (s)"),
    column("nozzle", "Nozzle", filter: true),
    column("action", "Action", filter: true),
    column("setting", "Setting (L/min)"),
    column("peak", "Peak due (s)"),
    column("cue", "Cue"),
    column("shortfall", "Shortfall", cell_class: "wrap"),
  ]
  live table = data_table.table(@rows, row => "{row.number}", @columns)

  fn download() {
    Files.download(File([sheet.to_csv(@rows)], "{editor.show.file_stem()}-valves.csv"))
  }

  openings = @rows.count(row => row.action == :open)
  short = editor.plan.shortfalls.size

  <dialog.Dialog class="schedule" aria-label="Valve schedule" on.close={on.close()}>
    <header>
      <h2>"Valve schedule"</h2>
      <button class="primary" disabled={@rows.is_empty()} on.click={download()}>
        <Icon name={icons.download}/>"Download CSV"
      </button>
      <button on.click={on.close()}>"Close"</button>
    </header>
    <p class="muted summary">
      "{openings.with_noun("opening")}, each with one closing and then at least {valve.rest_ms} ms of rest. "
      "Start the music at {units.seconds(beat.lead_in_ms)} s."
    </p>
    if short > 0 {
      <p class="alert warning">
        "{short.with_noun("jet falls", "jets fall")} short in this schedule. The Pump tab names each one."
      </p>
    }
    <DataTable
      table={@table}
      label="Valve commands"
      empty="Place a cue, and its valve times will be here."
      style.max-height="52vh"
      cards={false}
    />
  </dialog.Dialog>
}
