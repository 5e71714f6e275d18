// The valve schedule, to read and to download.
import browser
import icons { Icon }
import extra/data_table { DataTable, column }
import widgets/dialog
import ./editor
import ./rules/beat
import ./rules/excerpt { Excerpt }
import ./rules/nozzles
import ./rules/sheet
import ./rules/units
import ./rules/valve

const music_start = units.seconds(beat.lead_in_ms)

pub view ScheduleDialog(on.close) {
  // These are text, since a field that's tied to a number can't tell 9.5 from a blank.
  var typed_from = ""
  var typed_to = ""

  live choice = excerpt.choose(@typed_from, @typed_to)
  live rows: List<sheet.Row> = match @choice {
    :whole_show => sheet.rows(editor.show, editor.plan)
    :bars(bars) => sheet.excerpt_rows(editor.show, editor.plan, Excerpt(editor.grid, bars))
    :refused(_) => []
  }

  live columns = [
    column("time", "Time (s)"),
    column("nozzle", "Nozzle", filter: true),
    column("action", "Action", filter: true),
    column("setting", "Setting (L/min)"),
    column("peak", "Peak due (s)"),
    column("cue", "Cue"),
    column("shortfall", "Shortfall", cell_class: "wrap"),
  ]
  live table = data_table.table(@rows, row => "{row.number}", @columns)

  fn download() {
    range = if @choice is :bars(bars) { "-bars-{bars.from}-{bars.to}" } else { "" }
    Files.download(File([sheet.to_csv(@rows)], "{editor.show.file_stem()}{range}-valves.csv"))
  }

  openings = @rows.count(row => row.action == :open)
  short = editor.plan.shortfalls.size

  <dialog.Dialog class="schedule" aria-label="Valve schedule" on.close={on.close()}>
    <header>
      <h2>"Valve schedule"</h2>
      <button class="primary" disabled={@rows.is_empty()} on.click={download()}>
        <Icon name={icons.download}/>"Download CSV"
      </button>
      <button on.click={on.close()}>"Close"</button>
    </header>
    <div class="choice">
      <label>
        "From bar" <input inputmode="numeric" autocomplete="off" value={edit @typed_from}/>
      </label>
      <label>"To bar" <input inputmode="numeric" autocomplete="off" value={edit @typed_to}/></label>
      <p class="summary" class.refused={@choice is :refused(_)} role="status">
        match @choice {
          :whole_show => "{describe_openings(openings)} Start the music at {music_start} s."
          :bars(bars) if @rows.is_empty() => "There are no commands in {bars.name()}."
          :bars(bars) => {
            part = Excerpt(editor.grid, bars)
            "{describe_openings(openings)} The excerpt lasts {units.seconds(part.length())} s. "
            "Start the music at {music_start} s, from {units.seconds(part.music_from())} s into the recording."
          }
          :refused(reason) => "{reason}"
        }
      </p>
    </div>
    if @choice is :bars(bars) { <Ends part={Excerpt(editor.grid, bars)}/> }
    if short > 0 {
      counted = if @choice is :whole_show { "this schedule" } else { "the whole show" }
      <p class="alert warning">
        "{short.with_noun("jet falls", "jets fall")} short in {counted}. The Pump tab names each one."
      </p>
    }
    <DataTable
      table={@table}
      label="Valve commands"
      empty={
        if @choice is :whole_show {
          "Place a cue, and its valve times will be here."
        } else {
          "There's nothing to download."
        }
      }
      style.max-height={if @choice is :bars(_) { "42vh" } else { "52vh" }}
      cards={false}
    />
  </dialog.Dialog>
}

// What happens at an excerpt's ends that doesn't in the whole show.
view Ends(part: Excerpt) {
  cuts = part.cuts(editor.plan.fountain)
  jets = Set.of(cuts.map(cut => cut.jet)).size
  pause_ms = part.pause_ms(editor.plan.fountain)

  if jets > 0 {
    <details class="cuts">
      <summary>
        "{jets.with_noun("jet is", "jets are")} cut short by the excerpt's start or end."
      </summary>
      <ul>
        for i, cut in cuts key i {
          verb = if cut.action == :open { "opens" } else { "closes" }
          <li>
            "{nozzles.name(cut.jet.nozzle)} {verb} at {units.seconds(cut.time)} s, "
            "partway through {editor.show.cues[cut.jet.cue].name()}."
          </li>
        }
      </ul>
    </details>
  }
  if pause_ms > 0 {
    <p class="pause">
      "Wait at least {pause_ms} ms between runs, so that every valve has its rest."
    </p>
  }
}

fn describe_openings(count: Int) -> Text {
  "{count.with_noun("opening")}, each with one closing and then at least {valve.rest_ms} ms of rest."
}
