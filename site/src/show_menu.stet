// The show's name, and the ways to start, save and open one.
import browser
import icons { Icon }
import uploads
import widgets/dialog
import widgets/menus { Menu, MenuItem }
import widgets/toasts
import ./editor
import ./music
import ./player
import ./rules/pinning
import ./rules/sample
import ./rules/show { Show }
import ./rules/show_file

// The show that's waiting to take this one's place, while the designer is asked.
var waiting: Show? = none

pub view ShowMenu() {
  <input
    aria-label="Show name"
    placeholder="Name this show"
    value={editor.show.name}
    on.input={editor.change(show => show.name = copy value, kind: :part_of("name"))}
  />
  <Menu class="ghost">
    view label() { "Show" <Icon name={icons.chevron_down}/> }
    <MenuItem on.click={offer(Show {})}>"New empty show"</MenuItem>
    <MenuItem on.click={offer(sample.show())}>"Load the sample"</MenuItem>
    <MenuItem on.click={save()}>"Save as a file"</MenuItem>
  </Menu>
  <uploads.FileButton
    class="ghost"
    accept=".json"
    multiple={false}
    on.files={for file in value { open(file) }}
  >
    "Open…"
  </uploads.FileButton>
  if @waiting is not none { <Question/> }
}

view Question() {
  fn go_on() { switch_to(@waiting.take() else return) }

  name = if editor.show.name.is_blank() { "this unnamed show" } else { "“{editor.show.name}”" }

  <dialog.AlertDialog aria-label="Replace {name}?" on.close={@waiting = none}>
    <h2>"Replace {name}?"</h2>
    <p>
      "This browser keeps only one show. "
      "After a reload or another tab's edit, Undo can't bring this one back."
    </p>
    <footer>
      <button autofocus on.click={@waiting = none}>"Cancel"</button>
      <button class="danger" on.click={go_on()}>"Replace it"</button>
      <button
        class="primary"
        on.click={
          save()
          go_on()
        }
      >
        "Save as a file and go on"
      </button>
    </footer>
  </dialog.AlertDialog>
}

// Asks first, if there's any work to lose.
fn offer(show: Show) {
  is_empty = editor.show.cues.is_empty() and editor.show.pins == pinning.at_first
  has_work = not is_empty and editor.show != sample.show()
  if has_work and show != editor.show { @waiting = show } else { switch_to(show) }
}

fn switch_to(show: Show) {
  music.choose.stop()
  if editor.replace_show(show) {
    toasts.show("Opened “{show.name}”. Undo brings back the show you had.")
  }

  player.reset()
}

fn save() {
  Files.download(File([show_file.encode(editor.show)], "{editor.show.file_stem()}.json"))
}

action open(file: File) {
  queue if running

  text = await Files.read_text(file)
  if text is some(contents) and show_file.decode(contents) is some(show) {
    offer(show)
  } else {
    toasts.show("That file isn't a fountain show, so nothing has changed.", kind: :error)
  }
}
