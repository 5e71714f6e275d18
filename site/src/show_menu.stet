// The show's name, and the ways to start, save and open one.
import browser
import icons { Icon }
import uploads
import widgets/menus { Menu, MenuItem }
import widgets/toasts
import ./editor
import ./player
import ./rules/sample
import ./rules/show { Show }
import ./rules/show_file

pub view ShowMenu() {
  <input
    aria-label="Show name"
    placeholder="Name this show"
    value={editor.show.name}
    on.input={editor.change(show => show.name = copy value, run: "name")}
  />
  <Menu class="ghost">
    view label() { "Show" <Icon name={icons.chevron_down}/> }
    <MenuItem on.click={switch_to(Show {})}>"New empty show"</MenuItem>
    <MenuItem on.click={switch_to(sample.show())}>"Load the sample"</MenuItem>
    <MenuItem on.click={save()}>"Save as a file"</MenuItem>
  </Menu>
  <uploads.FileButton
    class="ghost"
    accept=".json"
    multiple={false}
    on.files={for file in value { open(file) }}
  >
    "Open…"
  </uploads.FileButton>
}

fn switch_to(show: Show) {
  if show != editor.show {
    toasts.show("Opened “{show.name}”. Undo brings back the show you had.")
  }

  editor.select(none)
  editor.change(it => it = show)
  player.reset()
}

fn save() {
  Files.download(File([show_file.encode(editor.show)], "{editor.show.file_stem()}.json"))
}

action open(file: File) {
  queue if running

  text = await Files.read_text(file)
  if text is some(contents) and show_file.decode(contents) is some(show) {
    switch_to(show)
  } else {
    toasts.show("That file isn't a fountain show, so nothing has changed.", kind: :error)
  }
}
