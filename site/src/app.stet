// An editor for fountain shows, which works backward from each peak to its valve's times.
import extra/panes { Pane, Panes }
import widgets/toasts
import widgets/tooltips
import ./header { Header }
import ./keys
import ./panels/checks { Checks }
import ./panels/inspector { Inspector }
import ./stage { Stage }
import ./tempo { TempoControls }
import ./tracks/tools { Legend, Tools }
import ./tracks/tracks { Tracks }
import ./transport { Transport }

const layout = [
  Pane { label: "Preview", least: 140 },
  Pane { label: "Tracks", size: 486, least: 110 },
]

// In a narrow or a short window, everything is in one column that scrolls. It's a media query,
// whose answer doesn't change as a phone's address bar slides away.
const small_window = "(width < 860px), (height < 520px)"

var is_small = Window.matches_media(small_window)

task follow_size {
  loop {
    await Window.wait_for(["resize"])
    @is_small = Window.matches_media(small_window)
  }
}

view Page() {
  <div class="app dark" class.one-column={@is_small} on.keydown={keys.press_on_page(event)}>
    <Header/>
    <main>
      if @is_small {
        <div class="preview"><Stage/></div>
        <Desk/>
      } else {
        <Panes panes={layout} is_stacked={true}>
          view pane(index) {
            if index == 0 { <Stage/> } else { <Desk/> }
          }
        </Panes>
      }
    </main>
    <aside>
      <Inspector/>
      <Checks/>
    </aside>
    <keys.Help/>
    <toasts.ToastList/>
    <tooltips.Tooltips/>
  </div>
}

view Desk() {
  <div class="desk">
    <div class="toolbar"><Transport/><TempoControls/><Tools/></div>
    <Tracks/>
    <Legend/>
  </div>
}
