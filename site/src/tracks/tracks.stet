// The timeline, which has a ruler, a lane for each nozzle, and the pump's load.
import browser
import ../editor
import ../music
import ../pins { PinPopover }
import ../player
import ../rules/beat
import ../rules/nozzles { Nozzle }
import ../selection
import ./lanes { Lanes }
import ./music_row { MusicRow }
import ./pin_row { PinRow }
import ./presses
import ./pump_graph { PumpGraph }
import ./scale { names_width }

pub view Tracks() {
  // If the tracks shrank during a drag, they could scroll away under the pointer.
  live end = max(player.tracks_end, editor.saved_show.tracks_end(music.end))

  task follow_playhead {
    restart on player.time
    run while player.has_moved

    await next_draw()
    await until not presses.are_held
    bring_into_view(document.element("div#tracks"), scale.x_of(player.time))
  }

  // The tracks are drawn afresh when the layout changes, and a drag can't go on across that.
  task drop_drag_on_leaving {
    on_exit(() => presses.abandon())
    await until false
  }

  <div
    id="tracks"
    style.--names-width="{names_width}px"
    style.--ruler-height="{scale.ruler_height}px"
    style.--pins-height="{scale.pins_height}px"
    style.--music-height="{scale.music_height}px"
    style.--lane-height="{scale.lane_height}px"
    style.--graph-height="{scale.graph_height}px"
  >
    <div class="names">
      <span class="corner">"Bar"</span>
      <div class="pins"><PinPopover/></div>
      <span class="waveform">"Music"</span>
      for nozzle in 0..nozzles.count {
        <Name nozzle={nozzle}/>
      }
      <span class="pump">"Pump load"</span>
    </div>
    <div class="roll" style.width="{scale.x_of(@end)}px">
      <Ruler/>
      <PinRow/>
      <MusicRow/>
      <Lanes/>
      <PumpGraph/>
      <Playhead/>
    </div>
  </div>
}

// Scrolls the tracks if this point is out of sight.
fn bring_into_view(tracks: HTMLDivElement, x: F64) {
  room = F64(tracks.client_width) - names_width
  if x < tracks.scroll_left or x > tracks.scroll_left + room { tracks.scroll_left = x - room / 4.0 }
}

view Name(nozzle: Nozzle) {
  <button
    class="plain name"
    aria-label="Place on {nozzles.name(nozzle)}"
    data-tip="Place a cue at the playhead"
    data-tip-side="right"
    on.click={selection.place_at_playhead(nozzle)}
  >
    {nozzles.name(nozzle)}
    <small class="muted">"{nozzle + 1}"</small>
  </button>
}

view Playhead() {
  <div class="playhead" style.left="{scale.x_of(player.time)}px"></div>
}

view Ruler() {
  var is_scrubbing = false

  // The playhead stops at the edges, or the tracks would scroll away under the pointer.
  fn scrub(x: F64) {
    tracks = document.element("div#tracks")
    room = max(2.0, F64(tracks.client_width) - names_width)
    player.seek(scale.time_at(x.clamp(tracks.scroll_left + 1.0, tracks.scroll_left + room - 1.0)))
  }

  <div
    class="ruler"
    role="slider"
    tabindex="0"
    aria-label="Playhead"
    aria-valuemax={player.tracks_end / 1000}
    aria-valuenow={player.time / 1000}
    on.pointerdown={
      @is_scrubbing = event.button == 0
      if @is_scrubbing { scrub(event.x) }
    }
    on.pointermove={if @is_scrubbing { scrub(event.x) }}
    on.pointerup={@is_scrubbing = false}
    on.pointercancel={@is_scrubbing = false}
    on.keydown.left.prevent={player.nudge_earlier()}
    on.keydown.right.prevent={player.nudge_later()}
  >
    <BarNumbers/>
  </div>
}

view BarNumbers() {
  <span>"Lead-in"</span>
  for bar in 0..player.bar_count {
    <span style.left="{scale.x_of_step(bar * beat.steps_per_bar, editor.grid)}px">"{bar + 1}"</span>
  }
}
