// The playhead, which says what moment of the show the page is looking at.
import browser
import ./editor
import ./music
import ./rules/beat
import ./rules/jet { Time }
import ./rules/spray
import ./speaker

// A hidden tab gets no frames, and a show with no music waits for it.
const longest_frame_ms = 250

pub var is_playing = false

// This is none until the person has played the show or moved the playhead.
var position: Time? = none

// This counts the times that the playhead has been moved other than by playing.
pub var jump_count = 0

// When the frame that last moved the playhead was drawn, on the clock of an event's `time_stamp`.
var last_frame: Int? = none

pub live has_moved = @position is not none

live end = max(editor.show.end(), music.end)
pub live bar_count = editor.show.bar_count(music.end)
pub live tracks_end = editor.show.tracks_end(music.end)

// An edit can shorten the tracks, and the playhead stays on them.
pub live time = min(@position else fullest_early_moment(), @tracks_end)

// The page opens on a moment with plenty of water in the air.
fn fullest_early_moment() -> Time {
  moments = List.filled_by(4 * beat.steps_per_bar, step => editor.grid.time_of(step))
  moments.max_by(time => spray.airborne(editor.plan.fountain, time).size) else 0
}

// Where the playhead was when an event happened, which may be well before or after the last frame.
pub fn time_at(time_stamp: F64) -> Time {
  if not @is_playing { return @time }
  if speaker.time_heard(time_stamp) is some(heard) { return min(heard, @end) }
  since = time_stamp.to_int_clamped() - (@last_frame else return @time)
  max(0, @time + min(since, longest_frame_ms))
}

pub fn seek(time: Int) {
  @position = time.clamp(0, @tracks_end)
  @jump_count += 1
  cue_music()
}

pub fn seek_step(step: Int) { seek(editor.grid.time_of(beat.within_show(step))) }

pub fn nudge_earlier() { seek(editor.grid.nudged(@time, false)) }
pub fn nudge_later() { seek(editor.grid.nudged(@time, true)) }

// A sweep or a plume is shown a little after its first peak, once it has taken shape.
pub fn look_at_selected() {
  cue = editor.selected else return
  if not @is_playing {
    seek_step(cue.step + min(cue.length(), 2 * beat.steps_per_beat))
  }
}

pub fn reset() {
  @is_playing = false
  seek(0)
}

pub fn toggle() {
  if not @is_playing and (@position is none or @time >= @end) { seek(0) }
  @is_playing = not @is_playing
}

// The music starts from the playhead, and from then on the playhead follows the music.
fn cue_music() {
  speaker.stop_music()
  if not @is_playing { return }
  if music.playable is some(recording) { speaker.start_music(recording.samples, @time) }
  speaker.wake()
}

task keep_music_cued {
  restart on @is_playing, music.playable

  cue_music()
}

task play {
  run while @is_playing

  @last_frame = none
  while @time < @end {
    now = await Window.next_frame()

    // After a slow edit, the frame's own time may be well behind the music.
    @position = min(speaker.time_heard(window.performance.now()) else time_at(now), @end)
    @last_frame = now.to_int_clamped()
  }

  @is_playing = false
}
