// All that's heard goes through here. The speaker has a clock of its own, which is in seconds, and
// which runs on while the page is busy or hidden.
import browser
import ./rules/beat
import ./rules/score { Note }

// The music starts this far ahead, since a start that's missed would leave all of it late.
const notice = 0.02

// `notes` is the volume of the ticks and chimes, and it feeds `all`.
data Mixer { context: AudioContext, all: GainNode, notes: GainNode }

// `origin` is when the show's clock would have read 0, and `from` is where the playhead started.
data Run { source: AudioBufferSourceNode, origin: F64, from: Int }

pub var is_on = true
pub var has_notes = true

// A browser allows sound only after a click or a key press, so this is made when it's first needed.
var mixer: Mixer? = none
var run: Run? = none

pub fn toggle() { @is_on = not @is_on }
pub fn toggle_notes() { @has_notes = not @has_notes }

fn connected() -> Mixer? {
  if @mixer is none and window.supports("AudioContext") {
    context = AudioContext()
    (all, notes) = (GainNode(context), GainNode(context))
    notes.connect(all)
    all.connect(context.destination)
    @mixer = Mixer { context, all, notes }
  }

  @mixer
}

pub fn context() -> AudioContext? { connected()?.context }

// Silenced music goes on running, so that it's still in its place.
task set_volumes {
  restart on @mixer, @is_on, @has_notes

  made = @mixer else return
  made.all.gain.value = Int(@is_on)
  made.notes.gain.value = Int(@has_notes)
}

// A context that was made to decode the music, before any click, starts out suspended.
pub action wake() {
  restart if running

  if @mixer is some(made) and made.context.state != :running { await made.context.resume() }
}

pub fn start_music(samples: AudioBuffer, from: Int) {
  made = connected() else return
  source = AudioBufferSourceNode(made.context, buffer: samples)
  source.connect(made.all)
  now = made.context.current_time + notice
  into = F64(from - beat.lead_in_ms) / 1000.0
  source.start(now + max(0.0, -into), max(0.0, into))
  @run = Run { source, origin: now - F64(from) / 1000.0, from }
}

pub fn stop_music() {
  stopped = @run.take() else return
  stopped.source.stop()
  stopped.source.disconnect()
}

// While the music runs, the moment of the show that's being sent out, ahead of what's heard.
pub fn time_sent() -> Int? { (try @run).time_at((try @mixer).context.current_time) }

// While the music runs, the moment of the show that's heard at this time on the page's clock.
pub fn time_heard(time_stamp: F64) -> Int? {
  (running, context) = (try @run, (try @mixer).context)
  output = context.get_output_timestamp()
  since = (time_stamp - try output.performance_time) / 1000.0

  // The output's last report is out of date if the speaker has stalled, or has only just woken.
  max(running.from, running.time_at(min(since + try output.context_time, context.current_time)))
}

fn Run.time_at(self, seconds: F64) -> Int { (1000.0 * (seconds - @origin)).to_int_clamped() }

pub fn ring(note: Note, delay_ms: Int) {
  made = connected() else return
  start = made.context.current_time + F64(max(0, delay_ms)) / 1000.0
  tone = OscillatorNode(made.context, frequency: note.hertz, type: :triangle)
  volume = GainNode(made.context)
  volume.gain.set_value_at_time(0, start)
  volume.gain.linear_ramp_to_value_at_time(note.volume, start + 0.005)
  volume.gain.exponential_ramp_to_value_at_time(0.001, start + note.seconds)
  tone.connect(volume)
  volume.connect(made.notes)
  tone.start(start)
  tone.stop(start + note.seconds)
}
