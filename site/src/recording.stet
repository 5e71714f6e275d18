// An audio file, decoded. Played from memory, it starts from just the sample that's asked for,
// which an <audio> element can't do in every kind of file.
import browser
import ./rules/waveform
import ./speaker

const longest_ms = 15 * 60_000

pub data Recording { name: Text, samples: AudioBuffer, ms: Int, levels: List<F64> }

pub type Refusal = unplayable | too_long

pub fn read(file: File) -> Recording fails Refusal {
  // Hours of sound would fill the memory before they could be measured. What a file says of its
  // length may be only a guess, so it's believed only if it's far over.
  if await stated_seconds(file) > F64(2 * longest_ms / 1000) { fail Refusal.too_long }

  context = speaker.context() else fail Refusal.unplayable
  samples = (await context.decode_audio_data(await file.array_buffer())) catch _ {
    fail Refusal.unplayable
  }

  ms = (1000.0 * samples.duration).round().to_int_clamped()
  if ms > longest_ms { fail Refusal.too_long }
  Recording { name: Files.name(file), samples, ms, levels: levels_of(samples) }
}

fn levels_of(samples: AudioBuffer) -> List<F64> {
  rate = samples.sample_rate.to_int_clamped()
  var levels = List<F64>()
  for second in 0..samples.length.ceil_div(rate) {
    piece = Float32Array(min(rate, samples.length - second * rate))
    for channel in 0..samples.number_of_channels {
      samples.copy_from_channel(piece, channel, second * rate)
      waveform.measure(edit levels, second, piece.list(), rate)
    }
  }

  levels
}

// This is 0 for a file that doesn't say.
fn stated_seconds(file: File) -> F64 {
  audio = document.create_element("audio")
  address = URL.create_object_url(file)
  audio.preload = "metadata"
  audio.src = address
  await race(
    () => _ = await audio.next_loadedmetadata(),
    () => _ = await audio.next_error(),
    () => await sleep(2s),
  )

  URL.revoke_object_url(address)
  if audio.duration.is_finite() { audio.duration } else { 0.0 }
}
