// The show's music. A show only names it, and the file itself stays in the browser.
import browser
import storage
import widgets/toasts
import ./editor
import ./recording { Recording, Refusal }
import ./rules/beat
import ./rules/jet { Time }

const storage_key = "music"

// The file that the browser kept, and those chosen since, which Undo may want again.
var files = Map<Text, File>()
var is_fetching = true

// Decoded sound is large, so only one file's is held.
var decoded: Recording? = none

live other_tabs = storage.watch(storage_key, on.outside_change: fetch_kept())

pub live name = editor.show.music

// A file plays only in a show that names it.
pub live playable: Recording? = if @decoded?.name == @name { @decoded } else { none }

// When it's over, on the show's clock. This is 0 if there's none to play.
pub live end: Time = if @playable is some(it) { beat.lead_in_ms + it.ms } else { 0 }

live named_file: File? = if @name is some(wanted) { @files.get(wanted) } else { none }

pub live is_missing = @name is not none and @named_file is none and not @is_fetching

task fetch_at_first { fetch_kept() }

action fetch_kept() {
  restart if running

  if await Storage.get_file(storage_key) is :found(file) {
    @files[Files.name(file)] = file
    if @decoded?.name == Files.name(file) { @decoded = none }
  }

  @is_fetching = false
}

task decode_named {
  run while @named_file is not none and @playable is none
  restart on @named_file

  file = @named_file else return
  @decoded = await recording.read(file) catch _ {
    _ = @files.swap_remove(Files.name(file))
    return
  }
}

pub action choose(file: File) {
  queue if running

  chosen = await recording.read(file) catch refusal {
    return toasts.show(
      "“{Files.name(file)}” {reason(refusal)}, so nothing has changed.",
      kind: :error,
    )
  }

  // Otherwise this would also save a drag that's only half done.
  await until not editor.has_draft
  @files[chosen.name] = file
  editor.change(show => show.music = copy chosen.name)
  @decoded = chosen
  keep(file)
}

table reason(refusal: Refusal) -> Str {
  :unplayable => "isn't audio that this browser can play"
  :too_long   => "is over 15 minutes long"
}

action keep(file: File) {
  queue if running

  if await Storage.set_file(storage_key, file) { return }
  toasts.show(
    "This browser couldn't keep “{Files.name(file)}”. After a reload, you'll have to choose it again.",
    kind: :warning,
    duration: 0s,
  )

  // An older file of the same name mustn't come back in its place.
  if await Storage.get_file(storage_key) is :found(older)
      and Files.name(older) == Files.name(file) {
    _ = await Storage.set_file(storage_key, none)
  }
}

pub fn remove() { editor.change(show => show.music = none) }
