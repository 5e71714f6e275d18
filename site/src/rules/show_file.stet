// A show as a file, to keep or to send to someone.
import json { Json }
import ./show { Show }

// All of a show's fields have defaults, so without this wrapper any JSON object would open as one.
data ShowFile { fountain_show: Show }
ShowFile is Json { is_saved = true }

pub fn encode(show: Show) -> Text { json.encode(ShowFile { fountain_show: show }) }

pub fn decode(text: Str) -> Show? { json.try_decode<ShowFile>(text)?.fountain_show }

expect decode(`{"name": "something else"}`) is none
expect decode(`{"fountain_show": {"tempo": 0}}`) is none

test "any show opens as it was saved" (show: Show) { expect decode(encode(show)) == show }
