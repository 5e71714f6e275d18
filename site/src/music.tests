import test_tabs { BrowserTab, css, open_tab, role, wait }
import ./hands { over_lanes, seek }
import ./pages {
  burst_and_pin, choose_music, open_cues, open_on_laptop, open_show, saved, spring_wav, wav,
}
import ./rules/builders { burst, pinned }
import ./rules/show { Show }

with test_tabs

fn title(tab: BrowserTab) -> List<Text> { tab.texts(css(".music .title")) }

test "music is chosen, changed and removed, and each is one step to undo" {
  tab = open_cues([])
  expect title(tab) == []
  choose_music(tab, "spring.wav", spring_wav())
  expect saved(tab) == Show { tempo: 120, music: "spring.wav" }
  choose_music(tab, "autumn.wav", wav(5000, []))
  tab.click("Remove the music")
  expect title(tab) == [] and saved(tab).music is none
  for name in ["autumn.wav", "spring.wav"] {
    tab.click("Undo")
    expect title(tab) == [name] and saved(tab).music == name
  }

  tab.click("Undo")
  expect title(tab) == [] and tab.is_disabled("Undo")
}

test "music that's chosen during a drag waits for it to end, and is a step of its own to undo" {
  is_escaped = each(false, true)
  show = burst_and_pin()
  tab = open_on_laptop(show)
  hand = over_lanes(tab)
  hand.pull([(240.0, 132.0), (300.0, 132.0)])
  choose_music(tab, "spring.wav", wav(20_000, []))
  wait(1s)
  expect saved(tab) == show

  if is_escaped { tab.press("escape") }
  hand.let_go()
  dragged = if is_escaped { show } else { Show { ..show, cues: [burst(4, 12, 80)] } }
  expect saved(tab) == Show { ..dragged, music: "spring.wav" }
  tab.click("Undo")
  expect saved(tab) == dragged and tab.is_disabled("Undo") == is_escaped
}

test "the browser keeps the last file chosen through a reload, and no other" {
  tab = open_cues([])
  choose_music(tab, "spring.wav", spring_wav())
  tab.reload()
  expect title(tab) == ["spring.wav"]
  choose_music(tab, "autumn.wav", wav(5000, []))
  tab.click("Undo")
  tab.reload()
  expect title(tab) == ["Missing music: spring.wav"]
  expect tab.stored_file("music")?.name == "autumn.wav"
}

test "a file that won't play, or is too long, is refused with the reason, and the music stays" {
  set_time_limit(120s)
  tab = open_cues([])
  choose_music(tab, "spring.wav", spring_wav())
  unplayable = "isn't audio that this browser can play"
  refused: List<(Text, List<u8>, Text)> = [
    ("notes.wav", concat(["Bring more hoses."]), unplayable),
    ("empty.wav", [], unplayable),
    ("long.wav", wav(900_001, []), "is over 15 minutes long"),
    ("longer.wav", wav(1_801_000, []), "is over 15 minutes long"),
  ]

  for (name, contents, reason) in refused {
    choose_music(tab, name, contents)
    expect tab.is_visible("“{name}” {reason}, so nothing has changed.")
    expect title(tab) == ["spring.wav"] and tab.stored_file("music")?.name == "spring.wav"
  }

  choose_music(tab, "longest.wav", wav(900_000, []))
  expect title(tab) == ["longest.wav"]
}

test "a browser that can't keep the file says so, and has it until a reload" {
  tab = open_show(Show { music: "spring.wav" })
  tab.set_storage_full(true)
  choose_music(tab, "spring.wav", spring_wav())
  expect title(tab) == ["spring.wav"]
  expect tab.is_visible(
    "This browser couldn't keep “spring.wav”. After a reload, you'll have to choose it again."
  )
  tab.reload()
  expect title(tab) == ["Missing music: spring.wav"]
}

test "music that's chosen in one tab reaches another" {
  tab = open_cues([])
  other = open_tab("/")
  choose_music(tab, "spring.wav", spring_wav())
  expect title(other) == ["spring.wav"]
}

test "a kept file that no longer plays is asked for again" {
  tab = open_show(Show { music: "music" })
  tab.store_file("music", "Not music.".bytes)
  tab.reload()
  expect title(tab) == ["Missing music: music"]
}

// Where the waveform is as high as its row, in pixels along the tracks.
fn clicks(tab: BrowserTab) -> List<Text> {
  var found = List<Text>()
  for piece in 1..=tab.count(css("#music path")) {
    path = tab.attribute(css("#music path:nth-child({piece})"), "d") else ""
    for line in path.split('M') {
      if line.ends_with(" 0v30") { found.push(line.cut(' ').0) }
    }
  }

  found
}

test "the waveform has the click on the line of bar 6, and only in a show that names its file" {
  tab = open_cues([])
  choose_music(tab, "spring.wav", spring_wav())
  expect clicks(tab) == ["720.5"]
  expect tab.bounding_box(css("#music svg")).x + 720.0
    == tab.bounding_box(css(".ruler span", text: "6")).x
  tab.reload()
  expect clicks(tab) == ["720.5"]
  tab.click("Show")
  tab.click("Load the sample")
  expect clicks(tab) == [] and title(tab) == []
  tab.click("Undo")
  expect clicks(tab) == ["720.5"]

  choose_music(tab, "autumn.wav", wav(5000, [1000]))
  expect clicks(tab) == ["180.5"]
  tab.click("Undo")
  expect clicks(tab) == ["720.5"]
}

test "a new file of the same name takes the old one's place, in every tab" {
  tab = open_cues([])
  choose_music(tab, "spring.wav", spring_wav())
  other = open_tab("/")
  expect clicks(other) == ["720.5"]
  choose_music(tab, "spring.wav", wav(5000, [1000]))
  expect clicks(tab) == ["180.5"] and clicks(other) == ["180.5"]
}

test "the tracks go on to the end of the longest music, but cues stop at bar 200" {
  set_time_limit(120s)
  tab = open_show(Show { tempo: 200 })
  choose_music(tab, "longest.wav", wav(900_000, []))
  expect tab.bounding_box(css("#lanes")).width >= 60.0 * 902.0
  tab.scroll_by(css("#tracks"), 60_000.0, 0.0)
  seek(tab, 902.0)
  tab.press("1")
  expect tab.texts(role(:timer)) == ["902.000 s"] and saved(tab).cues == []
}

test "a show's file takes its pins to another browser, which asks for the music by name" {
  show = Show { tempo: 120, pins: pinned([(1, 2350), (5, 11_350), (7, 14_550)]) }
  tab = open_show(show)
  choose_music(tab, "spring.wav", spring_wav())
  for target in ["Show", "New empty show", "Save as a file and go on"] { tab.click(target) }
  file = tab.downloads()[0]
  expect file.body.size < 400

  other = open_tab("/", browser: "hers")
  other.add_file("show.json", "application/json", file.body)
  other.type(css("input[accept='.json']"), "show.json")
  expect saved(other) == Show { ..show, music: "spring.wav" }
  expect title(other) == ["Missing music: spring.wav"]
    and other.is_visible("Choose spring.wav to hear it.")
  other.set_frame_rate(4)
  other.click("Play")
  wait(20s)
  expect other.texts(role(:timer)) == ["16.550 s"]
  choose_music(other, "spring.wav", spring_wav())
  expect title(other) == ["spring.wav"] and clicks(other) == ["720.5"]
}
