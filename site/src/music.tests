import test_tabs { BrowserTab, css, open_tab }
import ./pages { choose_music, open_cues, open_show, saved, spring_wav, wav }
import ./rules/show { Show }

with test_tabs

fn title(tab: BrowserTab) -> List<Text> { tab.texts(css(".music .title")) }

test "music is chosen, changed and removed, and each is one step to undo" {
  tab = open_cues([])
  expect title(tab) == []
  choose_music(tab, "spring.wav", spring_wav())
  expect saved(tab) == Show { tempo: 120, music: "spring.wav" }
  choose_music(tab, "autumn.wav", wav(5000, []))
  tab.click("Remove the music")
  expect title(tab) == [] and saved(tab).music is none
  for name in ["autumn.wav", "spring.wav"] {
    tab.click("Undo")
    expect title(tab) == [name] and saved(tab).music == name
  }

  tab.click("Undo")
  expect title(tab) == [] and tab.is_disabled("Undo")
}

test "the browser keeps the last file chosen through a reload, and no other" {
  tab = open_cues([])
  choose_music(tab, "spring.wav", spring_wav())
  tab.reload()
  expect title(tab) == ["spring.wav"]
  choose_music(tab, "autumn.wav", wav(5000, []))
  tab.click("Undo")
  tab.reload()
  expect title(tab) == ["Missing music: spring.wav"]
  expect tab.stored_file("music")?.name == "autumn.wav"
}

test "a file that won't play, or is too long, is refused with the reason, and the music stays" {
  set_time_limit(120s)
  tab = open_cues([])
  choose_music(tab, "spring.wav", spring_wav())
  unplayable = "isn't audio that this browser can play"
  refused: List<(Text, List<u8>, Text)> = [
    ("notes.wav", concat(["Bring more hoses."]), unplayable),
    ("empty.wav", [], unplayable),
    ("long.wav", wav(900_001, []), "is over 15 minutes long"),
    ("longer.wav", wav(1_801_000, []), "is over 15 minutes long"),
  ]

  for (name, contents, reason) in refused {
    choose_music(tab, name, contents)
    expect tab.is_visible("“{name}” {reason}, so nothing has changed.")
    expect title(tab) == ["spring.wav"] and tab.stored_file("music")?.name == "spring.wav"
  }

  choose_music(tab, "longest.wav", wav(900_000, []))
  expect title(tab) == ["longest.wav"]
}

test "a browser that can't keep the file says so, and has it until a reload" {
  tab = open_show(Show { music: "spring.wav" })
  tab.set_storage_full(true)
  choose_music(tab, "spring.wav", spring_wav())
  expect title(tab) == ["spring.wav"]
  expect tab.is_visible(
    "This browser couldn't keep “spring.wav”. After a reload, you'll have to choose it again."
  )
  tab.reload()
  expect title(tab) == ["Missing music: spring.wav"]
}

test "music that's chosen in one tab reaches another" {
  tab = open_cues([])
  other = open_tab("/")
  choose_music(tab, "spring.wav", spring_wav())
  expect title(other) == ["spring.wav"]
}

test "a kept file that no longer plays is asked for again" {
  tab = open_show(Show { music: "music" })
  tab.store_file("music", "Not music.".bytes)
  tab.reload()
  expect title(tab) == ["Missing music: music"]
}
