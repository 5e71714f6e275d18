import test_tabs { BrowserTab, css, open_tab }
import ./pages { open_cues, open_show, saved }
import ./rules/builders { burst, chord, pinned, plume }
import ./rules/show { Show }

with test_tabs

test "the schedule is listed, and is downloaded whole even while it's being searched" {
  tab = open_show(Show { name: "Fête / 2", tempo: 120, cues: [burst(0, 0, 20), burst(4, 0, 50)] })
  tab.click("Valve schedule")
  expect tab.texts(css("tbody tr")) == [
    "0.910 Crown Open 99.1 2.000 Burst on Crown at bar 1, beat 1",
    "1.210 Crown Close 0.0 2.000 Burst on Crown at bar 1, beat 1",
    "1.281 West arch Open 62.7 2.000 Burst on West arch at bar 1, beat 1",
    "1.581 West arch Close 0.0 2.000 Burst on West arch at bar 1, beat 1",
  ]
  expect tab.texts(css(".summary"))[0].starts_with("2 openings,")
  expect tab.count(css("dialog .alert")) == 0

  tab.type(css("dialog input[type=search]"), "crown")
  tab.click("Download CSV")
  file = tab.downloads()[0]
  expect file.name == "fête-2-valves.csv"
  expect file.text().lines().size == 5
  expect file.text().lines()[3]
    == `1.281,1,West arch,open,62.7,2.000,"Burst on West arch at bar 1, beat 1",`
}

test "the schedule warns of jets that fall short" {
  tab = open_tab("/")
  tab.click("Valve schedule")
  expect tab.texts(css("dialog .alert"))[0].starts_with("7 jets fall short")
}

test "a long shortfall can be read without scrolling sideways" {
  tab = open_cues(chord(8, [6, 12, 12, 12, 12, 12, 12, 12, 6]))
  tab.resize(1280, 720)
  tab.click("Valve schedule")
  dialog = tab.bounding_box(css("dialog"))
  cells = tab.bounding_boxes(css("td", showing: "150 ms late."))
  expect cells.size == 7 and cells.all(cell => cell.x + cell.width <= dialog.x + dialog.width)
}

test "an empty show has nothing to download" {
  tab = open_cues([])
  tab.click("Valve schedule")
  expect tab.is_visible("Place a cue, and its valve times will be here.")
  expect tab.is_disabled("Download CSV")
}

// Bursts at bars 2, 9 and 14, and a plume of four beats at bar 10, beat 3.
fn rehearsal() -> Show {
  held = plume(4, 76, 80, length: 8)
  Show { tempo: 120, cues: [burst(4, 8, 80), burst(4, 64, 80), burst(4, 104, 80), held] }
}

fn choose_bars(tab: BrowserTab, from: Str, to: Str) {
  tab.type("From bar", from)
  tab.type("To bar", to)
}

fn open_excerpt(show: Show, from: Str, to: Str) -> BrowserTab {
  tab = open_show(show)
  tab.click("Valve schedule")
  choose_bars(tab, from, to)
  tab
}

fn summary(tab: BrowserTab) -> Text { tab.texts(css(".summary"))[0] }

test "a few bars are listed and downloaded on their own clock" {
  tab = open_excerpt(rehearsal(), "9", "12")
  expect tab.texts(css("tbody tr")) == [
    "0.643 Crown Open 125.3 2.000 Burst on Crown at bar 9, beat 1",
    "0.943 Crown Close 0.0 2.000 Burst on Crown at bar 9, beat 1",
    "3.643 Crown Open 125.3 5.000 Plume on Crown at bar 10, beat 3",
    "5.643 Crown Close 0.0 5.000 Plume on Crown at bar 10, beat 3",
  ]
  expect summary(tab)
    == "2 openings, each with one closing and then at least 200 ms of rest. "
      + "The excerpt lasts 10.000 s. Start the music at 2.000 s, from 16.000 s into the recording."

  tab.click("Download CSV")
  file = tab.downloads()[0]
  expect file.name == "untitled-show-bars-9-12-valves.csv"
  expect file.text().lines() == [
    `time_s,valve,nozzle,action,setting_l_min,peak_s,cue,shortfall`,
    `0.643,5,Crown,open,125.3,2.000,"Burst on Crown at bar 9, beat 1",`,
    `0.943,5,Crown,close,0.0,2.000,"Burst on Crown at bar 9, beat 1",`,
    `3.643,5,Crown,open,125.3,5.000,"Plume on Crown at bar 10, beat 3",`,
    `5.643,5,Crown,close,0.0,5.000,"Plume on Crown at bar 10, beat 3",`,
  ]
}

test "an excerpt's length and its place in the music follow the pins" {
  pins = pinned([(1, 2350), (5, 11_350), (7, 14_550)])
  cues = [32, 44, 56].map(step => burst(4, step, 80))
  tab = open_excerpt(Show { tempo: 120, pins, cues }, "5", "6")
  expect summary(tab).starts_with("2 openings,")
  expect summary(tab)
    .ends_with("lasts 5.200 s. Start the music at 2.000 s, from 9.350 s into the recording.")
}

test "beside an excerpt, the warning says that it counts the whole show" {
  tab = open_excerpt(Show { tempo: 120, cues: chord(64, [8; 9]) }, "9", "9")
  warning = "9 jets fall short in the whole show. The Pump tab names each one."
  expect tab.texts(css("dialog .alert")) == [warning]
  expect summary(tab).starts_with("9 openings,") and summary(tab).contains("lasts 4.000 s.")
  expect tab.texts(css("tbody tr"))[4]
    == "1.128 Crown Open 125.3 2.000 Burst on Crown at bar 9, beat 1 Crown sags to 3.0 m of 8.0 m."

  choose_bars(tab, "1", "2")
  expect tab.texts(css("dialog .alert")) == [warning]
}

test "an excerpt with no commands says so, and has nothing to download" {
  tab = open_excerpt(Show { tempo: 120, cues: [burst(4, 1599, 80)] }, "200", "200")
  expect summary(tab).starts_with("1 opening,") and not tab.is_disabled("Download CSV")
  choose_bars(tab, "20", "21")
  expect summary(tab) == "There are no commands in bars 20 to 21."
  expect tab.is_disabled("Download CSV")
}

test "bars that make no excerpt are refused with the reason, and clearing them gives the whole show" {
  tab = open_show(rehearsal())
  tab.click("Valve schedule")
  tab.click("Download CSV")
  for (from, to, reason) in [
    ("12", "9", "To bar can't be before From bar."),
    ("0", "4", "From bar must be a whole number from 1 to 200."),
    ("9", "201", "To bar must be a whole number from 1 to 200."),
    ("9.5", "12", "From bar must be a whole number from 1 to 200."),
    ("9", "", "Fill in To bar too, or clear both for the whole show."),
    ("", "12", "Fill in From bar too, or clear both for the whole show."),
  ] {
    choose_bars(tab, "9", "12")
    choose_bars(tab, from, to)
    expect summary(tab) == reason
    expect tab.is_disabled("Download CSV") and tab.count(css("td", text: "Crown")) == 0
  }

  choose_bars(tab, "", "")
  expect tab.count(css("td", text: "Crown")) == 8
  tab.click("Download CSV")
  files = tab.downloads()
  expect files[1].name == "untitled-show-valves.csv"
  expect files[1].text() == files[0].text() and files[1].text().lines().size == 9
}

test "choosing bars changes nothing, and they're blank when the schedule is opened again" {
  tab = open_excerpt(rehearsal(), "9", "12")

  // Outside a field, these keys would place a cue and pin a bar.
  tab.press_in("To bar", "1")
  tab.press_in("From bar", "d")
  tab.click("Close")
  expect saved(tab) == rehearsal() and tab.is_disabled("Undo")

  tab.click("Valve schedule")
  expect tab.value("From bar") == "" and tab.value("To bar") == ""
  expect summary(tab)
    == "4 openings, each with one closing and then at least 200 ms of rest. Start the music at 2.000 s."
}

test "the page names each cut, and says when a valve needs a wait between runs" {
  held = plume(4, 48, 80, length: 64)
  later = plume(0, 72, 80, length: 16)
  tab = open_excerpt(Show { tempo: 120, cues: [held, later] }, "9", "9")
  tab.click(css("summary", text: "2 jets are cut short by the excerpt's start or end."))
  expect tab.texts(css(".cuts li")) == [
    "Crown opens at 0.000 s, partway through Plume on Crown at bar 7, beat 1.",
    "West arch closes at 4.000 s, partway through Plume on West arch at bar 10, beat 1.",
    "Crown closes at 4.000 s, partway through Plume on Crown at bar 7, beat 1.",
  ]
  expect tab.texts(css(".pause"))
    == ["Wait at least 200 ms between runs, so that every valve has its rest."]

  choose_bars(tab, "7", "14")
  expect summary(tab).starts_with("2 openings,")
  expect tab.count(css(".cuts")) == 0 and tab.count(css(".pause")) == 0
}

// Every valve is cut at both ends of bars 9 to 10, and some fall short.
fn crowded() -> Show {
  plumes = List.filled_by(18, i => {
    plume(i % 9, if i < 9 { 56 } else { 78 }, 80, length: 8)
  })

  Show { tempo: 120, cues: plumes }
}

test "the fields stay put as they're filled in, and nothing is out of reach" {
  (width, height) = each((1280, 720), (390, 800))
  tab = open_show(crowded())
  tab.resize(width, height)
  tab.click("Valve schedule")
  field = tab.bounding_box("To bar")
  tab.type("From bar", "9")
  expect tab.bounding_box("To bar") == field
  tab.type("To bar", "10")
  expect tab.bounding_box("To bar") == field
  expect tab.count(css(".cuts li")) == 18 and tab.count(css(".pause")) == 1
  expect not tab.overflows_horizontally(css("dialog"))

  // A phone's dialog scrolls down to the table's pages.
  dialog = tab.bounding_box(css("dialog"))
  last = tab.bounding_box(if width == 1280 { "Next page" } else { css("tbody tr:first-child") })
  expect last.y + last.height <= dialog.y + dialog.height <= F64(height)
}

test "an excerpt is listed from its first row, whichever page of the whole show was open" {
  tab = open_tab("/")
  tab.click("Valve schedule")
  tab.click("Page 4")
  choose_bars(tab, "9", "12")
  expect tab.texts(css("tbody tr"))[0].starts_with("0.000 Crown Open 153.5 -0.400 Plume on Crown")
}
