import test_tabs { css, open_tab }
import ./pages { open_cues, open_show }
import ./rules/show { Show }
import ./rules/sketches { burst, chord }

with test_tabs

test "the schedule is listed, and is downloaded whole even while it's being searched" {
  tab = open_show(Show { name: "Fête / 2", tempo: 120, cues: [burst(0, 0, 20), burst(4, 0, 50)] })
  tab.click("Valve schedule")
  expect tab.texts(css("tbody tr")) == [
    "0.910 Crown Open 99.1 2.000 Burst on Crown at bar 1, beat 1",
    "1.210 Crown Close 0.0 2.000 Burst on Crown at bar 1, beat 1",
    "1.281 West arch Open 62.7 2.000 Burst on West arch at bar 1, beat 1",
    "1.581 West arch Close 0.0 2.000 Burst on West arch at bar 1, beat 1",
  ]
  expect tab.texts(css(".summary"))[0].starts_with("2 openings,")
  expect tab.count(css("dialog .alert")) == 0

  tab.type(css("dialog input[type=search]"), "crown")
  tab.click("Download CSV")
  file = tab.downloads()[0]
  expect file.name == "fête-2-valves.csv"
  expect file.text().lines().size == 5
  expect file.text().lines()[3]
    == `1.281,1,West arch,open,62.7,2.000,"Burst on West arch at bar 1, beat 1",`
}

test "the schedule warns of jets that fall short" {
  tab = open_tab("/")
  tab.click("Valve schedule")
  expect tab.texts(css("dialog .alert"))[0].starts_with("7 jets fall short")
}

test "a long shortfall can be read without scrolling sideways" {
  tab = open_cues(chord(8, [6, 12, 12, 12, 12, 12, 12, 12, 6]))
  tab.resize(1280, 720)
  tab.click("Valve schedule")
  dialog = tab.bounding_box(css("dialog"))
  cells = tab.bounding_boxes(css("td", showing: "150 ms late."))
  expect cells.size == 7 and cells.all(cell => cell.x + cell.width <= dialog.x + dialog.width)
}

test "an empty show has nothing to download" {
  tab = open_cues([])
  tab.click("Valve schedule")
  expect tab.is_visible("Place a cue, and its valve times will be here.")
  expect tab.is_disabled("Download CSV")
}
