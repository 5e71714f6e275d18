import csv
import test_tabs { css, open_tab, role }
import ../hands { click_cell }
import ../pages { open_cues, open_show, saved }
import ../rules/builders { burst, chord, plume }
import ../rules/cue { Cue }
import ../rules/nozzles
import ../rules/show { Show }

with test_tabs

test "each jet that sags or is skipped is named, and a larger pump mends only the sag" {
  // The first three ask for 125.3 + 2 × 99.1 = 323.5 L/min. They get 77% of that, and so 60% of
  // their heights.
  held = plume(4, 0, 80, length: 8)
  cues: List<Cue> = [held, burst(0, 4, 50), burst(8, 4, 50), burst(1, 16, 50), burst(1, 17, 50)]
  tab = open_show(Show { tempo: 120, capacity: 2500, cues })
  skipped = "Burst on West spire at bar 3, beat 1½ West spire is skipped: its valve must first close and rest for 200 ms."
  expect tab.texts(css(".findings li")) == [
    "Plume on Crown at bar 1, beat 1 Crown sags to 4.7 m of 8.0 m. It's that low for 300 of its 2000 ms, and at best reaches 8.0 m.",
    "Burst on West arch at bar 1, beat 3 West arch sags to 2.9 m of 5.0 m.",
    "Burst on East arch at bar 1, beat 3 East arch sags to 2.9 m of 5.0 m.",
    skipped,
  ]
  expect tab.is_visible("4 jets fall short.") and tab.count(css(".cue.short")) == 4
  expect tab.count(css("#cue-3.short")) == 0
  expect tab.texts(css(".needed")) == ["To play with no sag, it needs 323.5 L/min."]

  tab.type("Pump capacity", "3300")
  expect tab.texts(css(".findings li")) == [skipped] and saved(tab).capacity == 3300
  tab.click(css(".findings button"))
  expect tab.texts(css("aside h2")) == ["Burst on West spire at bar 3, beat 1½"]
  expect tab.texts(role(:timer)) == ["6.250 s"]
}

test "a sagging jet that can't be delayed is said to peak early" {
  // The first four get 50 L/min each, and rise for 509 ms in place of 1,010.
  cues = [0, 2].flat_map(step => List.filled_by(4, nozzle => burst(nozzle, step, 50)))
  tab = open_show(Show { tempo: 120, capacity: 2000, cues })
  reasons = tab.texts(css(".findings small"))
  expect reasons[0] == "West arch sags to 1.2 m of 5.0 m, and peaks 501 ms early."
  expect reasons[4] == "West arch sags to 1.2 m of 5.0 m."
}

test "a jet that can only come near its beat is listed with how near, and the list follows an edit" {
  // The spires start at 2.796 s, when 840 L/min is asked for. They get 110.7, and rise for 1,128
  // ms. The limit holds both them and the arches back.
  tab = open_cues(chord(8, [8, 9, 10, 11, 12, 11, 10, 9, 8]))
  arch = "arch sags to 6.1 m of 8.0 m, and peaks 5 ms early. It's that low for 54 of its 300 ms, and at best reaches 8.0 m, 150 ms late."
  spire = "spire sags to 6.2 m of 9.0 m, and peaks 76 ms early. It's that low for 6 of its 300 ms, and at best reaches 9.0 m, 150 ms late."
  expect tab.texts(css(".findings small", showing: "early"))
    == ["West {arch}", "West {spire}", "East {spire}", "East {arch}"]

  tab.click("Burst on West spire at bar 2, beat 1")
  tab.click("Delete")
  expect tab.count(css(".findings li"), showing: "West spire") == 0
}

test "an empty show has nothing that falls short" {
  expect open_cues([]).is_visible("Every jet reaches its height.")
}

test "the sample falls short only at its climax" {
  expect open_tab("/").is_visible("7 jets fall short.")
}

// What the list, the selected cue and the export each say of the cue on this nozzle in bar 2.
fn reasons_for(cues: List<Cue>, nozzle: Int) -> List<Text> {
  tab = open_cues(cues)
  name = nozzles.name(nozzle)
  listed = tab.texts(css(".findings small", showing: "{name} sags"))
  click_cell(tab, nozzle, 8)
  selected = tab.texts(css(".shortfall"))
  tab.click("Valve schedule")
  tab.click("Download CSV")
  rows = csv.rows(tab.downloads()[0].text(), ',')
  listed + selected + rows.filter(row => row[2] == name and row[7] != "").map(row => row[7])
}

test "a jet whose flow varies is given how long it's that low, its best, and how late that is" {
  set_time_limit(120s)
  pyramid = chord(8, [5, 5, 5, 6, 7, 6, 5, 5, 5])
  var held = chord(8, [12; 9])
  held[4].shape = :plume(8)
  (cues, nozzle, reason) = each(
    (
      pyramid,
      0,
      "West arch sags to 3.7 m of 5.0 m. It's that low for 64 of its 300 ms, and at best reaches 5.0 m, 140 ms late.",
    ),
    (
      pyramid,
      3,
      "West lily sags to 4.4 m of 6.0 m. It's that low for 64 of its 300 ms, and at best reaches 6.0 m.",
    ),
    (
      held,
      4,
      "Crown sags to 3.0 m of 12.0 m. It's that low for 300 of its 2000 ms, and at best reaches 12.0 m.",
    ),
    (
      chord(8, [6, 12, 12, 12, 12, 12, 12, 12, 6]),
      4,
      "Crown sags to 3.5 m of 12.0 m, and peaks 22 ms early. It's that low for 63 of its 300 ms, and at best reaches 5.0 m, 150 ms late.",
    ),
  )

  expect reasons_for(cues, nozzle) == [reason, reason, reason]
}

test "a steady sag has just the one sentence" {
  reason = "Crown sags to 3.0 m of 8.0 m."
  expect reasons_for(chord(8, [8; 9]), 4) == [reason, reason, reason]
}

test "a crown that's fed in full isn't listed with the rest of its pyramid" {
  expect reasons_for(chord(8, [5, 5, 5, 6, 7, 6, 5, 5, 5]), 4) == []
}
