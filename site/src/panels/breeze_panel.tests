import test_tabs { BrowserTab, css, role }
import ../pages { burst_and_pin, open_cues, open_on_laptop, open_show, saved }
import ../rules/breeze { Breeze, Compass }
import ../rules/builders { burst, plume, sweep }
import ../rules/cue { Cue, Shape }
import ../rules/park { Side }
import ../rules/show { Show }

with test_tabs

test "a breeze wets the downwind path, and names the cue that's to blame" {
  // The plume throws 9.91 liters. At 10 m/s its mist drifts 8.7 m, and 30% of it leaves the pool.
  tab = open_cues([burst(1, 2, 10), plume(4, 0, 50, length: 24)])
  tab.click("Breeze")
  tab.click("From the north")
  expect tab.texts(css(".verdict")) == ["The paths stay dry up to 6.3 m/s."]
  expect tab.count(css(".wet")) == 0

  tab.type("Breeze speed", "100")
  expect tab.texts(css(".verdict")) == ["South path gets wet. Dry up to 6.3 m/s."]
  expect tab.texts(css("h3")) == ["South path gets 3.0 L, from:"]
  expect tab.texts(css(".findings li")) == ["Plume on Crown at bar 1, beat 1"]
  expect tab.texts(role(:tab)) == ["Pump", "Breeze 1 wet"]
  expect tab.attribute(css(".wet"), "points") == "-21.0,6.0 21.0,6.0 21.0,9.0 -21.0,9.0"
  expect tab.attribute(css(".mist"), "d") == "M0.0,8.7h0M-10.5,2.1h0"

  tab.click("From the west")
  expect tab.texts(css(".verdict")) == ["The paths stay dry up to 10.0 m/s."]
  expect saved(tab).breeze == Breeze { speed: 100, from: :west }
}

test "a little water in a corner wets both of the paths that meet there" {
  breeze = Breeze { speed: 57, from: :southwest }
  tab = open_on_laptop(Show { ..burst_and_pin(), breeze, cues: [burst(6, 8, 90)] })
  tab.click("Breeze 2 wet")
  expect tab.texts(css(".verdict")) == ["North path and East path get wet. Dry up to 4.7 m/s."]
  expect tab.texts(css("h3"))
    == ["North path gets under 0.1 L, from:", "East path gets under 0.1 L, from:"]
}

// The verdict, which has to be in sight at 1280 by 720 without scrolling.
fn verdict_in_sight(tab: BrowserTab) -> Text {
  (top, verdict) = (tab.bounding_box(role(:region, "Cue")), tab.bounding_box(css(".verdict")))
  expect top.y == tab.bounding_box(css("aside")).y and verdict.y + verdict.height <= 720.0
  expect not tab.overflows_horizontally(css("aside"))
  tab.texts(css(".verdict"))[0]
}

test "a wet path is named where it can be seen on a small screen" {
  tab = open_cues([plume(4, 0, 50, length: 24)])
  tab.resize(1280, 720)
  tab.click("Breeze")
  tab.click("From the north")
  tab.type("Breeze speed", "100")
  expect verdict_in_sight(tab).contains("South path")
}

test "from any direction, the verdict names just the paths that get wet" {
  set_time_limit(120s)
  tab = open_cues(List.filled_by(9, nozzle => burst(nozzle, 4 * nozzle, 120)))
  tab.resize(1280, 720)
  tab.click("Breeze")
  tab.type("Breeze speed", "100")
  for from in Compass.all {
    tab.click("From the {from.name}")
    (verdict, headings) = (verdict_in_sight(tab), tab.texts(css("h3")))
    wet = Side.all.filter(side => headings.any(heading => heading.starts_with(side.label)))
    expect not wet.is_empty()
    expect Side.all.filter(side => verdict.contains(side.label)) == wet
  }
}

test "the verdict stays in sight when the cue that's to blame is a sweep that sags" {
  cues: List<Cue> = [sweep(0, 4, 120, last: 8, length: 1)]
  tab = open_show(Show { tempo: 200, capacity: 2000, breeze: Breeze { speed: 100 }, cues })
  tab.resize(1280, 720)
  tab.click("Breeze 2 wet")
  tab.click(css(".cue"))
  expect tab.count(css(".shortfall")) == 9
  expect verdict_in_sight(tab).contains("South path")
}

test "either tab's verdict stays in sight, whichever cue is selected" {
  set_time_limit(120s)
  shapes: List<Shape> = [:burst, :plume(4)] + List.filled_by(9, last => Shape.sweep(last, 1))
  cues =
    List.filled_by(shapes.size, i => Cue { shape: shapes[i], nozzle: 0, step: 16 * i, height: 120 })
  rivals = [burst(4, 0, 120), burst(4, 16, 120)]
  tab = open_show(Show {
    tempo: 200,
    capacity: 2000,
    breeze: Breeze { speed: 100 },
    cues: cues + rivals,
  })

  tab.resize(1280, 720)
  for check in tab.texts(role(:tab)) {
    tab.click(check)
    for position in 0..cues.size {
      tab.focus(css("#cue-{position}"))
      expect verdict_in_sight(tab) != ""
    }
  }
}
