import test_tabs { BrowserTab, TestColor, css, wait }
import ./hands { seek }
import ./pages { open_cues, open_show }
import ./rules/breeze { Breeze }
import ./rules/builders { burst }
import ./rules/park { Spot }
import ./rules/show { Show }

with test_tabs

fn color_of(tab: BrowserTab, spot: Spot) -> TestColor {
  wait(200ms)
  box = tab.bounding_box(css("canvas"))
  (x, y) = Camera { width: box.width, height: box.height }.project(spot)
  tab.color_at(css("canvas"), x, y)
}

// Whether the picture has lit water this many meters above the middle nozzle.
fn has_water_at(tab: BrowserTab, up: F64) -> Bool {
  color_of(tab, Spot { east: 0.0, north: 0.0, up }).g > 180
}

test "a burst is at its height on the beat, long after its valve has closed" {
  tab = open_cues([burst(4, 4, 80)])
  seek(tab, 2.0)
  expect has_water_at(tab, 1.0) and not has_water_at(tab, 7.9)
  seek(tab, 3.0)
  expect tab.texts(css(".gauge")) == ["Pump 0.0 of 700.0 L/min"]
  expect has_water_at(tab, 7.9) and not has_water_at(tab, 8.4) and not has_water_at(tab, 1.0)
}

test "a burst that gets half of its flow is drawn at a quarter of its height" {
  tab = open_show(Show { capacity: 2506, cues: [1, 2, 4, 7].map(nozzle => burst(nozzle, 0, 80)) })
  seek(tab, 2.0)
  expect has_water_at(tab, 1.9) and not has_water_at(tab, 2.4) and not has_water_at(tab, 7.9)
}

test "a breeze blows the water off its line, and the path that it wets turns blue" {
  (speed, is_windy) = each((0, false), (100, true))
  breeze = Breeze { speed, from: :northwest }
  tab = open_show(Show { breeze, cues: [burst(4, 0, 80)] })
  seek(tab, 2.0)
  expect has_water_at(tab, 7.9) == not is_windy
  expect (color_of(tab, Spot { east: 0.0, north: -7.5 }).b > 120) == is_windy
  expect color_of(tab, Spot { east: -10.0, north: 7.5 }).b < 120
}
