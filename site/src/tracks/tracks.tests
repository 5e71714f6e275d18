import test_tabs { css, role, wait }
import ../hands { seek }
import ../pages { open_cues, open_show }
import ../rules/builders { burst, chord, plume, sweep }
import ../rules/cue { Cue, Shape }
import ../rules/show { Show }

with test_tabs

test "a cue is drawn on its beat, and its valve is drawn ahead of it" {
  tab = open_cues([burst(2, 4, 50)])
  (lanes, cue) = (tab.bounding_box(css("#lanes")), tab.bounding_box(css(".cue")))
  expect (cue.x + cue.width / 2.0 - lanes.x, cue.y + cue.height / 2.0 - lanes.y) == (180.0, 72.0)

  // The valve is open from 1.91 s to 2.21 s.
  expect tab.attribute(css(".valve"), "x1") == "114.6"
  expect tab.attribute(css(".valve"), "x2") == "132.6"
  expect tab.attribute(css(".rise"), "d") == "M119.4 86Q149.7 72 180 72"
}

test "the pump's graph stops at its capacity, and shows the rest as unmet" {
  // These ask for 396.4 L/min and get 200, from 1.491 s to 1.791 s.
  tab = open_show(Show { capacity: 2000, cues: List.filled_by(4, nozzle => burst(nozzle, 0, 50)) })
  expect tab.attribute(css(".delivered"), "d") == "M89.46 56V30.8H107.46V56Z"
  expect tab.attribute(css(".unmet"), "d") == "M89.46 30.8V6H107.46V30.8Z"
  expect tab.attribute(css(".capacity"), "y1") == "30.8"
  seek(tab, 1.6)
  expect tab.texts(css(".gauge")) == ["Sagging 200.0 of 200.0 L/min"]
}

test "the ruler moves the playhead while it's held, and by the arrow keys" {
  tab = open_cues([])
  seek(tab, 3.0)
  tab.point_at("Playhead", 400.0, 12.0)
  expect tab.texts(role(:timer)) == ["3.000 s"]
  tab.press_in("Playhead", "right")
  expect tab.texts(role(:timer)) == ["3.250 s"]
}

test "the arrow keys go the way that they point in the lead-in too" {
  tab = open_cues([])
  tab.click("Back to the start")
  tab.press_in("Playhead", "left")
  expect tab.texts(role(:timer)) == ["0.000 s"]
  tab.press("right")
  expect tab.texts(role(:timer)) == ["0.250 s"]
}

test "the tracks follow the playhead, which stops once the water has landed" {
  tab = open_cues([burst(2, 80, 50)])
  tab.set_frame_rate(4)
  tab.click("Play")
  wait(27s)
  expect tab.texts(role(:timer)) == ["25.428 s"] and tab.is_visible("Play")
  expect tab.bounding_box(css(".playhead")).overlaps(tab.bounding_box(css("#tracks")))
}

test "a plume is drawn from its first peak to its last, and a sweep has a dot at each" {
  tab = open_cues([plume(0, 4, 75, length: 6), sweep(4, 0, 50, last: 2, length: 4)])
  expect tab.bounding_box(css(".plume")).width == 6.0 * 15.0 + 20.0
  expect tab.texts(css(".plume")) == ["7.5"]
  for (x, y) in [(120, 132), (150, 102), (180, 72)] {
    expect tab.count(css("#lanes circle[cx='{x}'][cy='{y}']")) == 1
  }
}

// A cue's warning badge, and its ring when it's selected, stand this far above it.
const overhang = 4.0

test "the ruler leaves room for the warning badge of a cue on the top track" {
  tab = open_cues(chord(8, [8; 9]))
  tab.resize(1280, 720)
  ruler = tab.bounding_box("Playhead")
  expect tab.bounding_box(css("#cue-0.short")).y - overhang >= ruler.y + ruler.height
}

test "nothing covers the badge of any kind of cue, on any track, and each is beside its name" {
  set_time_limit(120s)
  shapes: List<Shape> = [:burst, :plume(2), :sweep(4, 1)]
  cues = List.filled_by(27, i => Cue {
    shape: shapes[i / 9],
    nozzle: i % 9,
    step: 8 * (i / 9),
    height: 120,
  })

  tab = open_show(Show { tempo: 120, capacity: 2000, cues })
  for (width, height) in [(1280, 720), (700, 900)] {
    tab.resize(width, height)
    for position, cue in cues {
      // This step fails if anything else is on top at the badge's upper edge.
      handle = css("#cue-{position}.short")
      box = tab.bounding_box(handle)
      tab.point_at(handle, box.width + 5.0, 0.0 - overhang)
      expect box.y - tab.bounding_boxes(css(".name"))[cue.nozzle].y == 3.0
    }
  }
}

test "each row of the tracks is level with its label, and as high" {
  tab = open_cues([])
  for (label, row, height) in [
    (".corner", ".ruler", 24.0),
    (".pins", "#pins", 22.0),
    (".waveform", "#music", 30.0),
    (".pump", ".roll > svg", 56.0),
  ] {
    (left, right) = (tab.bounding_box(css(".names {label}")), tab.bounding_box(css(row)))
    expect (row, left.y, left.height, right.height) == (row, right.y, height, height)
  }

  lanes = tab.bounding_box(css("#lanes"))
  expect (lanes.x, lanes.height) == (100.0, 270.0)
  expect tab.bounding_boxes(css(".name")).map(name => (name.y - lanes.y, name.height))
    == List.filled_by(9, nozzle => (30.0 * F64(nozzle), 30.0))
}
