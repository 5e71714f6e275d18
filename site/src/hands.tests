// How the page tests press, drag and let go, with the mouse or a finger.
import test_tabs { BrowserTab, css }

pub type Pointer = mouse | finger | second_finger

pub const mouse_or_finger: List<Pointer> = [:mouse, :finger]

// A pointer over one element. Its points are in pixels from `origin`, which is itself measured from
// that element's top left corner.
pub type Hand { tab: BrowserTab, pointer: Pointer, element: Text, origin: (F64, F64) = (0.0, 0.0) }

pub fn over(tab: BrowserTab, element: Str, pointer: Pointer = :mouse) -> Hand {
  Hand { tab, pointer, element }
}

pub fn over_lanes(tab: BrowserTab, pointer: Pointer = :mouse) -> Hand {
  over(tab, css("#lanes"), pointer: pointer)
}

// Its y is 0 in the middle of the pins.
pub fn over_pins(tab: BrowserTab, pointer: Pointer = :mouse) -> Hand {
  Hand { tab, pointer, element: css("#pins"), origin: (0.0, 10.0) }
}

// Its points are where those of the lanes are before they've scrolled. Like a real hand, it stays
// put if they scroll under it.
pub fn over_tracks(tab: BrowserTab, pointer: Pointer = :mouse) -> Hand {
  Hand { tab, pointer, element: css("#tracks"), origin: (100.0, 81.0) }
}

pub fn Hand.press(self, x: F64, y: F64) {
  if @pointer == :mouse {
    @move_to(x, y)
    @tab.pointer_down()
  } else {
    @tab.finger_down(@element, @origin.0 + x, @origin.1 + y, finger: Int(@pointer))
  }
}

pub fn Hand.move_to(self, x: F64, y: F64) {
  if @pointer == :mouse {
    @tab.point_at(@element, @origin.0 + x, @origin.1 + y)
  } else {
    @tab.finger_move(@element, @origin.0 + x, @origin.1 + y, finger: Int(@pointer))
  }
}

pub fn Hand.let_go(self) {
  if @pointer == :mouse { @tab.pointer_up() } else { @tab.finger_up(finger: Int(@pointer)) }
}

// Presses the first of these points, goes through the rest, and stays down.
pub fn Hand.pull(self, path: [(F64, F64)]) {
  for i, (x, y) in path {
    if i == 0 { @press(x, y) } else { @move_to(x, y) }
  }
}

pub fn Hand.drag(self, path: [(F64, F64)]) {
  @pull(path)
  @let_go()
}

pub fn Hand.click(self, x: F64, y: F64) { @drag([(x, y)]) }

// Where a cue's peak is on the lanes. At 120 bpm, step 0 is at 120 pixels, and each step is 15.
fn peak_of(cell: (Int, Int)) -> (F64, F64) { (F64(120 + 15 * cell.1), F64(12 + 30 * cell.0)) }

pub fn click_cell(tab: BrowserTab, nozzle: Int, step: Int) { drag_cells(tab, [(nozzle, step)]) }

// These two take the mouse through cells, each of which is a nozzle and a step.
pub fn drag_cells(tab: BrowserTab, cells: [(Int, Int)]) { over_lanes(tab).drag(cells.map(peak_of)) }

pub fn pull_cells(tab: BrowserTab, cells: [(Int, Int)]) -> Hand {
  hand = over_lanes(tab)
  hand.pull(cells.map(peak_of))
  hand
}

pub fn Hand.let_go_at_cell(self, nozzle: Int, step: Int) {
  (x, y) = peak_of((nozzle, step))
  @move_to(x, y)
  @let_go()
}

pub fn seek(tab: BrowserTab, seconds: F64) { over(tab, "Playhead").click(60.0 * seconds, 12.0) }

// Takes hold of a slider, pulls it to its far end, and stays down.
pub fn pull_slider_to_end(tab: BrowserTab, slider: Str) -> Hand {
  (hand, box) = (over(tab, slider), tab.bounding_box(slider))
  hand.pull([(box.width / 3.0, box.height / 2.0), (box.width - 2.0, box.height / 2.0)])
  hand
}

// Takes hold of a slider's thumb, pulls it away and back from this far `below` it, and stays down.
pub fn pull_slider_away_and_back(
  tab: BrowserTab,
  slider: Str,
  pointer: Pointer,
  below: F64 = 0.0,
) -> Hand {
  before = tab.value(slider)
  [low, high, now] = [tab.attribute(slider, "min"), tab.attribute(slider, "max"), some(before)].map(
    it => it?.to_float() else panic("a slider has its range")
  ) else panic("there are three")
  (hand, box) = (over(tab, slider, pointer: pointer), tab.bounding_box(slider))
  (x, y) = (8.0 + (box.width - 16.0) * (now - low) / (high - low), box.height / 2.0)
  hand.press(x, y)
  for to in [x + 80.0, x] {
    hand.move_to(to, y + below)
    expect (tab.value(slider) == before) == (to == x)
  }

  hand
}
