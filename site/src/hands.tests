// How the page tests press, drag and let go, with the mouse or a finger.
import test_tabs { BrowserTab, css }

pub type Pointer = mouse | finger | second_finger

// A pointer over one element. Its points are in pixels from `origin`, which is itself measured from
// that element's top left corner.
pub type Hand { tab: BrowserTab, pointer: Pointer, element: Text, origin: (F64, F64) = (0.0, 0.0) }

pub fn over(tab: BrowserTab, element: Str, pointer: Pointer = :mouse) -> Hand {
  Hand { tab, pointer, element }
}

pub fn over_lanes(tab: BrowserTab, pointer: Pointer = :mouse) -> Hand {
  over(tab, css("#lanes"), pointer: pointer)
}

// Its y is 0 in the middle of the pins.
pub fn over_pins(tab: BrowserTab, pointer: Pointer = :mouse) -> Hand {
  Hand { tab, pointer, element: css("#pins"), origin: (0.0, 10.0) }
}

pub fn Hand.press(self, x: F64, y: F64) {
  if @pointer == :mouse {
    @move_to(x, y)
    @tab.pointer_down()
  } else {
    @tab.finger_down(@element, @origin.0 + x, @origin.1 + y, finger: Int(@pointer))
  }
}

pub fn Hand.move_to(self, x: F64, y: F64) {
  if @pointer == :mouse {
    @tab.point_at(@element, @origin.0 + x, @origin.1 + y)
  } else {
    @tab.finger_move(@element, @origin.0 + x, @origin.1 + y, finger: Int(@pointer))
  }
}

pub fn Hand.let_go(self) {
  if @pointer == :mouse { @tab.pointer_up() } else { @tab.finger_up(finger: Int(@pointer)) }
}

// Presses the first of these points, goes through the rest, and stays down.
pub fn Hand.pull(self, path: [(F64, F64)]) {
  for i, (x, y) in path {
    if i == 0 { @press(x, y) } else { @move_to(x, y) }
  }
}

pub fn Hand.drag(self, path: [(F64, F64)]) {
  @pull(path)
  @let_go()
}

pub fn Hand.click(self, x: F64, y: F64) { @drag([(x, y)]) }
