// These move the view, and check what leaves it alone. Places are in millimeters on the slab.
import test_tabs { BrowserTab, TestColor, css, wait }
import ../testing/driving { open_page }
import ../testing/looking { color_at, count_around, is_black, is_moss, look }
import ../testing/pixels { Framing, pixel_of }

with test_tabs

test "a pinch zooms in, and drops no cracker" {
  set_time_limit(5m)
  tab = open_page()
  wait(50ms)
  tab.click("Pause")
  (x, y) = pixel_of(tab, 288, 95)
  tab.finger_down(css("canvas"), x, y, finger: 1)
  tab.finger_down(css("canvas"), x - 60, y, finger: 2)
  tab.finger_move(css("canvas"), x - 300, y, finger: 2)
  tab.finger_up(finger: 2)
  tab.finger_up(finger: 1)
  look(tab)

  // The hole now reaches to where the mound was.
  expect count_around(tab, 288, 95, 10, is_black) == 90
}

fn colors_about_the_middle(tab: BrowserTab) -> List<TestColor> {
  look(tab)
  picture = tab.bounding_box(css("canvas"))
  List.filled_by(25, k => {
    (across, down) = (F64(k % 5 - 2) * 40, F64(k / 5 - 2) * 40)
    tab.color_at(css("canvas"), picture.width / 2 + across, picture.height / 2 + down)
  })
}

test "picking a tool keeps the zoom, and the place in the middle of the picture" {
  set_time_limit(10m)
  (width, height, has_touch) =
    each((360, 590, true), (360, 700, true), (375, 712, true), (360, 640, false))
  tab = open_page(width: width, height: height, has_touch: has_touch)
  tab.click("Pause")
  wait(50ms)
  for _ in 0..2 { tab.click("Zoom in") }
  before = colors_about_the_middle(tab)
  expect tab.is_disabled("Zoom in") and Set.of(before).size > 10

  for tool in ["Door", "Cracker", "Wall", "Pebble", "Erase"] {
    tab.click(tool)
    after = colors_about_the_middle(tab)
    expect tab.is_disabled("Zoom in") and after == before
  }
}

test "no control but those for the view changes the zoom, however much room it leaves the picture" {
  set_time_limit(10m)
  tab = open_page(has_touch: true)
  tab.click("Pause")
  for height in 560..680 by 30 {
    tab.resize(360, height)
    wait(50ms)
    while tab.is_enabled("Zoom in") { tab.click("Zoom in") }
    for control in ["Wall", "Door", "Journeys", "Cracker", "Journeys"] {
      tab.click(control)
      wait(50ms)
      expect tab.is_disabled("Zoom in")
    }
  }
}

test "turning a phone starts the zoom again" {
  set_time_limit(10m)
  tab = open_page(width: 390, height: 780, has_touch: true)
  tab.tap("Pause")
  wait(50ms)
  as_loaded = colors_about_the_middle(tab)
  while tab.is_enabled("Zoom in") { tab.tap("Zoom in") }
  expect colors_about_the_middle(tab) != as_loaded

  // There's moss just past the top and the bottom of the slab, and past each end.
  tab.resize(780, 390)
  wait(50ms)
  look(tab)
  expect tab.is_disabled("Zoom out") and is_black(color_at(tab, 288, 95))
  for (x, y) in [(160.0, -6.0), (160, 196), (-6, 95), (326, 95)] {
    expect is_moss(color_at(tab, x, y))
  }

  tab.resize(390, 780)
  wait(50ms)
  expect colors_about_the_middle(tab) == as_loaded
  expect tab.is_enabled("Zoom in") and tab.is_enabled("Zoom out")
}

test "a drag with two fingers moves the picture, and lays no wall" {
  set_time_limit(5m)
  tab = open_page(has_touch: true)
  for button in ["Pause", "Pebble garden", "Bare slab", "Wall"] { tab.tap(button) }
  wait(50ms)
  tab.tap("Zoom in")
  look(tab)

  // The nest is out of view, to the right.
  (column, row) = pixel_of(tab, 288, 95, framing: Framing { zoom: 2 })
  expect column > 1100 and not is_black(tab.color_at(css("canvas"), column - 300, row))

  fingers = [(1, 250.0), (2, 400)]
  for (finger, y) in fingers { tab.finger_down(css("canvas"), 700, y, finger: finger) }
  for x in reverse 400..700 by 30 {
    for (finger, y) in fingers { tab.finger_move(css("canvas"), F64(x), y, finger: finger) }
  }

  for (finger, _) in fingers { tab.finger_up(finger: finger) }
  look(tab)
  expect is_black(tab.color_at(css("canvas"), column - 300, row))
  expect tab.is_disabled("Undo") and tab.count(css(".toast")) == 0
}

test "the world's view comes back after one replay that's followed by another" {
  set_time_limit(5m)
  tab = open_page()
  for button in ["Pause", "Journeys"] { tab.click(button) }
  wait(50ms)
  while tab.is_enabled("Zoom in") { tab.click("Zoom in") }
  before = colors_about_the_middle(tab)

  // Neither journey fits at the closest zoom.
  for number in [1, 2] {
    tab.click("Watch journey {number}")
    wait(50ms)
    expect tab.is_enabled("Zoom in")
  }

  tab.click("Back")
  wait(50ms)
  expect tab.is_disabled("Zoom in") and colors_about_the_middle(tab) == before
}
