// These measure the page in windows of many sizes, in pixels. A touch screen makes the controls
// larger.
import shading { vec2 }
import test_tabs { BoundingBox, BrowserTab, css, open_blank_tab, wait }
import ./page/viewport { Viewport }
import ./testing/driving { open_page }
import ./testing/looking { color_under, is_cracker, is_slate, look }
import ./testing/pixels { Framing, is_inside, whole_window }
import ./testing/twins { twin_of_first_world }

with test_tabs

const tool_names: List<Text> = ["Cracker", "Wall", "Door", "Pebble", "Erase"]

test "with touch, Undo and all five tools are in view on an upright phone" {
  set_time_limit(5m)
  (width, height) = each((320, 568), (360, 740), (375, 667), (390, 780))
  tab = open_page(width: width, height: height, has_touch: true)
  boxes = (tool_names + ["Undo"]).map(name => tab.bounding_box(name))
  for k, box in boxes {
    expect is_inside(box, whole_window(width, height))
    expect not boxes[..k].any(other => other.overlaps(box))
  }

  for part in ["html", "footer"] { expect not tab.overflows_horizontally(css(part)) }
}

// The layout is the same without a GPU, and much quicker to measure. This scene has the longest
// title and the longest story.
fn open_without_gpu(has_touch: Bool) -> BrowserTab {
  tab = open_blank_tab()
  if has_touch { tab.add_touch_screen() }
  tab.visit("/")
  for button in ["Pebble garden", "The tempting slit"] { tab.click(button) }
  tab
}

// Each control but those in the list is wholly in the window, and has its place to itself.
fn expect_controls_in_view(tab: BrowserTab, window: BoundingBox) {
  boxes = tab.bounding_boxes(css(":is(header, .stage, .replay, footer) :is(button, input), .tally"))
  expect boxes.size >= 16
  for k, box in boxes {
    expect is_inside(box, window) and box.width >= 26
    expect not boxes[..k].any(other => other.overlaps(box))
  }

  expect not tab.overflows_horizontally(css("html, header, footer, .toolbar button"))
}

test "at any width from 320, every control is in view, and a finger has room on each tool" {
  set_time_limit(10m)
  has_touch = each(true, false)
  tab = open_without_gpu(has_touch)
  for width in 320..1300 by 7 {
    tab.resize(width, 780)
    expect_controls_in_view(tab, whole_window(width, 780))
    if has_touch {
      expect tab.bounding_boxes(css(".toolbar button")).all(box => min(box.width, box.height) >= 44)
    }
  }
}

fn expect_a_picture(tab: BrowserTab, window: BoundingBox) {
  picture = tab.bounding_box(css("canvas"))
  expect is_inside(picture, window) and picture.height * 3 >= window.height
}

test "on a small or sideways phone, there's a picture with the list or a replay open too" {
  set_time_limit(10m)
  (width, height) = each((320, 568), (375, 553), (390, 664), (667, 331), (750, 342))
  tab = open_page(width: width, height: height, has_touch: true)
  for button in ["Pause", "Journeys", "Watch journey 5"] {
    tab.tap(button)
    expect_a_picture(tab, whole_window(width, height))
  }

  expect_journey_5(tab)
  tab.tap("Moment")
  middle = tab.value("Moment").to_int() else panic("a slider has a number")
  expect middle is 25 | 26
  tab.tap("Play")
  wait(500ms)
  expect tab.value("Moment") == "{middle + 2}"

  tab.tap("Back")
  tab.scroll_by(css(".journeys"), 0, 2000)
  expect is_inside(tab.bounding_box(css(".journeys")), whole_window(width, height))
  tab.tap("Try again: journey 1")
  expect tab.texts(css(".standing small")) == ["again of 1"]
}

// A twin of the page's world and view says where the replay has its cracker, carriers and chalk.
fn expect_journey_5(tab: BrowserTab) {
  look(tab)
  replay = twin_of_first_world().replay_of(5) else panic("the garden has five crackers")
  (picture, page) = (tab.bounding_box(css("canvas")), tab.bounding_box(css("main")))
  var sight = Viewport()
  sight.resize(vec2(F32(picture.width), F32(picture.height)), is_upright: page.height > page.width)
  (top_left, bottom_right) = replay.corners()
  sight.take_in(top_left, bottom_right)
  center = sight.place_under(sight.window / 2).to_f64()
  framing = Framing { zoom: F64(sight.zoom), center: (center.x, center.y) }

  seen = replay.snapshot()
  inside = seen.shape.handles.map(handle => seen.pose.place(handle.at - handle.outward * 2))
  expect inside.count(at => is_cracker(color_under(tab, at, framing: framing))) > inside.size / 2
  carriers = seen.carriers.map(ant => color_under(tab, ant.at, framing: framing))
  expect carriers.count(color => color.r > color.b) > carriers.size / 2
  chalk = replay.chalk().marks[..20].map(mark => mark.pose.place(seen.shape.points[0]))
  expect chalk.count(at => not is_slate(color_under(tab, at, framing: framing))) > chalk.size / 2
}

// Most are just past a size at which style.css changes the layout, where it has least room.
fn window_sizes() -> List<(Int, Int)> {
  var sizes = List<(Int, Int)>()
  for width in [320, 375, 481, 541, 667, 801, 981, 1201] {
    for height in [331, 420, 553, 561, 661, 761, 1000] {
      if width >= 667 or height >= max(width, 553) { sizes.push((width, height)) }
    }
  }

  sizes
}

test "in any window, the picture has a third of the height, and the list and controls are in reach" {
  set_time_limit(10m)
  tab = open_without_gpu(each(true, false))
  for button in ["Pause", "Journeys", "Watch journey 1", "Journeys"] {
    tab.click(button)
    for (width, height) in window_sizes() {
      tab.resize(width, height)
      expect_a_picture(tab, whole_window(width, height))
      expect_controls_in_view(tab, whole_window(width, height))
      expect_parts_apart(tab, whole_window(width, height))
    }
  }
}

fn expect_parts_apart(tab: BrowserTab, window: BoundingBox) {
  parts = tab.bounding_boxes(css("header, canvas, .replay, .journeys, footer"))
  for k, part in parts {
    expect is_inside(part, window) and not parts[..k].any(other => other.overlaps(part))
  }

  // The list has room for a row's buttons and its figures.
  if tab.count(css(".journeys")) > 0 {
    expect tab.bounding_box(css(".journeys")).height >= 80
    expect not tab.overflows_horizontally(css(".journeys"))
  }
}

// The view is fitted to the picture, so a change in its size would move or rescale the view.
test "in any window, the picture has the same size and place whichever tool is in hand" {
  set_time_limit(10m)
  tab = open_without_gpu(each(true, false))
  pictures = tool_names.map(tool => {
    tab.click(tool)
    window_sizes().map(((width, height)) => {
      tab.resize(width, height)
      tab.bounding_box(css("canvas"))
    })
  })

  expect pictures.all(others => others == pictures[0])
}
