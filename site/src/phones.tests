// These use the page on a phone, upright and sideways. layout.tests has what holds in any window.
import shading { vec2 }
import test_tabs { BoundingBox, BrowserTab, css, wait }
import ./page/viewport { Viewport }
import ./testing/driving {
  draw_square, open_page, open_paused_on_bare_slab, open_phone_on_bare_slab, use_tool,
}
import ./testing/fitting { expect_a_picture, expect_controls_in_view, tool_names }
import ./testing/looking { color_under, is_cracker, is_slate, look }
import ./testing/pixels { Framing, is_inside, on_upright_phone, whole_window }
import ./testing/twins { twin_of_first_world }

with test_tabs

// Each is in view with the other controls, and they're side by side.
fn expect_tools_in_a_row(tab: BrowserTab, window: BoundingBox, undo: Str) {
  expect_controls_in_view(tab, window)
  for name in tool_names + [undo] {
    box = tab.bounding_box(name)
    expect is_inside(box, window) and box.y.is_near(tab.bounding_box(undo).y, 5)
  }
}

test "an upright phone has room for Undo, all five tools, the legend and the top of the help" {
  set_time_limit(5m)
  (width, height, has_touch) =
    each((320, 568, true), (360, 740, true), (375, 667, true), (390, 780, true), (360, 740, false))
  tab = open_page(width: width, height: height, has_touch: has_touch)
  expect_tools_in_a_row(tab, whole_window(width, height), "Undo")
  legend = tab.bounding_box(css(".legend"))
  expect legend.y + legend.height < tab.bounding_box("Zoom in").y

  tab.click("Help")
  expect tab.bounding_box(css("dialog h2")).y > 0
}

test "on an upright phone, a refusal covers neither Undo nor any tool" {
  set_time_limit(5m)
  tab = open_paused_on_bare_slab()
  for tool in ["Pebble", "Erase"] { use_tool(tab, tool, [(160, 95)]) }
  draw_square(tab, 160, 95)
  tab.press("z")
  wait(500ms)
  expect tab.is_visible("A cracker is in the way. Undo again once it has moved, or erase it.")

  for width in [390, 360, 320] {
    tab.resize(width, 780)
    wait(50ms)
    expect_tools_in_a_row(tab, whole_window(width, 780), "Undo erasing")
    toast = tab.bounding_box(css(".toast"))
    expect not tab.bounding_boxes(css(".toolbar button")).any(box => box.overlaps(toast))
  }
}

test "on a small or sideways phone, there's a picture with the list or a replay open too" {
  set_time_limit(10m)
  (width, height) = each((320, 568), (375, 553), (390, 664), (667, 331), (750, 342))
  tab = open_page(width: width, height: height, has_touch: true)
  for button in ["Pause", "Journeys", "Watch journey 5"] {
    tab.tap(button)
    expect_a_picture(tab, whole_window(width, height))
  }

  expect_journey_5(tab)
  tab.tap("Moment")
  middle = tab.value("Moment").to_int() else panic("a slider has a number")
  expect middle is 25 | 26
  tab.tap("Play")
  wait(500ms)
  expect tab.value("Moment") == "{middle + 2}"

  tab.tap("Back")
  tab.scroll_by(css(".journeys"), 0, 2000)
  expect is_inside(tab.bounding_box(css(".journeys")), whole_window(width, height))
  tab.tap("Try again: journey 1")
  expect tab.texts(css(".standing small")) == ["again of 1"]
}

// A twin of the page's world and view says where the replay has its cracker, carriers and chalk.
fn expect_journey_5(tab: BrowserTab) {
  look(tab)
  replay = twin_of_first_world().replay_of(5) else panic("the garden has five crackers")
  (picture, page) = (tab.bounding_box(css("canvas")), tab.bounding_box(css("main")))
  var sight = Viewport()
  sight.resize(vec2(F32(picture.width), F32(picture.height)), is_upright: page.height > page.width)
  (top_left, bottom_right) = replay.corners()
  sight.take_in(top_left, bottom_right)
  center = sight.place_under(sight.window / 2).to_f64()
  framing = Framing { zoom: F64(sight.zoom), center: (center.x, center.y) }

  seen = replay.snapshot()
  inside = seen.shape.handles.map(handle => seen.pose.place(handle.at - handle.outward * 2))
  expect inside.count(at => is_cracker(color_under(tab, at, framing: framing))) > inside.size / 2
  carriers = seen.carriers.map(ant => color_under(tab, ant.at, framing: framing))
  expect carriers.count(color => color.r > color.b) > carriers.size / 2
  chalk = replay.chalk().marks[..20].map(mark => mark.pose.place(seen.shape.points[0]))
  expect chalk.count(at => not is_slate(color_under(tab, at, framing: framing))) > chalk.size / 2
}

// The picture is tried every 20 pixels. A place only counts if one beside it does too, since an
// ant's glint has the same color.
fn cracker_pixels(tab: BrowserTab) -> List<(Int, Int)> {
  look(tab)
  var found = List<(Int, Int)>()
  for y in 10..tab.bounding_box(css("canvas")).height.to_int_clamped() by 20 {
    for x in 10..390 by 20 {
      if is_cracker(tab.color_at(css("canvas"), F64(x), F64(y))) { found.push((x, y)) }
    }
  }

  found.filter(((x, y)) => found.has((x - 20, y)) or found.has((x + 20, y)))
}

test "on a phone, a replay's cracker, slider and Back are in view, and the view is then as it was" {
  set_time_limit(10m)
  tab = open_phone_on_bare_slab()
  draw_square(tab, 160, 10, framing: on_upright_phone)

  // With the list open, the top of the slab is out of view.
  tab.click("Journeys")
  expect cracker_pixels(tab).is_empty()
  tab.click("Watch journey 1")
  wait(50ms)

  // It's 70 pixels square, and the legend ends 25 pixels down.
  seen = cracker_pixels(tab)
  expect seen.size >= 9 and seen.all(((x, y)) => 155 < x < 235 and 25 < y < 110)
  list = tab.bounding_box(css(".journeys"))
  for part in [css("canvas"), "Moment", "Back", css(".replay p"), css(".replay time")] {
    box = tab.bounding_box(part)
    expect is_inside(box, whole_window(390, 780)) and not box.overlaps(list)
  }

  for part in [".journeys", ".replay p"] { expect not tab.overflows_horizontally(css(part)) }
  tab.click("Back")
  expect cracker_pixels(tab).is_empty()
}
