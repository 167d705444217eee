// Helpers for the tests that open the page on a GPU. Places are in millimeters on the slab.
import shading { Vec2 }
import test_tabs { BoundingBox, BrowserTab, TestColor, css, open_blank_tab, wait }

// The test's GPU is slow, so it only draws when the test looks.
pub fn open_page(width: Int = 1100, height: Int = 760, has_touch: Bool = false) -> BrowserTab {
  tab = open_blank_tab()
  tab.add_gpu()
  if has_touch { tab.add_touch_screen() }
  tab.resize(width, height)
  tab.set_gpu_drawing(false)
  tab.visit("/")
  tab
}

pub fn open_paused_on_bare_slab() -> BrowserTab {
  tab = open_page()
  tab.click("Pause")
  tab.click("Pebble garden")
  tab.click("Bare slab")
  wait(50ms)
  tab
}

pub fn look(tab: BrowserTab) {
  tab.set_gpu_drawing(true)
  wait(35ms)
  tab.set_gpu_drawing(false)
}

// Until the view is moved, the slab is centered, with at least 8 mm of moss around it.
pub fn pixel_of(tab: BrowserTab, x: F64, y: F64) -> (F64, F64) {
  box = tab.bounding_box(css("canvas"))
  scale = min(box.width / 336, box.height / 206)
  (box.width / 2 + (x - 160) * scale, box.height / 2 + (y - 95) * scale)
}

pub fn color_at(tab: BrowserTab, x: F64, y: F64) -> TestColor {
  (column, row) = pixel_of(tab, x, y)
  tab.color_at(css("canvas"), column, row)
}

// How many of 90 places around a circle have a color of some kind.
pub fn count_around(
  tab: BrowserTab,
  x: F64,
  y: F64,
  radius: F64,
  is_wanted: fn(TestColor) -> Bool,
) -> Int {
  angles = List.filled_by(90, k => F64(k * 4).to_radians())
  angles.count(
    angle => is_wanted(color_at(tab, x + angle.cos() * radius, y + angle.sin() * radius))
  )
}

pub fn is_ant(c: TestColor) -> Bool { c.r > 110 and c.r > c.g + 30 and c.g < 185 }
pub fn is_slate(c: TestColor) -> Bool { c.b > c.r + 15 and 50 < c.b < 115 }
pub fn is_moss(c: TestColor) -> Bool { c.g > c.r and c.g > c.b + 10 }
pub fn is_soil(c: TestColor) -> Bool { c.r > c.g > c.b }
pub fn is_black(c: TestColor) -> Bool { c.r + c.g + c.b < 20 }
pub fn is_brick(c: TestColor) -> Bool { c.r > 110 and c.r > c.g + 35 and c.g > c.b }
pub fn is_cracker(c: TestColor) -> Bool { c.r > 170 and c.g > 120 and c.r > c.b + 25 }
pub fn is_glowing(c: TestColor) -> Bool { c.r > 225 and c.g > 200 and c.r > c.b + 20 }
pub fn is_yellow_chalk(c: TestColor) -> Bool { c.r > c.b and c.g > c.b and c.r < c.g + 30 }
pub fn is_blue_chalk(c: TestColor) -> Bool { c.b > 130 and c.b > c.g + 20 and c.g > c.r + 20 }
pub fn is_pink_chalk(c: TestColor) -> Bool { c.r > c.g + 25 and c.b > c.g + 10 }
pub fn is_green_chalk(c: TestColor) -> Bool { c.g > 90 and c.g > c.r + 20 and c.g > c.b + 5 }
pub fn is_pebble(c: TestColor) -> Bool { min(c.r, c.b) > 120 and (c.r - c.b).abs() < 35 }

pub fn color_under(tab: BrowserTab, at: Vec2) -> TestColor { color_at(tab, F64(at.x), F64(at.y)) }

pub fn point_at(tab: BrowserTab, x: F64, y: F64) {
  (column, row) = pixel_of(tab, x, y)
  tab.point_at(css("canvas"), column, row)
}

pub fn begin_stroke(tab: BrowserTab, path: [(F64, F64)]) {
  for k, (x, y) in path {
    point_at(tab, x, y)
    if k == 0 { tab.pointer_down() }
  }
}

pub fn use_tool(tab: BrowserTab, tool: Str, path: [(F64, F64)]) {
  tab.click(tool)
  begin_stroke(tab, path)
  tab.pointer_up()
}

pub fn draw_square(tab: BrowserTab, x: F64, y: F64) {
  corners = [(x - 10, y - 10), (x + 10, y - 10), (x + 10, y + 10), (x - 10, y + 10)]
  use_tool(tab, "Cracker", corners + corners[..1])
}

// An upright phone opens at a zoom of 2.4 on the middle of the slab, which is 390 / 140 pixels to
// the millimeter.
pub fn open_phone_on_bare_slab() -> BrowserTab {
  tab = open_paused_on_bare_slab()
  tab.resize(390, 780)
  wait(50ms)
  tab
}

pub fn draw_square_on_phone(tab: BrowserTab, x: F64, y: F64) {
  (middle, scale) = (tab.bounding_box(css("canvas")).height / 2, 390.0 / 140)
  for k, (across, down) in [(-10.0, -10.0), (10, -10), (10, 10), (-10, 10), (-10, -10)] {
    (column, row) = (195 + (x + across - 160) * scale, middle + (y + down - 95) * scale)
    tab.point_at(css("canvas"), column, row)
    if k == 0 { tab.pointer_down() }
  }

  tab.pointer_up()
}

pub fn is_inside(inner: BoundingBox, outer: BoundingBox) -> Bool {
  outer.x <= inner.x
    and inner.x + inner.width <= outer.x + outer.width
    and outer.y <= inner.y
    and inner.y + inner.height <= outer.y + outer.height
}
