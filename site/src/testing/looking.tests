// Telling what's in the page's picture by its colors. Places are in millimeters on the slab.
import shading { Vec2 }
import test_tabs { BrowserTab, TestColor, css, wait }
import ./pixels { Framing, pixel_of, whole_slab }

// Has the picture drawn afresh. The helpers below read whatever was drawn last.
pub fn look(tab: BrowserTab) {
  tab.set_gpu_drawing(true)
  wait(35ms)
  tab.set_gpu_drawing(false)
}

pub fn color_at(tab: BrowserTab, x: F64, y: F64, framing: Framing = whole_slab) -> TestColor {
  (column, row) = pixel_of(tab, x, y, framing: framing)
  tab.color_at(css("canvas"), column, row)
}

pub fn color_under(tab: BrowserTab, at: Vec2, framing: Framing = whole_slab) -> TestColor {
  color_at(tab, F64(at.x), F64(at.y), framing: framing)
}

// How many of 90 places around a circle have a color of some kind.
pub fn count_around(
  tab: BrowserTab,
  x: F64,
  y: F64,
  radius: F64,
  is_wanted: fn(TestColor) -> Bool,
) -> Int {
  angles = List.filled_by(90, k => F64(k * 4).to_radians())
  angles.count(
    angle => is_wanted(color_at(tab, x + angle.cos() * radius, y + angle.sin() * radius))
  )
}

// ## Colors

pub fn is_ant(c: TestColor) -> Bool { c.r > 110 and c.r > c.g + 30 and c.g < 185 }
pub fn is_slate(c: TestColor) -> Bool { c.b > c.r + 15 and 50 < c.b < 115 }
pub fn is_moss(c: TestColor) -> Bool { c.g > c.r and c.g > c.b + 10 }
pub fn is_soil(c: TestColor) -> Bool { c.r > c.g > c.b }
pub fn is_black(c: TestColor) -> Bool { c.r + c.g + c.b < 20 }
pub fn is_brick(c: TestColor) -> Bool { c.r > 110 and c.r > c.g + 35 and c.g > c.b }
pub fn is_cracker(c: TestColor) -> Bool { c.r > 170 and c.g > 120 and c.r > c.b + 25 }
pub fn is_glowing(c: TestColor) -> Bool { c.r > 225 and c.g > 200 and c.r > c.b + 20 }
pub fn is_yellow_chalk(c: TestColor) -> Bool { c.r > c.b and c.g > c.b and c.r < c.g + 30 }
pub fn is_blue_chalk(c: TestColor) -> Bool { c.b > 130 and c.b > c.g + 20 and c.g > c.r + 20 }
pub fn is_pink_chalk(c: TestColor) -> Bool { c.r > c.g + 25 and c.b > c.g + 10 }
pub fn is_green_chalk(c: TestColor) -> Bool { c.g > 90 and c.g > c.r + 20 and c.g > c.b + 5 }
pub fn is_pebble(c: TestColor) -> Bool { min(c.r, c.b) > 120 and (c.r - c.b).abs() < 35 }

// ## Things

// An ant or a joint may be at any one place, so these go by many.
pub fn has_wall(tab: BrowserTab, x: F64, y: F64) -> Bool {
  count_around(tab, x, y, 1.5, is_brick) > 45
}

pub fn is_bare(tab: BrowserTab, x: F64, y: F64) -> Bool {
  count_around(tab, x, y, 2, is_slate) > 45
}

// A pebble is told by its sunlit side, which is up and to the left.
pub fn has_pebble(tab: BrowserTab, x: F64, y: F64) -> Bool {
  count_around(tab, x - 1.5, y - 2, 2, is_pebble) > 45
}
