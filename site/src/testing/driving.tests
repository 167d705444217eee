// Opening the page, drawing on it and reading its list. Places are in millimeters on the slab.
import test_tabs { BrowserTab, css, open_blank_tab, wait }
import ./pixels { Framing, pixel_of, whole_slab }

// ## Opening

// The test's GPU is slow, so it only draws when the test looks.
pub fn open_page(width: Int = 1100, height: Int = 760, has_touch: Bool = false) -> BrowserTab {
  tab = open_blank_tab()
  tab.add_gpu()
  if has_touch { tab.add_touch_screen() }
  tab.resize(width, height)
  tab.set_gpu_drawing(false)
  tab.visit("/")
  tab
}

pub fn open_paused_on_bare_slab() -> BrowserTab {
  tab = open_page()
  tab.click("Pause")
  tab.click("Pebble garden")
  tab.click("Bare slab")
  wait(50ms)
  tab
}

pub fn open_phone_on_bare_slab() -> BrowserTab {
  tab = open_paused_on_bare_slab()
  tab.resize(390, 780)
  wait(50ms)
  tab
}

// ## Drawing

pub fn point_at(tab: BrowserTab, x: F64, y: F64, framing: Framing = whole_slab) {
  (column, row) = pixel_of(tab, x, y, framing: framing)
  tab.point_at(css("canvas"), column, row)
}

pub fn begin_stroke(tab: BrowserTab, path: [(F64, F64)], framing: Framing = whole_slab) {
  for k, (x, y) in path {
    point_at(tab, x, y, framing: framing)
    if k == 0 { tab.pointer_down() }
  }
}

pub fn use_tool(tab: BrowserTab, tool: Str, path: [(F64, F64)], framing: Framing = whole_slab) {
  tab.click(tool)
  begin_stroke(tab, path, framing: framing)
  tab.pointer_up()
}

// It's 20 mm on a side.
pub fn square_around(x: F64, y: F64) -> List<(F64, F64)> {
  [(x - 10, y - 10), (x + 10, y - 10), (x + 10, y + 10), (x - 10, y + 10), (x - 10, y - 10)]
}

pub fn draw_square(tab: BrowserTab, x: F64, y: F64, framing: Framing = whole_slab) {
  use_tool(tab, "Cracker", square_around(x, y), framing: framing)
}

// ## The list

pub fn standings(tab: BrowserTab) -> List<Text> { tab.texts(css(".journeys .standing div")) }

pub fn row_times(tab: BrowserTab) -> List<Text> { tab.texts(css("tbody .standing + .figure")) }
