// These open the page on a GPU and look at its picture. Places are in millimeters on the slab.
import shading { Vec2 }
import test_tabs { BrowserTab, TestColor, css, open_blank_tab, wait }

with test_tabs

// The test's GPU is slow, so it only draws when the test looks.
fn open_page() -> BrowserTab {
  tab = open_blank_tab()
  tab.add_gpu()
  tab.resize(1100, 760)
  tab.set_gpu_drawing(false)
  tab.visit("/")
  tab
}

fn look(tab: BrowserTab) {
  tab.set_gpu_drawing(true)
  wait(35ms)
  tab.set_gpu_drawing(false)
}

// Until the view is moved, the slab is centered, with at least 8 mm of moss around it.
fn pixel_of(tab: BrowserTab, x: F64, y: F64) -> (F64, F64) {
  box = tab.bounding_box(css("canvas"))
  scale = min(box.width / 336, box.height / 206)
  (box.width / 2 + (x - 160) * scale, box.height / 2 + (y - 95) * scale)
}

fn color_at(tab: BrowserTab, x: F64, y: F64) -> TestColor {
  (column, row) = pixel_of(tab, x, y)
  tab.color_at(css("canvas"), column, row)
}

// How many of 90 places around a circle have a color of some kind.
fn count_around(
  tab: BrowserTab,
  x: F64,
  y: F64,
  radius: F64,
  is_wanted: fn(TestColor) -> Bool,
) -> Int {
  angles = List.filled_by(90, k => F64(k * 4).to_radians())
  angles.count(
    angle => is_wanted(color_at(tab, x + angle.cos() * radius, y + angle.sin() * radius))
  )
}

fn is_ant(c: TestColor) -> Bool { c.r > 110 and c.r > c.g + 30 and c.g < 185 }
fn is_slate(c: TestColor) -> Bool { c.b > c.r + 15 and 50 < c.b < 115 }
fn is_moss(c: TestColor) -> Bool { c.g > c.r and c.g > c.b + 10 }
fn is_soil(c: TestColor) -> Bool { c.r > c.g > c.b }
fn is_black(c: TestColor) -> Bool { c.r + c.g + c.b < 20 }
fn is_brick(c: TestColor) -> Bool { c.r > 110 and c.r > c.g + 35 and c.g > c.b }
fn is_cracker(c: TestColor) -> Bool { c.r > 170 and c.g > 120 and c.r > c.b + 25 }
fn is_glowing(c: TestColor) -> Bool { c.r > 225 and c.g > 200 and c.r > c.b + 20 }
fn is_yellow_chalk(c: TestColor) -> Bool { c.r > c.b and c.g > c.b and c.r < c.g + 30 }
fn is_pebble(c: TestColor) -> Bool { min(c.r, c.b) > 120 and (c.r - c.b).abs() < 35 }

fn color_under(tab: BrowserTab, at: Vec2) -> TestColor { color_at(tab, F64(at.x), F64(at.y)) }

// The page's world is made from a fixed seed, so a twin of it says where everything should be.
fn twin_of_first_screen() -> World {
  var twin = World.under_way(:garden, 3)
  twin.step()
  twin
}

test "the first screen has slate, moss, a nest, pebbles and a wall with a door" {
  set_time_limit(3m)
  tab = open_page()
  look(tab)
  expect count_around(tab, 30, 95, 15, is_slate) > 60
  expect is_moss(color_at(tab, 160, -6))
  expect is_black(color_at(tab, 288, 95)) and count_around(tab, 288, 95, 10, is_soil) > 80
  expect is_pebble(color_at(tab, 75, 137))
  expect is_brick(color_at(tab, 204.8, 11)) and not is_brick(color_at(tab, 201.5, 29))
}

test "the first screen has crackers, ants and glowing newcomers where the world has them" {
  set_time_limit(3m)
  (tab, twin) = (open_page(), twin_of_first_screen())
  look(tab)

  // Some of the places are under salt, seeds or arrows.
  for load in twin.yard.loads {
    inside = load.shape.handles.map(handle => load.pose.place(handle.at - handle.outward * 1.5))
    expect inside.count(at => is_cracker(color_under(tab, at))) > inside.size * 6 / 10
  }

  var walkers = List<Vec2>(), leaders = List<Vec2>(), arrows = List<Vec2>()
  for id, ant in twin.ants {
    if twin.roster.holds[id] is none and ant.errand != :indoors {
      walkers.push(ant.at + ant.heading * 1.3)
    }

    if twin.roster.holds[id] is some(hold) and hold.memory > 60 and hold.recall() is some(way) {
      leaders.push(ant.at - ant.heading * 1.3)
      arrows.push(ant.at + way * 11.5)
    }
  }

  expect walkers[..60].count(at => is_ant(color_under(tab, at))) > 45
  expect leaders.count(at => is_glowing(color_under(tab, at))) > leaders.size * 7 / 10
  expect arrows.count(at => is_glowing(color_under(tab, at))) > arrows.size * 7 / 10
}

test "a load that's led leaves yellow outlines where it has been" {
  set_time_limit(3m)
  (tab, twin) = (open_page(), twin_of_first_screen())
  look(tab)

  for _, left in twin.trails {
    mark = left.marks.filter(mark => mark.mood == :led)[3]
    line = left.shape.handles.map(handle => mark.pose.place(handle.at - handle.outward * 0.13))
    expect line.count(at => is_yellow_chalk(color_under(tab, at))) > line.size / 2
  }
}
