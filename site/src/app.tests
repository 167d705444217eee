// These open the page on a GPU and look at its picture. Places are in millimeters on the slab.
import shading { Vec2 }
import test_tabs { BrowserTab, becomes_true, css, open_tab, role, wait }
import ./bakery/outline
import ./colony/haul { Mood }
import ./colony/world { World }
import ./testing/driving {
  begin_stroke, draw_square, open_page, open_paused_on_bare_slab, point_at, square_around, use_tool,
}
import ./testing/looking {
  color_at, color_under, count_around, has_pebble, is_ant, is_bare, is_black, is_blue_chalk,
  is_brick, is_cracker, is_glowing, is_green_chalk, is_moss, is_pebble, is_pink_chalk, is_slate,
  is_soil, is_yellow_chalk, look,
}
import ./testing/pixels { pixel_of }
import ./testing/twins { twin_of_chosen, twin_of_first_world }

with test_tabs

// The world has had one tick by the time that the first picture is drawn.
fn twin_of_first_screen() -> World {
  var twin = twin_of_first_world()
  twin.step()
  twin
}

fn expect_crackers(tab: BrowserTab, twin: World) {
  // Some of the places are under salt, seeds or arrows.
  for load in twin.yard.loads {
    inside = load.shape.handles.map(handle => load.pose.place(handle.at - handle.outward * 1.5))
    expect inside.count(at => is_cracker(color_under(tab, at))) > inside.size * 6 / 10
  }
}

test "the first screen has slate, moss, a nest, pebbles and a wall with a door" {
  set_time_limit(5m)
  tab = open_page()
  look(tab)

  // No load has had time to reach this side of the wall, so there's no chalk here.
  expect count_around(tab, 235, 160, 15, is_slate) > 60
  expect is_moss(color_at(tab, 160, -6))
  expect is_black(color_at(tab, 288, 95)) and count_around(tab, 288, 95, 10, is_soil) > 80
  expect is_pebble(color_at(tab, 75, 137))
  expect is_brick(color_at(tab, 204.8, 11)) and not is_brick(color_at(tab, 201.5, 29))
}

test "the first screen has crackers, ants and glowing newcomers where the world has them" {
  set_time_limit(5m)
  (tab, twin) = (open_page(), twin_of_first_screen())
  look(tab)
  expect_crackers(tab, twin)

  var walkers = List<Vec2>(), leaders = List<Vec2>(), arrows = List<Vec2>()
  for id, ant in twin.ants {
    if twin.roster.holds[id] is none and ant.errand != :indoors {
      walkers.push(ant.at + ant.heading * 1.3)
    }

    if twin.roster.holds[id] is some(hold) and hold.memory > 60 and hold.recall() is some(way) {
      tail = ant.at - ant.heading * 1.3
      if not is_under_an_arrow(tail, twin) { leaders.push(tail) }
      arrows.push(ant.at + way * 11.5)
    }
  }

  expect walkers[..60].count(at => is_ant(color_under(tab, at))) > 45
  expect leaders.size >= 5
  expect leaders.count(at => is_glowing(color_under(tab, at))) > leaders.size * 7 / 10
  expect arrows.count(at => is_glowing(color_under(tab, at))) > arrows.size * 7 / 10
}

// Arrows are drawn over the ants, and have dark edges.
fn is_under_an_arrow(at: Vec2, twin: World) -> Bool {
  for id, ant in twin.ants {
    way = twin.roster.holds[id]?.recall() else continue
    if outline.distance_to_edge(at, ant.at + way * 3, ant.at + way * 12) < 1 { return true }
  }

  false
}

test "a load that's led leaves yellow outlines where it has been" {
  set_time_limit(5m)
  (tab, twin) = (open_page(), twin_of_first_screen())
  look(tab)

  for _, left in twin.trails {
    mark = left.marks.filter(mark => mark.mood == :led)[3]
    line = left.shape.handles.map(handle => mark.pose.place(handle.at - handle.outward * 0.13))
    expect line.count(at => is_yellow_chalk(color_under(tab, at))) > line.size / 2
  }
}

test "a stroke shows as dough while it's drawn, and falls as a whole cracker" {
  set_time_limit(5m)
  tab = open_page()
  wait(50ms)
  begin_stroke(tab, [(10, 80), (40, 80), (40, 110), (10, 110), (10, 85)])
  look(tab)
  expect is_cracker(color_at(tab, 40, 95)) and count_around(tab, 25, 95, 9, is_cracker) < 10

  tab.pointer_up()
  wait(600ms)
  look(tab)
  expect count_around(tab, 25, 95, 9, is_cracker) > 65
}

test "walls, doors and pebbles appear where they're put, and can be rubbed out" {
  set_time_limit(5m)
  tab = open_page()
  wait(50ms)
  use_tool(tab, "Wall", [(252, 40), (252, 140)])
  expect tab.is_visible("Drag to lay a wall.")
  use_tool(tab, "Door", [(254, 85)])
  use_tool(tab, "Pebble", [(300, 50)])
  use_tool(tab, "Erase", [(75, 137)])
  look(tab)
  expect is_brick(color_at(tab, 252, 57.5)) and is_brick(color_at(tab, 252, 131.5))
  expect is_bare(tab, 252, 85) and has_pebble(tab, 300, 50)
  expect count_around(tab, 75, 137, 4, is_slate) > 45

  use_tool(tab, "Pebble", [(288, 95)])
  expect tab.is_visible("There's no room for that there.")
}

test "a browser with no GPU is told so" {
  set_time_limit(5m)
  expect open_tab("/").is_visible("This page needs a browser with WebGPU.")
}

test "the tally is the world's, and stands still while the world is paused" {
  set_time_limit(5m)
  tab = open_page()
  tab.click("Pause")
  wait(3s)
  tally = twin_of_first_world().tally()
  shown = tab.texts(css(".tally li"))
  expect shown == ["{tally.carrying} carrying", "{tally.leading} leading", "0 brought home"]
  expect tab.texts(css(".legend li"))
    == ["led by a newcomer", "going by feel", "arguing", "found a way"]

  // With no memory, the last of the leaders forgets within three of the world's seconds.
  tab.type("Memory", "0")
  expect tab.texts(css("output")) == ["0.0 s"] and tally.leading > 0
  tab.click("Play")
  tab.click("Fast forward")
  wait(800ms)
  expect tab.texts(css(".tally li"))[1] == "0 leading"
}

test "on a bare slab, a cracker from the box is carried home and eaten" {
  set_time_limit(5m)
  tab = open_page()
  tab.click("Pebble garden")
  tab.click("Bare slab")
  expect tab.is_visible("Nothing falls here. It's all yours to draw.")
  wait(50ms)
  use_tool(tab, "Cracker", [(250, 95)])
  tab.click("Fast forward")
  expect becomes_true(8s, () => tab.texts(css(".tally li"))[2] == "1 brought home")

  tab.click("Pause")
  look(tab)
  expect count_around(tab, 75, 137, 4, is_slate) > 45
  expect count_around(tab, 273, 95, 5, is_cracker) > 55

  tab.click("Play")
  wait(1s)
  look(tab)
  expect count_around(tab, 273, 95, 5, is_cracker) < 30
}

test "a pinch zooms in, and drops no cracker" {
  set_time_limit(5m)
  tab = open_page()
  wait(50ms)
  tab.click("Pause")
  (x, y) = pixel_of(tab, 288, 95)
  tab.finger_down(css("canvas"), x, y, finger: 1)
  tab.finger_down(css("canvas"), x - 60, y, finger: 2)
  tab.finger_move(css("canvas"), x - 300, y, finger: 2)
  tab.finger_up(finger: 2)
  tab.finger_up(finger: 1)
  look(tab)

  // The hole now reaches to where the mound was.
  expect count_around(tab, 288, 95, 10, is_black) == 90
}

// A finger draws a square that takes 11 ants to lift, and `meanwhile` is called at each corner.
fn draw_square_by_finger(tab: BrowserTab, meanwhile: fn(Int)) {
  for corner, (x, y) in square_around(230, 95) {
    (column, row) = pixel_of(tab, x, y)
    if corner == 0 {
      tab.finger_down(css("canvas"), column, row)
    } else {
      tab.finger_move(css("canvas"), column, row)
    }

    meanwhile(corner)
  }

  tab.finger_up()
}

test "a nudge of the mouse isn't part of a finger's stroke" {
  set_time_limit(5m)
  tab = open_paused_on_bare_slab()
  draw_square_by_finger(tab, corner => {
    if corner == 1 { point_at(tab, 280, 95) }
  })

  expect tab.texts(css(".tag")) == ["needs 11 more ants"]
}

test "nor does a pointer that isn't pressed on the slab change a stroke at any stage, or end it" {
  set_time_limit(5m)
  tab = open_paused_on_bare_slab()
  for is_dragged_in in [true, false] {
    for stage in 0..5 {
      tab.click("Cracker")
      draw_square_by_finger(tab, corner => {
        if corner != stage { return }
        if is_dragged_in {
          tab.point_at(css("header"), 3, 3)
          tab.pointer_down()
        }

        point_at(tab, 280, 95)
        if is_dragged_in { tab.pointer_up() }
      })

      expect tab.texts(css(".tag")) == ["needs 11 more ants"]
      use_tool(tab, "Erase", [(230, 95)])
      expect tab.count(css(".tag")) == 0
    }
  }
}

test "a cracker's tag says how many more ants it needs, and then how its crew is doing" {
  set_time_limit(5m)
  tab = open_page()
  tab.click("Pebble garden")
  tab.click("Bare slab")
  wait(50ms)

  // With its dough it's 25 mm square, less its corners, and an ant lifts 60 square millimeters.
  draw_square(tab, 230, 95)
  expect tab.texts(css(".tag")) == ["needs 11 more ants"]
  tag = tab.bounding_box(css(".tag"))
  expect (tag.x + tag.width / 2).is_near(pixel_of(tab, 230, 95).0, 3)

  point_at(tab, 235, 95)
  expect becomes_true(10s, () => tab.has_text(css(".stage"), " ants, led by a newcomer"))
  point_at(tab, 20, 20)
  expect tab.count(css(".tag")) == 0
}

test "keys pick up a tool, pause the world and open the help" {
  set_time_limit(5m)
  tab = open_tab("/")
  tab.press("w")
  expect tab.texts(css(".hint")) == ["Drag to lay a wall."]
  tab.press("p")
  expect tab.is_visible("Play")
  tab.press("?")
  expect tab.has_text(css("dialog"), "still remembers the way")
  expect tab.texts(css("dialog p b")) == ["Undo", "Journeys", "Watch", "Try again"]
  expect tab.has_text(css("dialog"), "Show or hide the journeys")
  tab.click("Close")
  expect tab.count(css("dialog")) == 0
}

test "the controls fit on a phone" {
  set_time_limit(5m)
  tab = open_page()
  tab.resize(360, 740)
  for part in ["header", "footer"] { expect not tab.overflows_horizontally(css(part)) }
  legend = tab.bounding_box(css(".legend"))
  expect legend.y + legend.height < tab.bounding_box("Zoom in").y

  tab.click("Help")
  expect tab.bounding_box(css("dialog h2")).y > 0
}

test "with no memory the chalk is blue and pink, and it's all still there after losing the GPU" {
  set_time_limit(5m)
  tab = open_page()
  tab.click("Pause")
  tab.type("Memory", "0")
  tab.click("Pebble garden")
  tab.click("Switchbacks")
  wait(50ms)
  tab.lose_gpu(missing_for: 1s)
  wait(2200ms)
  look(tab)

  twin = twin_of_chosen(:zigzag, memory_seconds: 0)
  (lost, arguing) = (chalk_of(twin, :lost), chalk_of(twin, :arguing))
  expect lost.count(at => is_blue_chalk(color_under(tab, at))) > lost.size / 2
  expect arguing.count(at => is_pink_chalk(color_under(tab, at))) > arguing.size / 2
  expect_crackers(tab, twin)
}

// A twin of the trap, twelve seconds after the page has started it for the `starts`th time.
fn twin_of_trap(starts: Int) -> World {
  var twin = twin_of_chosen(:trap, choices: starts)
  for _ in 0..12 * 60 { twin.step() }
  twin
}

fn green_in_view(twin: World) -> List<Vec2> {
  chalk_of(twin, :discovering).filter(at => twin.ants.all(ant => (ant.at - at).length() > 3))
}

test "a crew that finds a way on after being stuck leaves green chalk" {
  set_time_limit(5m)
  starts = List
      .filled_by(12, k => k + 1)
      .first_where(k => green_in_view(twin_of_trap(k)).size >= 10)
    else panic("no crew in the trap makes an early discovery")
  twin = twin_of_trap(starts)
  (led, found) = (chalk_of(twin, :led), green_in_view(twin))

  tab = open_page()
  tab.click("Pause")
  for _ in 0..starts {
    tab.click(css(".scenes"))
    tab.click(role(:menuitemradio, "The trap"))
  }

  wait(50ms)
  tab.click("Fast forward")
  tab.click("Play")
  wait(3s)
  tab.click("Pause")
  look(tab)
  expect found.count(at => is_green_chalk(color_under(tab, at))) > found.size / 2
  expect not led[..100].any(at => is_green_chalk(color_under(tab, at)))
}

// Some places on the outlines that were left in one mood, other than those under a cracker.
fn chalk_of(twin: World, mood: Mood) -> List<Vec2> {
  var places = List<Vec2>()
  for _, left in twin.trails {
    for k, mark in left.marks {
      // The first outline of a new mood is tinted by the mood before.
      if k == 0 or mark.mood != mood or left.marks[k - 1].mood != mood { continue }
      for place in 0..left.shape.handles.size by 6 {
        handle = left.shape.handles[place]
        places.push(mark.pose.place(handle.at - handle.outward * 0.13))
      }
    }
  }

  places.filter(at => not twin.yard.loads.any(load => load.covers(at)))
}
