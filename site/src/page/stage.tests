// These look at the picture of the world, and compare it with a twin. Places are in millimeters.
import shading { Vec2 }
import test_tabs { BrowserTab, css, open_tab, role, wait }
import ../bakery/outline
import ../colony/mood { Mood }
import ../colony/world { World }
import ../testing/driving { draw_square, open_page, open_paused_on_bare_slab, row_times }
import ../testing/looking {
  color_at, color_under, count_around, is_ant, is_black, is_blue_chalk, is_brick, is_cracker,
  is_glowing, is_green_chalk, is_moss, is_pebble, is_pink_chalk, is_slate, is_soil, is_yellow_chalk,
  look,
}
import ../testing/twins { twin_of_chosen, twin_of_first_world }

with test_tabs

// The world has had one tick by the time that the first picture is drawn.
fn twin_of_first_screen() -> World {
  var twin = twin_of_first_world()
  twin.step()
  twin
}

fn expect_crackers(tab: BrowserTab, twin: World) {
  // Some of the places are under salt, seeds or arrows.
  for load in twin.yard.loads {
    inside = load.shape.handles.map(handle => load.pose.place(handle.at - handle.outward * 1.5))
    expect inside.count(at => is_cracker(color_under(tab, at))) > inside.size * 6 / 10
  }
}

test "the first screen has slate, moss, a nest, pebbles and a wall with a door" {
  set_time_limit(5m)
  tab = open_page()
  look(tab)

  // No load has had time to reach this side of the wall, so there's no chalk here.
  expect count_around(tab, 235, 160, 15, is_slate) > 60
  expect is_moss(color_at(tab, 160, -6))
  expect is_black(color_at(tab, 288, 95)) and count_around(tab, 288, 95, 10, is_soil) > 80
  expect is_pebble(color_at(tab, 75, 137))
  expect is_brick(color_at(tab, 204.8, 11)) and not is_brick(color_at(tab, 201.5, 29))
}

test "the first screen has crackers, ants and glowing newcomers where the world has them" {
  set_time_limit(5m)
  (tab, twin) = (open_page(), twin_of_first_screen())
  look(tab)
  expect_crackers(tab, twin)

  var walkers = List<Vec2>(), leaders = List<Vec2>(), arrows = List<Vec2>()
  for id, ant in twin.ants {
    if twin.roster.holds[id] is none and ant.errand != :indoors {
      walkers.push(ant.at + ant.heading * 1.3)
    }

    if twin.roster.holds[id] is some(hold) and hold.memory > 60 and hold.recall() is some(way) {
      tail = ant.at - ant.heading * 1.3
      if not is_under_an_arrow(tail, twin) { leaders.push(tail) }
      arrows.push(ant.at + way * 11.5)
    }
  }

  expect walkers[..60].count(at => is_ant(color_under(tab, at))) > 45
  expect leaders.size >= 5
  expect leaders.count(at => is_glowing(color_under(tab, at))) > leaders.size * 7 / 10
  expect arrows.count(at => is_glowing(color_under(tab, at))) > arrows.size * 7 / 10
}

// Arrows are drawn over the ants, and have dark edges.
fn is_under_an_arrow(at: Vec2, twin: World) -> Bool {
  for id, ant in twin.ants {
    way = twin.roster.holds[id]?.recall() else continue
    if outline.distance_to_edge(at, ant.at + way * 3, ant.at + way * 12) < 1 { return true }
  }

  false
}

test "while the world is paused, a cracker and its second try both lie on the slab at once" {
  set_time_limit(5m)
  tab = open_paused_on_bare_slab()
  draw_square(tab, 100, 95)
  for button in ["Journeys", "Try again: journey 1"] { tab.click(button) }
  expect row_times(tab) == ["0.0 s", "0.0 s"]
  wait(50ms)
  look(tab)

  // The second lands just north of the first. One that was still in the air couldn't be seen.
  expect count_around(tab, 100, 95, 9, is_cracker) > 65
  expect count_around(tab, 101.5, 66.5, 9, is_cracker) > 65
  for x in 85..=115 { expect not is_cracker(color_at(tab, F64(x), 80.7)) }
}

test "a load that's led leaves yellow outlines where it has been" {
  set_time_limit(5m)
  (tab, twin) = (open_page(), twin_of_first_screen())
  look(tab)

  for _, left in twin.trails {
    mark = left.marks.filter(mark => mark.mood == :led)[3]
    line = left.shape.handles.map(handle => mark.pose.place(handle.at - handle.outward * 0.13))
    expect line.count(at => is_yellow_chalk(color_under(tab, at))) > line.size / 2
  }
}

test "with no memory the chalk is blue and pink, and it's all still there after losing the GPU" {
  set_time_limit(5m)
  tab = open_page()
  tab.click("Pause")
  tab.type("Memory", "0")
  tab.click("Pebble garden")
  tab.click("Switchbacks")
  wait(50ms)
  tab.lose_gpu(missing_for: 1s)
  wait(2200ms)
  look(tab)

  twin = twin_of_chosen(:zigzag, memory_seconds: 0)
  (lost, arguing) = (chalk_of(twin, :lost), chalk_of(twin, :arguing))
  expect lost.count(at => is_blue_chalk(color_under(tab, at))) > lost.size / 2
  expect arguing.count(at => is_pink_chalk(color_under(tab, at))) > arguing.size / 2
  expect_crackers(tab, twin)
}

// A twin of the trap, twelve seconds after the page has started it for the `starts`th time.
fn twin_of_trap(starts: Int) -> World {
  var twin = twin_of_chosen(:trap, choices: starts)
  for _ in 0..12 * 60 { twin.step() }
  twin
}

fn green_in_view(twin: World) -> List<Vec2> {
  chalk_of(twin, :discovering).filter(at => twin.ants.all(ant => (ant.at - at).length() > 3))
}

test "a crew that finds a way on after being stuck leaves green chalk" {
  set_time_limit(5m)
  starts = List
      .filled_by(12, k => k + 1)
      .first_where(k => green_in_view(twin_of_trap(k)).size >= 10)
    else panic("no crew in the trap makes an early discovery")
  twin = twin_of_trap(starts)
  (led, found) = (chalk_of(twin, :led), green_in_view(twin))

  tab = open_page()
  tab.click("Pause")
  for _ in 0..starts {
    tab.click(css(".scenes"))
    tab.click(role(:menuitemradio, "The trap"))
  }

  wait(50ms)
  tab.click("Fast forward")
  tab.click("Play")
  wait(3s)
  tab.click("Pause")
  look(tab)
  expect found.count(at => is_green_chalk(color_under(tab, at))) > found.size / 2
  expect not led[..100].any(at => is_green_chalk(color_under(tab, at)))
}

// Some places on the outlines that were left in one mood, other than those under a cracker.
fn chalk_of(twin: World, mood: Mood) -> List<Vec2> {
  var places = List<Vec2>()
  for _, left in twin.trails {
    for k, mark in left.marks {
      // The first outline of a new mood is tinted by the mood before.
      if k == 0 or mark.mood != mood or left.marks[k - 1].mood != mood { continue }
      for place in 0..left.shape.handles.size by 6 {
        handle = left.shape.handles[place]
        places.push(mark.pose.place(handle.at - handle.outward * 0.13))
      }
    }
  }

  places.filter(at => not twin.yard.loads.any(load => load.covers(at)))
}

test "a browser with no GPU is told so" {
  set_time_limit(5m)
  expect open_tab("/").is_visible("This page needs a browser with WebGPU.")
}
