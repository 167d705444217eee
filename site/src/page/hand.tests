// These draw with each tool, by mouse and by finger. Places are in millimeters on the slab.
import test_tabs { BrowserTab, css, wait }
import ../testing/driving {
  begin_stroke, open_page, open_paused_on_bare_slab, point_at, square_around, use_tool,
}
import ../testing/looking {
  color_at, count_around, has_pebble, has_wall, is_bare, is_brick, is_cracker, is_slate, look,
}
import ../testing/pixels { pixel_of }

with test_tabs

test "a stroke shows as dough while it's drawn, and falls as a whole cracker" {
  set_time_limit(5m)
  tab = open_page()
  wait(50ms)
  begin_stroke(tab, [(10, 80), (40, 80), (40, 110), (10, 110), (10, 85)])
  look(tab)
  expect is_cracker(color_at(tab, 40, 95)) and count_around(tab, 25, 95, 9, is_cracker) < 10

  tab.pointer_up()
  wait(600ms)
  look(tab)
  expect count_around(tab, 25, 95, 9, is_cracker) > 65
}

test "walls, doors and pebbles appear where they're put, and can be rubbed out" {
  set_time_limit(5m)
  tab = open_page()
  wait(50ms)
  use_tool(tab, "Wall", [(252, 40), (252, 140)])
  expect tab.is_visible("Drag to lay a wall.")
  use_tool(tab, "Door", [(254, 85)])
  use_tool(tab, "Pebble", [(300, 50)])
  use_tool(tab, "Erase", [(75, 137)])
  look(tab)
  expect is_brick(color_at(tab, 252, 57.5)) and is_brick(color_at(tab, 252, 131.5))
  expect is_bare(tab, 252, 85) and has_pebble(tab, 300, 50)
  expect count_around(tab, 75, 137, 4, is_slate) > 45

  use_tool(tab, "Pebble", [(288, 95)])
  expect tab.is_visible("There's no room for that there.")
}

test "a door that's dragged across a doorway opens what the green circle showed" {
  set_time_limit(5m)
  tab = open_page()
  for button in ["Pause", "Pebble garden", "Piano movers"] { tab.click(button) }
  wait(50ms)
  use_tool(tab, "Door", [(160, 70), (160, 120)])
  look(tab)
  expect has_wall(tab, 160, 65) and is_bare(tab, 160, 75)
  expect has_wall(tab, 160, 125) and is_bare(tab, 160, 115)
  expect has_wall(tab, 194, 78) and has_wall(tab, 194, 112)
}

// A finger draws a square that takes 11 ants to lift, and `meanwhile` is called at each corner.
fn draw_square_by_finger(tab: BrowserTab, meanwhile: fn(Int)) {
  for corner, (x, y) in square_around(230, 95) {
    (column, row) = pixel_of(tab, x, y)
    if corner == 0 {
      tab.finger_down(css("canvas"), column, row)
    } else {
      tab.finger_move(css("canvas"), column, row)
    }

    meanwhile(corner)
  }

  tab.finger_up()
}

test "a nudge of the mouse isn't part of a finger's stroke" {
  set_time_limit(5m)
  tab = open_paused_on_bare_slab()
  draw_square_by_finger(tab, corner => {
    if corner == 1 { point_at(tab, 280, 95) }
  })

  expect tab.texts(css(".tag")) == ["needs 11 more ants"]
}

test "a pointer that isn't pressed on the slab can't change a stroke at any stage, or end it" {
  set_time_limit(5m)
  tab = open_paused_on_bare_slab()
  for is_dragged_in in [true, false] {
    for stage in 0..5 {
      tab.click("Cracker")
      draw_square_by_finger(tab, corner => {
        if corner != stage { return }
        if is_dragged_in {
          tab.point_at(css("header"), 3, 3)
          tab.pointer_down()
        }

        point_at(tab, 280, 95)
        if is_dragged_in { tab.pointer_up() }
      })

      expect tab.texts(css(".tag")) == ["needs 11 more ants"]
      use_tool(tab, "Erase", [(230, 95)])
      expect tab.count(css(".tag")) == 0
    }
  }
}
