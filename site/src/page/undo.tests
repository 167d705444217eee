// These press Undo, and look at the picture. Places are in millimeters on the slab.
import test_tabs { BrowserTab, TestColor, becomes_true, css, role, wait }
import ../testing/driving { draw_square, open_page, open_paused_on_bare_slab, standings, use_tool }
import ../testing/looking { color_at, has_pebble, has_wall, is_bare, is_brick, is_pebble, look }

with test_tabs

fn expect_next(tab: BrowserTab, name: Str) {
  expect tab.is_enabled(name) and tab.attribute(name, "data-tip") == name
}

test "each press of Undo takes back one of two walls that cross" {
  set_time_limit(10m)
  tab = open_paused_on_bare_slab()
  expect tab.is_disabled("Undo")
  use_tool(tab, "Wall", [(100, 40), (100, 150)])
  use_tool(tab, "Wall", [(60, 95), (140, 95)])
  expect_next(tab, "Undo wall")
  look(tab)
  expect has_wall(tab, 70, 95) and has_wall(tab, 130, 95)

  tab.click("Undo wall")
  look(tab)
  expect has_wall(tab, 100, 95) and is_bare(tab, 70, 95) and is_bare(tab, 130, 95)
  tab.click("Undo wall")
  look(tab)
  expect is_bare(tab, 100, 95) and is_bare(tab, 100, 50) and tab.is_disabled("Undo")

  // The button had the focus when it was disabled.
  tab.press("p")
  expect tab.is_visible("Pause")
}

test "Z undoes a door" {
  set_time_limit(5m)
  tab = open_paused_on_bare_slab()
  use_tool(tab, "Wall", [(255, 0), (255, 190)])
  use_tool(tab, "Door", [(255, 95)])
  expect_next(tab, "Undo door")
  look(tab)
  expect is_bare(tab, 255, 95)

  tab.press("z")
  look(tab)
  expect has_wall(tab, 255, 95)
  expect_next(tab, "Undo wall")
}

test "Z, Ctrl+Z and Cmd+Z take back one stroke, even if they're held, and keys for redo don't" {
  set_time_limit(5m)
  tab = open_paused_on_bare_slab()
  for key in ["z", "ctrl+z", "meta+z"] {
    use_tool(tab, "Wall", [(100, 40), (100, 150)])
    use_tool(tab, "Pebble", [(150, 30)])
    for redo in ["ctrl+shift+z", "meta+shift+z", "ctrl+y"] { tab.press(redo) }
    expect_next(tab, "Undo pebble")

    held = key.split('+').list()
    for one in held { tab.key_down(one) }
    tab.key_repeat("z")
    for one in held.reversed() { tab.key_up(one) }
    expect_next(tab, "Undo wall")
    tab.press_in("Memory", key)
    expect tab.is_disabled("Undo")
  }
}

test "while the world runs, Ctrl+Z takes away a wall, and a cracker's journey goes on" {
  set_time_limit(10m)
  tab = open_paused_on_bare_slab()
  use_tool(tab, "Wall", [(255, 0), (255, 190)])
  draw_square(tab, 230, 95)
  for button in ["Fast forward", "Play"] { tab.click(button) }
  wait(5s)

  tab.press("ctrl+z")
  tab.click("Journeys")
  expect standings(tab) == ["under way"] and tab.texts(css("tbody .figure"))[0] == "20.0 s"
  expect becomes_true(15s, () => standings(tab) == ["home"])
}

fn colors_between(tab: BrowserTab, west: Int, east: Int, y: F64) -> List<TestColor> {
  look(tab)
  List.filled_by(east - west, k => color_at(tab, F64(west + k), y))
}

test "Undo brings back an erased pebble and part of a wall just as they looked" {
  set_time_limit(20m)
  tab = open_page()
  tab.click("Pause")
  wait(50ms)
  expect tab.is_disabled("Undo")
  before = colors_between(tab, 120, 215, 17)
  pebble = colors_between(tab, 125, 145, 32)

  use_tool(tab, "Erase", [(135, 32), (210, 14)])
  expect_next(tab, "Undo erasing")
  look(tab)
  expect is_bare(tab, 135, 32) and is_bare(tab, 204, 15)

  tab.click("Undo erasing")
  expect colors_between(tab, 120, 215, 17) == before and before.any(is_brick)
  expect colors_between(tab, 125, 145, 32) == pebble and pebble.any(is_pebble)
  expect tab.is_disabled("Undo")
}

test "refusals, crackers and the rubbing of bare ground leave a pebble as the next to undo" {
  set_time_limit(5m)
  tab = open_paused_on_bare_slab()
  use_tool(tab, "Pebble", [(150, 30)])
  use_tool(tab, "Door", [(60, 150)])
  use_tool(tab, "Erase", [(180, 120), (220, 120)])
  for y in [60.0, 110] { draw_square(tab, 60, y) }
  use_tool(tab, "Erase", [(60, 110)])
  expect_next(tab, "Undo pebble")

  tab.click("Undo pebble")
  look(tab)
  expect is_bare(tab, 150, 30) and tab.is_disabled("Undo")
  tab.click("Journeys")
  expect standings(tab) == ["erased", "under way"]
}

test "Undo goes back 20 strokes, and choosing a scene forgets them" {
  set_time_limit(10m)
  tab = open_paused_on_bare_slab()
  places = List.filled_by(21, k => (F64(30 + k % 7 * 30), F64(30 + k / 7 * 60)))
  for place in places { use_tool(tab, "Pebble", [place]) }
  for _ in 0..20 { tab.click("Undo pebble") }
  look(tab)
  expect tab.is_disabled("Undo") and has_pebble(tab, 30, 30) and is_bare(tab, 60, 30)

  use_tool(tab, "Wall", [(100, 40), (100, 150)])
  tab.click(css(".scenes"))
  tab.click(role(:menuitemradio, "Piano movers"))
  expect tab.is_disabled("Undo")
  tab.press("z")
  wait(50ms)
  look(tab)
  for x in [160.0, 194] { expect has_wall(tab, x, 10) and has_wall(tab, x, 180) }
}

test "a replay has an undone pebble for as long as it stood, and nothing can be undone in it" {
  set_time_limit(10m)
  tab = open_paused_on_bare_slab()
  use_tool(tab, "Wall", [(20, 175), (60, 175)])
  draw_square(tab, 60, 95)
  for button in ["Fast forward", "Play"] { tab.click(button) }
  wait(500ms)
  use_tool(tab, "Pebble", [(150, 30)])
  wait(500ms)
  tab.click("Undo pebble")
  wait(500ms)
  for button in ["Journeys", "Watch journey 1"] { tab.click(button) }

  for second in [1, 3, 5] {
    tab.type("Moment", "{second * 5}")
    look(tab)
    expect if second == 3 { has_pebble(tab, 150, 30) } else { is_bare(tab, 150, 30) }
  }

  expect tab.is_disabled("Undo")
  for key in ["z", "ctrl+z"] { tab.press(key) }
  tab.click("Back")
  look(tab)
  expect has_wall(tab, 37, 175)
  expect_next(tab, "Undo wall")
}
