// These follow the whole page as time passes. The tests of each part are in page/, and those of the
// layout and of phones are beside this file. Places are in millimeters on the slab.
import test_tabs { becomes_true, css, wait }
import ./testing/driving { begin_stroke, open_page, row_times, standings, use_tool }
import ./testing/looking { count_around, is_cracker, is_slate, look }
import ./testing/twins { twin_of_first_world }

with test_tabs

test "the tally is the world's, and stands still while the world is paused" {
  set_time_limit(5m)
  tab = open_page()
  tab.click("Pause")
  wait(3s)
  tally = twin_of_first_world().tally()
  shown = tab.texts(css(".tally li"))
  expect shown == ["{tally.carrying} carrying", "{tally.leading} leading", "0 brought home"]
  expect tab.texts(css(".legend li"))
    == ["led by a newcomer", "going by feel", "arguing", "found a way"]

  // With no memory, the last of the leaders forgets within three of the world's seconds.
  tab.type("Memory", "0")
  expect tab.texts(css("output")) == ["0.0 s"] and tally.leading > 0
  tab.click("Play")
  tab.click("Fast forward")
  wait(800ms)
  expect tab.texts(css(".tally li"))[1] == "0 leading"
}

test "on a bare slab, a cracker from the box is carried home and eaten" {
  set_time_limit(5m)
  tab = open_page()
  tab.click("Pebble garden")
  tab.click("Bare slab")
  expect tab.is_visible("Nothing falls here. It's all yours to draw.")
  wait(50ms)
  use_tool(tab, "Cracker", [(250, 95)])
  tab.click("Fast forward")
  expect becomes_true(8s, () => tab.texts(css(".tally li"))[2] == "1 brought home")

  tab.click("Pause")
  look(tab)
  expect count_around(tab, 75, 137, 4, is_slate) > 45
  expect count_around(tab, 273, 95, 5, is_cracker) > 55

  tab.click("Play")
  wait(1s)
  look(tab)
  expect count_around(tab, 273, 95, 5, is_cracker) < 30
}

// Keep this in step with README.md.
test "README.md's first thing to try brings a cracker home, and replays its journey" {
  set_time_limit(10m)
  tab = open_page()
  for button in ["Pebble garden", "Bare slab"] { tab.click(button) }
  wait(50ms)
  turns = List.filled_by(12, k => F64(k * 30).to_radians())
  begin_stroke(tab, turns.map(turn => (224 + turn.cos() * 13, 95 + turn.sin() * 13)))
  tab.pointer_up()
  expect tab.has_text(css(".tag"), "more ants")
  expect becomes_true(10s, () => tab.texts(css(".tally li"))[2] == "1 brought home")

  tab.click("Journeys")
  expect standings(tab) == ["home"]
  for button in ["Watch journey 1", "Play"] { tab.click(button) }
  wait(1100ms)
  expect tab.texts(css(".replay time")) == ["1.0 s of {row_times(tab)[0]}"]
  tab.click("Back")
  expect tab.count(css(".replay")) == 0

  use_tool(tab, "Wall", [(255, 70), (255, 120)])
  tab.click("Try again: journey 1")
  expect standings(tab) == ["under way", "home"] and tab.is_visible("again of 1")
}
