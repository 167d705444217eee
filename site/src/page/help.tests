// These press the keys, and read the help. Undo's keys are in undo.tests.
import test_tabs { css, open_tab }

with test_tabs

test "keys pick up a tool, pause the world and open the help" {
  set_time_limit(5m)
  tab = open_tab("/")
  tab.press("w")
  expect tab.texts(css(".hint")) == ["Drag to lay a wall."]
  tab.press("p")
  expect tab.is_visible("Play")
  tab.press("?")
  expect tab.has_text(css("dialog"), "still remembers the way")
  expect tab.texts(css("dialog p b")) == ["Undo", "Journeys", "Watch", "Try again"]
  expect tab.has_text(css("dialog"), "Show or hide the journeys")
  tab.click("Close")
  expect tab.count(css("dialog")) == 0
}

test "each tool has a key, and the help lists it by the name that's on its button" {
  set_time_limit(5m)
  tab = open_tab("/")
  for (key, name) in [
    ("w", "Wall"), ("d", "Door"), ("b", "Pebble"), ("e", "Erase"), ("c", "Cracker"),
  ] {
    tab.press(key)
    expect tab.texts(css(".tools [aria-pressed='true']")) == [name]
  }

  tab.press("?")
  expect tab.texts(css("dialog dt"))[..5] == ["Cracker", "Wall", "Door", "Pebble", "Erase"]
}
