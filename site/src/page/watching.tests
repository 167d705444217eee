// These watch replays, and look at their pictures. Places are in millimeters on the slab.
import test_tabs { BrowserTab, TestColor, becomes_true, css, open_tab, wait }
import ../testing/driving {
  begin_stroke, draw_square, open_page, open_paused_on_bare_slab, row_times, use_tool,
}
import ../testing/looking {
  color_at, color_under, count_around, has_pebble, is_ant, is_bare, is_brick, is_cracker,
  is_glowing, is_slate, is_yellow_chalk, look,
}
import ../testing/twins { twin_of_first_world }

with test_tabs

fn time_shown(tab: BrowserTab) -> List<Text> { tab.texts(css(".replay time")) }

// How many places along a line from west to east have yellow chalk.
fn chalk_between(tab: BrowserTab, west: Int, east: Int) -> Int {
  List
    .filled_by((east - west) * 3, k => F64(west) + F64(k) / 3)
    .count(x => is_yellow_chalk(color_at(tab, x, 95)))
}

test "a replay has its cracker alone, with the carriers and newcomers of that moment" {
  set_time_limit(10m)
  tab = open_page()
  tab.click("Pause")
  tab.press("j")
  tab.click("Watch journey 2")
  expect tab.is_visible("Replay of journey 2") and time_shown(tab) == ["10.0 s of 10.0 s"]
  tab.type("Moment", "20")
  look(tab)

  // This twin is the world as it was four seconds after the crackers fell.
  var twin = twin_of_first_world()
  var replay = twin.replay_of(2) else panic("the garden opens with five crackers")
  replay.seek(20)
  seen = replay.snapshot()
  expect time_shown(tab) == ["4.0 s of 10.0 s"]
  expect tab.texts(css(".replay p")) == ["{seen.carriers.size} ants, led by a newcomer"]

  inside = seen.shape.handles.map(handle => seen.pose.place(handle.at - handle.outward * 1.5))
  expect inside.count(at => is_cracker(color_under(tab, at))) > inside.size * 6 / 10
  forgetful = seen.carriers.filter(ant => ant.memory == 0).map(ant => ant.at + ant.heading * 1.3)
  expect forgetful.count(at => is_ant(color_under(tab, at))) > forgetful.size / 2
  arrows = seen.carriers
    .filter(ant => ant.memory > 60)
    .filter_map(ant => ant.at + (try ant.way_home) * 11.5)
  expect arrows.count(at => is_glowing(color_under(tab, at))) > arrows.size / 2

  expect not twin.yard.loads.any(load => is_cracker(color_under(tab, load.pose.center)))
  far_off = twin.ants.filter(ant => ant.errand != :indoors and 215 < ant.at.x < 255)
  expect far_off.size > 20 and not far_off.any(ant => is_ant(color_under(tab, ant.at)))
}

test "a replay has chalk that has faded from the world, and no wall that came later" {
  set_time_limit(10m)
  tab = open_paused_on_bare_slab()
  draw_square(tab, 230, 95)
  tab.click("Journeys")
  tab.click("Fast forward")
  tab.click("Play")
  expect becomes_true(15s, () => tab.is_visible("home"))
  row = tab.texts(css(".journeys tbody td"))
  wait(15s)
  use_tool(tab, "Wall", [(255, 0), (255, 190)])

  tab.click("Watch journey 1")
  look(tab)
  expect not is_brick(color_at(tab, 255, 31.5)) and count_around(tab, 230, 95, 9, is_cracker) < 10
  expect chalk_between(tab, 222, 238) > 5 and chalk_between(tab, 242, 258) > 5

  tab.type("Moment", "0")
  look(tab)
  expect count_around(tab, 230, 95, 9, is_cracker) > 65
  for k in 0..24 {
    expect not is_ant(color_at(tab, F64(218 + k), 80.7))
    expect not is_ant(color_at(tab, 244.3, F64(83 + k)))
  }

  expect chalk_between(tab, 247, 258) == 0
  expect tab.texts(css(".replay p")) == ["0 ants, waiting for help"]

  tab.click("Back")
  look(tab)
  expect is_brick(color_at(tab, 255, 31.5)) and chalk_between(tab, 222, 250) <= 2
  expect tab.texts(css(".journeys tbody td")) == row
}

test "a replay has a pebble from when it was set down, and a stroke in it does nothing" {
  set_time_limit(10m)
  tab = open_paused_on_bare_slab()
  draw_square(tab, 60, 95)
  tab.click("Fast forward")
  tab.click("Play")
  wait(1250ms)
  use_tool(tab, "Pebble", [(150, 30)])
  tab.type("Memory", "1")
  wait(1250ms)
  tab.click("Journeys")
  expect tab.is_visible("1.0 to 3.0 s")

  tab.click("Watch journey 1")
  tab.type("Moment", "20")
  look(tab)
  expect time_shown(tab) == ["4.0 s of 10.0 s"] and is_bare(tab, 148.5, 28)

  tab.type("Moment", "30")
  use_tool(tab, "Wall", [(255, 0), (255, 190)])
  look(tab)
  expect has_pebble(tab, 150, 30)
  expect count_around(tab, 255, 31.5, 1.5, is_slate) > 45

  tab.click("Back")
  look(tab)
  expect count_around(tab, 255, 31.5, 1.5, is_slate) > 45
}

test "Play, Pause and Fast forward work the replay, and the world is then as it was" {
  set_time_limit(10m)
  tab = open_page()
  tab.click("Pause")
  tab.click("Fast forward")
  tab.click("Journeys")
  tab.click("Watch journey 1")
  wait(50ms)
  expect tab.attribute("Fast forward", "aria-pressed") == "false"

  tab.click("Play")
  wait(1100ms)
  tab.click("Pause")
  wait(500ms)
  expect time_shown(tab) == ["1.0 s of 10.0 s"] and tab.value("Moment") == "5"
  tab.click("Fast forward")
  tab.click("Play")
  wait(1s)
  expect time_shown(tab) == ["5.0 s of 10.0 s"]
  wait(2s)
  expect time_shown(tab) == ["10.0 s of 10.0 s"] and tab.is_visible("Play")

  tab.click("Fast forward")
  tab.click("Play")
  tab.click("Back")
  wait(200ms)
  expect time_shown(tab).is_empty() and Set.of(row_times(tab)) == Set.of(["10.0 s"])
  expect tab.is_visible("Play") and tab.attribute("Fast forward", "aria-pressed") == "true"

  // A world that's running stands still for the replay, and goes on after it.
  tab.click("Play")
  tab.click("Watch journey 1")
  wait(500ms)
  expect row_times(tab)[0] == "10.0 s"
  tab.click("Back")
  wait(500ms)
  tab.click("Pause")
  expect row_times(tab)[0] == "12.0 s"
}

test "Try again leaves a replay, and so does choosing a scene" {
  set_time_limit(5m)
  tab = open_tab("/")
  tab.click("Journeys")
  tab.click("Watch journey 1")
  expect tab.is_visible("Back")
  tab.click("Try again: journey 2")
  expect not tab.is_visible("Back") and tab.is_visible("again of 2")

  tab.click("Watch journey 6")
  expect time_shown(tab) == ["0.0 s of 0.0 s"]
  tab.click("Pebble garden")
  tab.click("The trap")
  expect not tab.is_visible("Back") and tab.is_visible("Pause")
}

test "the list and the replay work by keyboard" {
  set_time_limit(5m)
  tab = open_page()

  // The first Tab goes to the table itself.
  for key in ["p", "j", "tab", "tab"] { tab.press(key) }
  expect tab.is_focused("Watch journey 5")
  tab.press("enter")
  expect tab.is_focused("Moment")
  tab.press("left")
  tab.press("left")
  expect time_shown(tab) == ["9.8 s of 10.0 s"]
  tab.press("home")
  tab.press("p")
  wait(500ms)
  expect time_shown(tab) == ["0.4 s of 10.0 s"]

  // Escape closes the help or a menu first.
  tab.press("?")
  tab.press("escape")
  tab.press_in(css(".scenes"), "enter")
  expect tab.is_visible("The trap")
  tab.press("escape")
  expect not tab.is_visible("The trap") and tab.is_visible("Back")

  tab.press("escape")
  expect not tab.is_visible("Back") and tab.is_focused("Watch journey 5")
  tab.press("tab")
  tab.press("enter")
  expect tab.is_visible("again of 5")

  // A replay outlasts the list, and the keys still work without either.
  tab.press_in("Watch journey 6", "enter")
  tab.press("j")
  expect tab.is_visible("Back") and row_times(tab).is_empty()
  tab.press("escape")
  tab.press("j")
  expect not tab.is_visible("Back") and row_times(tab).size == 6
}

test "a stroke does nothing if either end of it is in a replay" {
  set_time_limit(5m)
  tab = open_page()
  tab.click("Pause")
  tab.click("Journeys")
  wait(50ms)
  begin_stroke(tab, [(240, 150)])
  tab.press_in("Watch journey 1", "enter")
  tab.pointer_up()

  begin_stroke(tab, [(240, 150)])
  tab.press("escape")
  tab.pointer_up()
  expect row_times(tab).size == 5

  use_tool(tab, "Cracker", [(240, 150)])
  expect row_times(tab).size == 6
}

// The rows, and the colors where a twin has its ants, after two seconds of the world's time.
fn after_two_seconds(meanwhile: fn(BrowserTab)) -> (List<Text>, List<TestColor>) {
  tab = open_page()
  wait(1s)
  meanwhile(tab)
  wait(1s)
  tab.click("Pause")
  look(tab)

  var twin = twin_of_first_world()
  for _ in 0..119 { twin.step() }
  heads = twin.ants.filter(ant => ant.errand != :indoors).map(ant => ant.at + ant.heading * 1.3)
  colors = heads[..100].map(at => color_under(tab, at))
  expect colors.count(is_ant) > 60

  tab.press("j")
  rows = tab.texts(css(".journeys tbody td"))
  expect row_times(tab) == List.filled(5, Text("12.0 s"))
  tab.close()
  (rows, colors)
}

test "listing and watching change nothing in the world" {
  set_time_limit(10m)
  watched = after_two_seconds(tab => {
    tab.click("Journeys")
    tab.click("Watch journey 3")
    tab.click("Play")
    tab.click("Fast forward")
    wait(500ms)
    tab.type("Moment", "7")
    wait(250ms)
    tab.click("Back")
    tab.click("Journeys")
  })

  expect watched == after_two_seconds(_ => {})
}
