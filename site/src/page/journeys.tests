// These work the list of journeys. Places are in millimeters on the slab.
import test_tabs { BrowserTab, becomes_true, css, open_tab, wait }
import ../colony/helpers
import ../testing/driving { draw_square, open_page, open_paused_on_bare_slab, standings, use_tool }
import ../testing/twins { twin_of_chosen, twin_of_first_world }

with test_tabs

fn numbers(tab: BrowserTab) -> List<Text> { tab.texts(css(".journeys .name b")) }

// The time, the distance and the memory of each row in turn.
fn figures(tab: BrowserTab) -> List<Text> { tab.texts(css(".journeys tbody .figure")) }

fn number_in(text: Str) -> F64 {
  text.split(' ').list().filter_map(word => word.to_float()).first() else panic("it has no number")
}

test "the button or J shows and hides the list, whose rows are the world's, newest first" {
  set_time_limit(5m)
  tab = open_tab("/")
  expect numbers(tab).is_empty()
  tab.click("Journeys")
  expect numbers(tab) == ["5", "4", "3", "2", "1"]
  expect tab.attribute("Journeys", "aria-expanded") == "true"

  twin = twin_of_first_world()
  trip = twin.logbook.find(5) else panic("the garden opens with five crackers")
  expect figures(tab)[..3] == ["10.0 s", "{(trip.traveled / 10).to_fixed(1)} cm", "3.0 s"]
  named = [
    ("led", Mood.led),
    ("going by feel", Mood.lost),
    ("arguing", Mood.arguing),
    ("finding a way", Mood.discovering),
    ("waiting for ants", Mood.waiting),
  ]
  whole_bar = tab.bounding_boxes(css(".bar"))[0]
  for k, (words, mood) in named {
    seconds = F64(trip.spent_while(mood)) / 60
    expect tab.texts(css(".times li"))[k] == "{words} {seconds.to_fixed(1)} s"
    if seconds == 0 { continue }
    part = tab.bounding_box(css(".journeys tbody tr:first-child .bar .{mood.name}"))
    expect (part.width / whole_bar.width).is_near(seconds / 10, 0.005)
  }

  // No two of the five crackers are alike.
  outlines = List.filled_by(
    5,
    k => tab.attribute(css("[aria-label='Shape of cracker {k + 1}'] polygon"), "points"),
  )
  expect Set.of(outlines).size == 5
  expect outlines[4]?.split(' ').list().size == trip.first().shape.points.size

  tab.press("j")
  expect numbers(tab).is_empty()
  tab.press("j")
  expect numbers(tab).size == 5
}

test "a highlighted row has room around its text and its buttons" {
  set_time_limit(5m)
  tab = open_tab("/")
  tab.click("Journeys")
  for width in [1100, 390] {
    tab.resize(width, 780)
    tab.hover("Try again: journey 5")
    row = tab.bounding_box(css("tbody tr:first-child"))
    parts = tab.bounding_boxes(css("tbody tr:first-child :is(b, .figure, li, button)"))
    expect parts.size == 11
    for part in parts {
      expect row.x + 8 <= part.x and part.x + part.width <= row.x + row.width - 8
      expect row.y + 6 <= part.y and part.y + part.height <= row.y + row.height - 6
    }
  }
}

test "a row follows its cracker home, and counts only the memory under which time passed" {
  set_time_limit(5m)
  tab = open_paused_on_bare_slab()
  tab.click("Journeys")
  wait(50ms)
  expect tab.has_text(css(".journeys"), "Draw a cracker on the slab")
  draw_square(tab, 230, 95)
  expect standings(tab) == ["under way"] and figures(tab) == ["0.0 s", "0.0 cm", "–"]

  tab.type("Memory", "5")
  tab.click("Fast forward")
  tab.click("Play")
  expect becomes_true(15s, () => standings(tab) == ["home"])
  expect tab.texts(css(".tally li"))[2] == "1 brought home"
  [time, distance, memory] = figures(tab) else panic("a row has three figures")
  expect memory == "5.0 s" and number_in(distance) >= 4 and number_in(time) > 3
  expect tab.texts(css(".times li")).sum(text => number_in(text)).is_near(number_in(time), 0.3)

  tab.click("Try again: journey 1")
  wait(100ms)
  tab.type("Memory", "1")
  wait(100ms)
  expect numbers(tab) == ["2", "1"] and tab.texts(css(".standing small")) == ["again of 1"]
  expect figures(tab)[2..] == ["1.0 to 5.0 s", time, distance, memory]
}

test "an erased cracker can be tried again until the ants have their jaws full" {
  set_time_limit(5m)
  tab = open_paused_on_bare_slab()
  draw_square(tab, 230, 95)
  use_tool(tab, "Erase", [(230, 95)])
  use_tool(tab, "Pebble", [(230, 95)])
  tab.click("Journeys")
  wait(50ms)
  expect standings(tab) == ["erased"] and figures(tab)[0] == "0.0 s"

  for _ in 0..3 { tab.click("Try again: journey 1") }
  for k in 0..13 { draw_square(tab, F64(20 + k % 5 * 35), F64(30 + k / 5 * 60)) }
  expect numbers(tab).size == 17 and tab.count(css(".toast")) == 0
  tab.click("Try again: journey 1")
  expect tab.is_visible("The ants have their jaws full. Let them finish a cracker first.")
  expect numbers(tab).size == 17
}

test "the list has the 30 that ended last, and a scene starts it again" {
  set_time_limit(10m)
  tab = open_paused_on_bare_slab()
  tab.click("Journeys")
  wait(50ms)
  draw_square(tab, 60, 95)
  square = tab.attribute(css(".journeys polygon"), "points")
  for _ in 0..31 {
    draw_square(tab, 230, 95)
    use_tool(tab, "Erase", [(230, 95)])
  }

  expect numbers(tab) == List.filled_by(30, k => "{32 - k}") + ["1"]

  tab.click(css(".scenes"))
  tab.click("Piano movers")
  expect numbers(tab) == ["1"] and standings(tab) == ["under way"] and figures(tab)[0] == "10.0 s"
  expect tab.attribute(css(".journeys polygon"), "points") != square
}

test "a row says that its cracker was gnawed in two or eaten, and whose half it is" {
  set_time_limit(5m)
  var world = twin_of_chosen(:bare)
  helpers.lay_wall_across(edit world, 255)
  helpers.tap(edit world, :cracker, 230, 95)
  for number in 1..=2 { helpers.run_until_ended(edit world, number) }
  rows = [1, 2].filter_map(number => row_of(try world.logbook.find(number)))
  expect rows.map(row => row.standing) == ["gnawed in two", "eaten"]
  expect rows[0].origin is none and rows[1].origin == "half of 1"
}

// These figures change if anything at all changes in how the world runs.
test "left alone, the page's first five journeys are always the same" {
  set_time_limit(10m)
  tab = open_page()
  for button in ["Journeys", "Fast forward"] { tab.click(button) }
  expect becomes_true(15s, () => standings(tab).reversed()[..5] == List.filled(5, Text("home")))

  // The list has the newest first, so these go up from its end.
  expect numbers(tab).reversed()[..5] == ["1", "2", "3", "4", "5"]
  rows = figures(tab).chunks(3).list().reversed()
  expect rows[..5].map(row => row[0]) == ["53.5 s", "52.0 s", "29.0 s", "35.4 s", "27.7 s"]
  expect rows[..5].map(row => row[1]) == ["33.6 cm", "40.4 cm", "26.0 cm", "31.6 cm", "24.3 cm"]
  expect tab.texts(css("tbody tr:last-child .times li")) == [
    "led 28.2 s",
    "going by feel 9.6 s",
    "arguing 11.0 s",
    "finding a way 4.0 s",
    "waiting for ants 0.7 s",
  ]
}
