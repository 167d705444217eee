// These change the way home while a crew is stuck. Places are in millimeters.
import ./strokes { run, tap }
import ./ticks
import ./tools { Tool, undo }
import ./world { World }

// This is the world that the page starts when The trap is the first scene to be chosen.
test "a door or an erasing that's undone at once changes no journey" {
  set_time_limit(3m)
  var world = World.under_way(:trap, 4)
  run(edit world, 40)
  var twin = copy world
  (tool, times) = each((Tool.door, 1), (Tool.door, 3), (Tool.erase, 1))
  for _ in 0..times {
    tap(edit world, tool, 211, 85)
    expect world.yard.obstacles != twin.yard.obstacles
    undo(edit world)
  }

  run(edit world, 100)
  run(edit twin, 100)
  trip = world.logbook.find(1) else panic("the first cracker has a journey")
  expect trip.spent_while(:discovering) == 0
  expect trip.ending?.outcome == :gnawed and ticks.in_seconds(trip.age) == "87.2 s"
  expect world.logbook == twin.logbook
}
