import ./helpers { tap }
import ./world { World }

test "a snapshot has one load's own carriers, and keeps the obstacles that it was taken among" {
  var world = World.under_way(:garden, 3)
  (load, standing) = (copy world.yard.loads[1], world.yard.obstacles.size)
  (taken, haul) = (world.snapshot(1), copy world.hauls[1])
  expect taken.carriers.map(ant => ant.at) == world.crew_of(1).map(id => world.ants[id].at)
  expect taken.carriers.count(ant => ant.way_home is not none) == haul.crew.leaders
  expect 0 < haul.crew.leaders < haul.crew.size and taken.mood == haul.mood

  tap(edit world, :erase, 75, 137)
  world.step()
  expect world.yard.obstacles.size == standing - 1 and world.yard.loads[1].pose != load.pose
  expect taken.obstacles.size == standing and taken.pose == load.pose
}
