import shading { vec2 }
import ../bakery/recipes { Recipe }
import ../bakery/shape { Pose }
import ./helpers { seat_twenty }
import ./motion { Tug }

const east = vec2(1, 0)

test "a crew waits, is led, gets lost, argues, and then makes a discovery" {
  var solids = yard.Yard(), carriers = Roster(20)
  _ = solids.drop(Frozen.of(Recipe.square.bake()), Pose { center: vec2(50, 50) })
  load = solids.loads[0]
  var haul = Haul(load, 0, fall.landed)
  haul.step(load, carriers, 200, solids.obstacles)
  expect haul.mood == :waiting and not haul.crew.has_found_load

  seat_twenty(edit carriers, leaders: 10, memory: 1)
  haul.step(load, carriers, 200, solids.obstacles)
  expect (haul.mood, haul.crew.size, haul.crew.leaders) == (:led, 20, 10)

  carriers.fade_memories()
  haul.step(load, carriers, 180, solids.obstacles)
  expect haul.mood == :lost

  for _ in 0..8 * 60 {
    haul.crew.note_effort([Tug { arm: east, force: east }, Tug { arm: east, force: -east }])
    haul.step(load, carriers, 175, solids.obstacles)
  }

  expect haul.mood == :arguing
  haul.step(load, carriers, 160, solids.obstacles)
  expect haul.mood == :discovering
}

test "progress is a discovery only after seven seconds without any, and then for two seconds" {
  var solids = yard.Yard(), carriers = Roster(20)
  _ = solids.drop(Frozen.of(Recipe.square.bake()), Pose { center: vec2(50, 50) })
  seat_twenty(edit carriers)
  load = solids.loads[0]
  var haul = Haul(load, 0, fall.landed), green_ticks = 0

  (stall, wanted) = each((7 * 60, 0), (7 * 60 + 1, 2 * 60))
  for _ in 0..stall { haul.step(load, carriers, 200, solids.obstacles) }
  for _ in 0..5 * 60 {
    haul.step(load, carriers, 180, solids.obstacles)
    if haul.mood == :discovering { green_ticks += 1 }
  }

  expect green_ticks == wanted
}
