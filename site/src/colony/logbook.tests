import shading { vec2 }
import ./crackers
import ./helpers { draw_square, lay_wall_across, run, run_until_ended, tap }
import ./journey { MemoryRange }
import ./mood { Mood }
import ./refusal { Refusal }
import ./world { World }

fn journey_of(world: World, number: Int) -> Journey {
  world.logbook.find(number) else panic("it isn't in the logbook")
}

test "a journey home counts only the memory under which time passed, and then never changes" {
  var world = World.under_way(:bare, 4)
  expect world.logbook.newest_first().is_empty()
  draw_square(edit world, 230, 95)
  begun = journey_of(world, 1)
  expect begun.ending is none and begun.age == 0 and begun.memory is none

  world.memory_seconds = 5
  run_until_ended(edit world, 1)
  trip = journey_of(world, 1)
  expect trip.ending?.outcome == :home and world.delivered == 1
  expect trip.memory == MemoryRange { lowest: 5, highest: 5 }
  expect trip.age == world.tick and Mood.all.sum(mood => trip.spent_while(mood)) == world.tick
  expect 40 <= trip.traveled < 80

  world.memory_seconds = 1
  lay_wall_across(edit world, 255)
  run(edit world, 2)
  expect journey_of(world, 1) == trip
}

test "a journey gives the lowest and highest memory that it has had" {
  var world = World.under_way(:bare, 4)
  draw_square(edit world, 60, 95)
  for seconds in [F32(3), 1, 7, 2] {
    world.memory_seconds = seconds
    world.step()
  }

  expect journey_of(world, 1).memory == MemoryRange { lowest: 1, highest: 7 }
}

test "each half of a gnawed cracker begins its own journey, and a small one ends as eaten" {
  set_time_limit(3m)
  var world = World.under_way(:bare, 4)
  lay_wall_across(edit world, 255)
  tap(edit world, :cracker, 230, 95)
  run_until_ended(edit world, 1)
  expect journey_of(world, 1).ending?.outcome == :gnawed
  expect world.logbook.newest_first() == [3, 2, 1]
  for number in [2, 3] {
    half = journey_of(world, number)
    expect half.origin == :half_of(1) and half.age == 0 and half.flavor == 0
  }

  smaller = [2, 3].min_by(number => journey_of(world, number).first().shape.points.size) else 0
  run_until_ended(edit world, smaller)
  expect journey_of(world, smaller).ending?.outcome == :eaten and world.delivered == 0
}

test "the logbook keeps every journey under way, and the 30 that ended last" {
  set_time_limit(3m)
  var world = World.under_way(:bare, 4)
  draw_square(edit world, 60, 95)
  for _ in 0..31 {
    draw_square(edit world, 230, 95)
    tap(edit world, :erase, 230, 95)
  }

  expect world.logbook.newest_first() == List.filled_by(30, k => 32 - k) + [1]
  expect journey_of(world, 32).ending?.outcome == :erased and world.logbook.find(2) is none

  // The oldest journey is now the one that ended last.
  tap(edit world, :erase, 60, 95)
  expect world.logbook.newest_first() == List.filled_by(29, k => 32 - k) + [1]
}

test "a scene opens with its journeys ten seconds old" {
  world = World.under_way(:piano, 5)
  expect world.logbook.newest_first() == [1]
  expect journey_of(world, 1).age == 600 and journey_of(world, 1).ending is none
}

test "a journey that's tried again meets today's walls and today's memory" {
  set_time_limit(3m)
  var world = World.under_way(:bare, 4)
  draw_square(edit world, 230, 95)
  run_until_ended(edit world, 1)
  lay_wall_across(edit world, 255)
  world.memory_seconds = 5
  crackers.try_again(edit world, 1)
  run_until_ended(edit world, 2)

  (earlier, again) = (journey_of(world, 1), journey_of(world, 2))
  expect again.origin == :again_of(1) and again.first().pose == earlier.first().pose
  expect again.ending?.outcome == :gnawed and again.age > 70 * 60 and world.delivered == 1
  expect again.memory == MemoryRange { lowest: 5, highest: 5 }
  expect [3, 4].all(number => journey_of(world, number).origin == :half_of(2))
}

test "a cracker that fell by itself is tried again with its own shape, size, place and angle" {
  var world = World.under_way(:piano, 5)
  earlier = journey_of(world, 1)
  expect earlier.first().pose.facing != vec2(1, 0)
  crackers.try_again(edit world, 1)

  load = world.yard.loads[1]
  expect load.shape == world.yard.loads[0].shape and load.pose == earlier.first().pose
  expect world.hauls[1].flavor == world.hauls[0].flavor and journey_of(world, 1) == earlier
}

test "a cracker that's tried again lands clear of a pebble, and makes no row if it's refused" {
  set_time_limit(3m)
  var world = World.under_way(:bare, 4)
  draw_square(edit world, 230, 95)
  tap(edit world, :erase, 230, 95)
  tap(edit world, :pebble, 230, 95)
  crackers.try_again(edit world, 1)
  load = copy world.yard.loads[0]
  expect 15 < (load.pose.center - vec2(230, 95)).length() < 30
  expect not load.covers(vec2(230, 95)) and journey_of(world, 2).first().pose == load.pose

  for k in 0..15 {
    draw_square(edit world, F32(20 + k % 5 * 35), F32(30 + k / 5 * 60))
  }

  expect crackers.try_again(edit world, 1) fails Refusal.too_many_crackers
  expect world.logbook.newest_first().size == 17
}

test "a cracker that's tried again is refused if it has no room" {
  var world = World.under_way(:bare, 4)
  draw_square(edit world, 100, 95)
  tap(edit world, :erase, 100, 95)
  for x in [F32(88), 112] { lay_wall_across(edit world, x) }
  expect crackers.try_again(edit world, 1) fails Refusal.no_room
  expect world.logbook.newest_first() == [1] and world.yard.loads.is_empty()
}
