import shading { Vec2, vec2 }
import ./helpers { draw_square, lay_wall_across, run, run_until_ended, tap }
import ./world { World }

const playing = Pace { is_paused: false }

fn watch(world: World, number: Int) -> Replay {
  world.replay_of(number) else panic("it isn't in the logbook")
}

fn is_near(at: Vec2, x: F32, y: F32) -> Bool { (at - vec2(x, y)).length() < 0.5 }

test "a replay has all of its chalk after the world's has faded, and no wall that came later" {
  set_time_limit(2m)
  var world = World.under_way(:bare, 4)
  draw_square(edit world, 230, 95)
  run_until_ended(edit world, 1)
  run(edit world, 60)
  lay_wall_across(edit world, 255)
  expect world.trails.size == 0 and world.replay_of(2) is none

  var replay = watch(world, 1)
  marks = replay.chalk().marks
  expect replay.snapshot().obstacles.is_empty() and replay.age() == replay.journey.age
  expect is_near(marks[0].pose.center, 230, 95)
  expect (marks[marks.size - 1].pose.center - vec2(288, 95)).length() < 18
  expect replay.snapshot().carriers.size >= 11

  replay.seek(0)
  expect is_near(replay.snapshot().pose.center, 230, 95) and replay.age() == 0
  expect replay.snapshot().carriers.is_empty() and replay.chalk().marks.is_empty()
}

test "a replay has a pebble only from when it was set down" {
  var world = World.under_way(:bare, 4)
  draw_square(edit world, 60, 95)
  run(edit world, 5)
  tap(edit world, :pebble, 150, 30)
  run(edit world, 5)

  var replay = watch(world, 1)
  for (moment, age, pebbles) in [(20, 240, 0), (25, 300, 0), (26, 312, 1), (30, 360, 1)] {
    replay.seek(moment)
    expect replay.age() == age and replay.snapshot().obstacles.size == pebbles
  }
}

test "what's done while time stands still is replayed in the order that it was done" {
  var world = World.under_way(:bare, 4)
  draw_square(edit world, 230, 95)
  lay_wall_across(edit world, 100)
  expect watch(world, 1).snapshot().obstacles.size == 1

  tap(edit world, :erase, 230, 95)
  tap(edit world, :pebble, 230, 95)
  var replay = watch(world, 1)
  expect replay.age() == 0 and replay.snapshot().obstacles.size == 1
  replay.seek(0)
  expect replay.snapshot().obstacles.is_empty()
}

test "a replay opens paused at its end, plays from the start in the world's time, and stops" {
  var world = World.under_way(:bare, 4)
  draw_square(edit world, 60, 95)
  for _ in 0..63 { world.step() }

  var replay = watch(world, 1)
  replay.advance(1)
  expect replay.pace.is_paused and replay.age() == 63

  replay.set_pace(playing)
  var ages = [replay.age()] + List<Ticks>()
  for seconds in [0.19, 0.02, 0.5, 0.3, 0.03] {
    replay.advance(seconds)
    ages.push(replay.age())
  }

  expect ages == [0, 0, 12, 36, 60, 60] and not replay.pace.is_paused
  replay.advance(0.02)
  expect replay.pace.is_paused and replay.age() == 63

  // From anywhere else, Play goes on from there.
  replay.seek(2)
  replay.set_pace(playing)
  expect replay.age() == 24 and not replay.pace.is_paused
}

test "Play starts over from either of two moments that are both at the end" {
  var world = World.under_way(:bare, 4)
  draw_square(edit world, 60, 95)
  run(edit world, 1)

  var replay = watch(world, 1)
  replay.seek(each(5, 6))
  expect replay.age() == 60
  replay.set_pace(playing)
  expect replay.age() == 0 and not replay.pace.is_paused
}
