// These change the way home while a crew is stuck. Places are in millimeters.
import shading { Vec2, direction, vec2 }
import ../bakery/dough
import ../bakery/recipes { Recipe }
import ../bakery/shape { Pose, Shape }
import ../testing/twins { twin_of_chosen }
import ./dice { Dice }
import ./helpers {
  drag, draw_square, lay_wall_across, run, run_until_ended, seat_twenty, tap, use_tool,
}
import ./mood { Mood }
import ./stroke { Tool }
import ./undoing { undo }
import ./world { World }

test "a door or an erasing that's undone at once changes no journey" {
  set_time_limit(3m)
  var world = twin_of_chosen(:trap)
  run(edit world, 40)
  var twin = copy world
  (tool, times) = each((Tool.door, 1), (Tool.door, 3), (Tool.erase, 1))
  for _ in 0..times {
    tap(edit world, tool, 211, 85)
    expect world.yard.obstacles != twin.yard.obstacles
    undo(edit world)
  }

  run(edit world, 100)
  run(edit twin, 100)
  trip = world.logbook.find(1) else panic("the first cracker has a journey")
  expect trip.spent_while(:discovering) == 0
  expect trip.ending?.outcome == :gnawed and ticks.in_seconds(trip.age) == "87.2 s"
  expect world.logbook == twin.logbook
}

// The load is at (100, 95), and only moves when a test carries it.
fn world_with_a_crew(cracker: Shape = Recipe.round.bake()) -> World {
  var world = World(:bare, 1)
  expect world.add_load(Frozen.of(cracker), Pose { center: vec2(100, 95) }) == 0
  seat_twenty(edit world.roster)
  world
}

// One tick passes, in which the load moves by `step`.
fn carry_by(edit world: World, step: Vec2) {
  center = world.yard.loads[0].pose.center + step
  expect world.yard.carry(0, Pose { center }, world.roster)
  world.hauls[0].step(
    world.yard.loads[0],
    world.roster,
    world.home.walk_from(center),
    world.yard.obstacles,
  )
}

// The load is carried to `x`, and then stands there for some ticks.
fn mood_after(edit world: World, x: F32, pause: Int) -> Mood {
  while world.yard.loads[0].pose.center.x != x {
    carry_by(edit world, vec2((x - world.yard.loads[0].pose.center.x).clamp(-0.5, 0.5), 0))
  }

  for _ in 0..pause { carry_by(edit world, Vec2.zero()) }
  world.hauls[0].mood
}

// The strokes are between the crew and the nest, and never shut it in.
test "whatever is built, a crew finds a way only by getting farther than it has been" (
  tool: Tool,
  x: u8,
  top: u8,
  bottom: u8,
) {
  var world = world_with_a_crew()
  expect mood_after(edit world, 100, 1) == :lost and mood_after(edit world, 40, 8 * 60) == :lost
  across = 200 + F32(x) / 8
  path = [vec2(across, 30 + F32(top) / 2), vec2(across, 30 + F32(bottom) / 2)]
  use_tool(edit world, tool, path) catch :no_wall {}

  expect mood_after(edit world, 100, 1) == :lost
  expect mood_after(edit world, 130, 1) == :discovering
}

test "a door is a discovery once a walled-in crew makes for it, and not when it's cut" {
  var world = world_with_a_crew()
  expect mood_after(edit world, 100, 1) == :lost
  lay_wall_across(edit world, 150)
  expect mood_after(edit world, 100, 8 * 60) == :lost

  tap(edit world, :door, 150, 95)
  expect mood_after(edit world, 100, 1) == :lost
  expect mood_after(edit world, 115, 1) == :discovering
}

// The way home is round a wall at x = 200. The crew has been to x = 100, and has long been at `x`.
fn stuck_at(x: F32) -> World {
  var world = world_with_a_crew()
  drag(edit world, :wall, vec2(200, 30), vec2(200, 195))
  expect mood_after(edit world, 100, 1) == :lost and mood_after(edit world, x, 8 * 60) == :lost
  world
}

// Any stroke but a cracker's, on or near that wall. It may shut off the nest, or be refused.
fn scrawl(edit world: World, edit dice: Dice) {
  tool = Tool.all[dice.between(1, 5).to_int_clamped(1, 4)]
  x: F32 = if dice.chance(0.7) { 200 } else { dice.between(180, 240) }
  path = [vec2(x, dice.between(-30, 120)), vec2(x, dice.between(30, 210))]
  use_tool(edit world, tool, path) catch _ {}
}

// How far east the load has to be carried for its crew to find a way.
fn place_of_discovery(take world: World) -> F32 {
  while world.hauls[0].mood != :discovering { carry_by(edit world, vec2(0.25, 0)) }
  world.yard.loads[0].pose.center.x
}

test "strokes that are undone leave a crew that got no nearer meanwhile just as far to go" {
  set_time_limit(3m)
  var dice = Dice(each(0..300))
  var world = stuck_at(dice.between(60, 108).round())
  (wanted, does_time_pass) = (place_of_discovery(world), dice.chance(0.6))
  for _ in 0..dice.between(1, 4).to_int_clamped() {
    scrawl(edit world, edit dice)
    if does_time_pass { _ = mood_after(edit world, dice.between(60, 108).round(), 1) }
  }

  while world.history.changes.size > 1 { undo(edit world) }
  if does_time_pass and world.hauls[0].progress.stalled < 8 * 60 { return }
  expect place_of_discovery(world) == wanted
}

test "a crew gains nothing by a short cut that's walled up again, or a detour that's rubbed out" {
  var world = stuck_at(F32(each(60, 80, 100)))
  wanted = place_of_discovery(world)
  (first, second, x) = each((Tool.door, Tool.wall, F32(200)), (Tool.wall, Tool.erase, F32(150)))
  for tool in [first, second] {
    drag(edit world, tool, vec2(x, 40), vec2(x, 150))
    for _ in 0..60 { carry_by(edit world, Vec2.zero()) }
  }

  expect place_of_discovery(world).is_near(wanted, 1)
}

test "a detour that's left standing isn't held against a crew, even if it doubles back" {
  var world = stuck_at(100)
  hook = [vec2(70, 60), vec2(130, 60), vec2(130, 130), vec2(70, 130)]
  use_tool(edit world, :wall, hook)
  expect mood_after(edit world, 94, 1) == :lost and mood_after(edit world, 70, 1) == :discovering
}

test "a crew that has strayed finds a way soon after it makes for a short cut" {
  var world = stuck_at(50)
  drag(edit world, :erase, vec2(200, 20), vec2(200, 190))
  expect mood_after(edit world, 58, 1) == :lost and mood_after(edit world, 66, 1) == :discovering
}

test "travel while the nest is walled off doesn't become a discovery when the wall is undone" {
  var world = stuck_at(100)
  lay_wall_across(edit world, 240)
  expect mood_after(edit world, 130, 1) == :lost
  undo(edit world)
  expect mood_after(edit world, 135, 1) == :lost and mood_after(edit world, 155, 1) == :discovering
}

test "a pebble in the hollow of a cracker, right on its center, is no discovery" {
  curl = dough.bake(List.filled_by(41, k => vec2(100, 95) + direction(1 + F32(k) * 0.1) * 28))
  var world = world_with_a_crew(cracker: Shape(curl))
  expect mood_after(edit world, 100, 8 * 60) == :lost
  drag(edit world, :pebble, vec2(100, 95), vec2(100, 99))
  expect mood_after(edit world, 90, 1) == :lost
}

test "while the nest is walled off, a crew gives up after 70 seconds, however far it has come" {
  set_time_limit(3m)
  var world = twin_of_chosen(:bare)
  lay_wall_across(edit world, 255)
  draw_square(edit world, 20, 95)
  run_until_ended(edit world, 1)

  trip = world.logbook.find(1) else panic("the square has a journey")
  expect trip.snapshots.any(seen => seen.pose.center.x > 220)
  expect trip.ending?.outcome == :gnawed and 70 * 60 <= trip.age <= 75 * 60
  expect trip.spent_while(:discovering) == 0
}
