// These run the whole world, and watch it for anything that breaks a rule. They measure for
// themselves, and don't ask the yard or the roster whether all is well.
import shading { vec2 }
import ../bakery/outline
import ../bakery/recipes { Recipe }
import ../bakery/shape { Pose }
import ../rules/roster { Grip }
import ../rules/yard { Load }
import ./carrying
import ./crackers
import ./dice { Dice }
import ./helpers { drag, lay_wall_across, tap, use_tool }
import ./random_viewer { Ground, Scrawl }
import ./scenes { Scene }
import ./undoing
import ./world { World }

// Runs for some seconds. Moves and memories are checked at each tick, and the rest once a second.
fn run_checked(edit world: World, seconds: Int) {
  for _ in 0..seconds {
    for _ in 0..60 { step_checked(edit world) }
    expect_one_ant_to_a_grip(world)
    expect_ants_on_open_ground(world)
    for load in world.yard.loads { expect_nothing_in_the_way(load, world) }
  }
}

fn step_checked(edit world: World) {
  poses = Map.of(world.yard.loads, load => (load.id, load.pose))
  memories = world.roster.holds.map(hold => hold?.memory)
  world.step()

  for load in world.yard.loads {
    has_moved = poses.get(load.id) is some(pose) and pose != load.pose
    expect not has_moved or world.crew_of(load.id).size >= load.shape.quorum
  }

  for id, hold in world.roster.holds {
    if hold?.memory is some(left) and left > 0 { expect left == (memories[id] else 180) - 1 }
  }
}

fn expect_one_ant_to_a_grip(world: World) {
  grips = world.roster.holds.filter_map(hold => hold?.grip)
  expect Set.of(grips).size == grips.size

  for id, entry in world.roster.holds {
    grip = entry?.grip else continue
    load =
      world.yard.loads.first_where(load => load.id == grip.load) else panic("its load has gone")
    expect (world.ants[id].at - load.handle(grip.place).at).length() < 3.5
  }
}

// Ants go by a coarse map, so one may brush half a millimeter into a wall.
fn expect_ants_on_open_ground(world: World) {
  discs = world.yard.obstacles
    .flat_map(obstacle => obstacle.discs)
    .map(disc => (disc.center.in_mm(), disc.radius_in_mm() - 0.5))
  for id, ant in world.ants {
    expect 0 <= ant.at.x <= 320 and 0 <= ant.at.y <= 190
    if world.roster.holds[id] is not none { continue }
    expect discs.all(
      ((center, radius)) => (ant.at.x - center.x).abs() > radius
        or (ant.at - center).length() > radius
    )
  }
}

fn expect_nothing_in_the_way(load: Load, world: World) {
  rim = load.shape.points.map(point => load.pose.place(point))
  for disc in world.yard.obstacles.flat_map(obstacle => obstacle.discs) {
    center = disc.center.in_mm()
    if (center - load.pose.center).length() > load.shape.reach + disc.radius_in_mm() { continue }
    expect not outline.encloses(rim, center)
    expect rim.all(point => (point - center).length() > disc.radius_in_mm())
  }

  for other in world.yard.loads {
    expect other.id == load.id or not rim.any(point => other.covers(point))
  }
}

test "every scene keeps the rules for three minutes, and gets crackers home" {
  set_time_limit(3m)
  var world = World.under_way(each(Scene.garden, :slit, :trap, :piano, :zigzag), 5)
  run_checked(edit world, 180)
  expect world.delivered >= 2
}

type Scrawls = List<Scrawl> where it.size <= 10

// It runs a little way off the slab on every side.
const everywhere = Ground { top_left: vec2(-20, -20), spacing: vec2(1.4, 0.9) }

test "the rules hold whatever the viewer draws, and then undoes" (scrawls: Scrawls) {
  set_time_limit(3m)
  var world = World.under_way(:garden, scrawls.size)
  for scrawl in scrawls {
    scrawl.make(edit world, everywhere)
    expect_ants_on_open_ground(world)
    run_checked(edit world, 1)
  }

  for _ in 0..world.history.changes.size {
    undoing.undo(edit world) catch :cracker_in_the_way {}
    expect_ants_on_open_ground(world)
    run_checked(edit world, 1)
  }
}

// Every two seconds, the wall comes back if it can, and is rubbed out again.
test "the rules hold while an erased wall keeps coming back among crews and ants" {
  set_time_limit(3m)
  var world = World.under_way(:bare, each(1, 2)), refusals = 0
  lay_wall_across(edit world, 200)
  for y in [F32(50), 140] { tap(edit world, :cracker, 150, y) }

  for _ in 0..30 {
    if not world.yard.obstacles.is_empty() {
      drag(edit world, :erase, vec2(200, -5), vec2(200, 195))
    }

    run_checked(edit world, 1)
    undoing.undo(edit world) catch :cracker_in_the_way { refusals += 1 }
    expect_ants_on_open_ground(world)
    run_checked(edit world, 1)
  }

  expect 0 < refusals < 30 and world.delivered == 2
}

test "sixteen crackers jammed against a solid wall stay apart, and no cracker or ant gets through" {
  set_time_limit(3m)
  var world = World.under_way(:bare, 1)
  lay_wall_across(edit world, 240)
  for k in 0..16 { tap(edit world, :cracker, F32(80 + k * 9), 95) }

  run_checked(edit world, 1)
  shut_out = world.ants.count(ant => ant.at.x < 240)

  run_checked(edit world, 150)
  expect world.delivered == 0 and world.yard.loads.all(load => load.pose.center.x < 240)
  expect world.ants.count(ant => ant.at.x < 240) == shut_out
}

test "crackers that are tried again keep the rules, even where a wall now stands on their spot" {
  set_time_limit(3m)
  var world = World.under_way(:garden, 3)
  spots = [1, 2].filter_map(number => world.logbook.find(number)?.first().pose.center)
  use_tool(edit world, :wall, spots)
  for number in [1, 2, 3, 4, 5, 1, 6] {
    crackers.try_again(edit world, number)
    run_checked(edit world, 3)
  }

  expect world.logbook.find(12)?.origin == :again_of(6)
}

// With each of these seeds, a crew used to shove a fresh half into its neighbor.
test "jagged crackers that are gnawed up behind a slanting wall stay apart" {
  set_time_limit(3m)
  seed = each(20, 36)
  var world = World.under_way(:bare, seed), dice = Dice(seed)
  wall = [vec2(dice.between(200, 250), -5), vec2(dice.between(200, 250), 195)]
  use_tool(edit world, :wall, wall)
  for _ in 0..10 {
    middle = vec2(dice.between(140, 190), dice.between(30, 160))
    path = List.filled_by(6, _ => middle + vec2(dice.between(-20, 20), dice.between(-20, 20)))
    use_tool(edit world, :cracker, path) catch :no_room {}
  }

  run_checked(edit world, 110)
  expect world.yard.loads.size > 10 and world.delivered == 0
}

test "a wall along any edge throws no ant off the slab" {
  set_time_limit(3m)
  var world = World.under_way(:bare, 1)
  run_checked(edit world, 5)
  path = each(
    [vec2(10, 188), vec2(310, 188)],
    [vec2(10, 2), vec2(310, 2)],
    [vec2(2, 10), vec2(2, 180)],
    [vec2(318, 10), vec2(318, 180)],
  )
  use_tool(edit world, :wall, path)
  run_checked(edit world, 14)
}

test "ants that a pebble lands on come out beside it, and on their own side of a wall" {
  var world = World.under_way(:bare, 1)
  lay_wall_across(edit world, 100)
  before = world.ants.map(ant => ant.at)
  expect before.count(at => (at - vec2(84, 95)).length() < 20) >= 5

  drag(edit world, :pebble, vec2(84, 95), vec2(84, 115))
  expect_ants_on_open_ground(world)
  for id, ant in world.ants {
    expect (ant.at.x < 100) == (before[id].x < 100) and (ant.at - before[id]).length() < 30
    expect ant.at == before[id] or (before[id] - vec2(84, 95)).length() < 30
  }
}

test "an ant whose whole pen is bricked up turns up in the nest" {
  var world = World.under_way(:bare, 1)
  lay_wall_across(edit world, 6)
  world.ants[0].shift_to(vec2(2, 95))
  lay_wall_across(edit world, 2)
  expect world.ants[0].at == vec2(288, 95) and world.ants[0].errand == :indoors
}

// The wall is tried at each offset from the lines of the ants' map, which are 2 mm apart.
test "a carrier that lets go while it's pressed into a wall comes out on the side of its load" {
  set_time_limit(3m)
  var world = World(:bare, 1)
  x = 100 + F32(each(0..40)) / 20
  lay_wall_across(edit world, x)
  square = Recipe.square.bake()
  half_width = square.points.map(point => point.x).max() else 0
  expect world.add_load(Frozen.of(square), Pose { center: vec2(x - 2.81 - half_width, 95) }) == 0
  for id in 0..square.handles.size {
    expect world.roster.take_hold(id, Grip { load: 0, place: id }, vec2(1, 0), 0)
    world.ants[id].shift_to(world.yard.loads[0].handle(id).stance())
    carrying.let_go(edit world, id)
  }

  run_checked(edit world, 1)
  expect world.ants[..square.handles.size].all(ant => ant.at.x < x)
}
