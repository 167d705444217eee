// These run the whole world, and watch it for anything that breaks a rule. They measure for
// themselves, and don't ask the yard or the roster whether all is well.
import shading { Vec2, vec2 }
import ../bakery/outline
import ../rules/roster { Grip }
import ../rules/yard { Load }
import ./dice { Dice }
import ./scenes { Scene }
import ./tools { Stroke, Tool }
import ./world { World }

// Runs for some seconds. Moves and memories are checked at each tick, and the rest once a second.
fn run_checked(edit world: World, seconds: Int) {
  for _ in 0..seconds {
    for _ in 0..60 { step_checked(edit world) }
    expect_one_ant_to_a_grip(world)
    for load in world.yard.loads { expect_nothing_in_the_way(load, world) }
  }
}

fn step_checked(edit world: World) {
  poses = Map.of(world.yard.loads, load => (load.id, load.pose))
  memories = world.roster.holds.map(hold => hold?.memory)
  world.step()

  for load in world.yard.loads {
    has_moved = poses.get(load.id) is some(pose) and pose != load.pose
    expect not has_moved or world.crew_of(load.id).size >= load.shape.quorum
  }

  for id, hold in world.roster.holds {
    if hold?.memory is some(left) and left > 0 { expect left == (memories[id] else 180) - 1 }
  }
}

fn expect_one_ant_to_a_grip(world: World) {
  grips = world.roster.holds.filter_map(hold => hold?.grip)
  expect Set.of(grips).size == grips.size

  for id, entry in world.roster.holds {
    grip = entry?.grip else continue
    load =
      world.yard.loads.first_where(load => load.id == grip.load) else panic("its load has gone")
    expect (world.ants[id].at - load.handle(grip.place).at).length() < 3.5
  }
}

fn expect_nothing_in_the_way(load: Load, world: World) {
  rim = load.shape.points.map(point => load.pose.place(point))
  for disc in world.yard.obstacles.flat_map(obstacle => obstacle.discs) {
    center = disc.center.in_mm()
    if (center - load.pose.center).length() > load.shape.reach + disc.radius_in_mm() { continue }
    expect not outline.encloses(rim, center)
    expect rim.all(point => (point - center).length() > disc.radius_in_mm())
  }

  for other in world.yard.loads {
    expect other.id == load.id or not rim.any(point => other.covers(point))
  }
}

test "every scene keeps the rules for three minutes, and gets crackers home" {
  set_time_limit(3m)
  var world = World.under_way(each(Scene.garden, :slit, :trap, :piano, :zigzag), 5)
  run_checked(edit world, 180)
  expect world.delivered >= 2
}

data Scrawl { tool: Tool, first: (u8, u8), rest: List<(u8, u8)> }
type Scrawls = List<Scrawl> where it.size <= 10

// These places run a little way off the slab on every side.
fn place_of(spot: (u8, u8)) -> Vec2 { vec2(F32(spot.0 *% 37) * 1.4, F32(spot.1 *% 91) * 0.9) - 20 }

test "the rules hold whatever the viewer draws" (scrawls: Scrawls) {
  set_time_limit(3m)
  var world = World.under_way(:garden, scrawls.size)
  for scrawl in scrawls {
    path = ([scrawl.first] + scrawl.rest).map(place_of)
    tools.apply(edit world, Stroke { tool: scrawl.tool, path }) catch _ {}
    run_checked(edit world, 1)
  }
}

test "sixteen crackers jammed against a solid wall stay apart, and no cracker or ant gets through" {
  set_time_limit(3m)
  var world = World.under_way(:bare, 1)
  tools.apply(edit world, Stroke { tool: :wall, path: [vec2(240, -5), vec2(240, 195)] })
  for k in 0..16 {
    tools.apply(edit world, Stroke { tool: :cracker, path: [vec2(F32(80 + k * 9), 95)] })
  }

  run_checked(edit world, 1)
  shut_out = world.ants.count(ant => ant.at.x < 240)

  run_checked(edit world, 150)
  expect world.delivered == 0 and world.yard.loads.all(load => load.pose.center.x < 240)
  expect world.ants.count(ant => ant.at.x < 240) == shut_out
}

// With each of these seeds, a crew used to shove a fresh half into its neighbor.
test "jagged crackers that are gnawed up behind a slanting wall stay apart" {
  set_time_limit(3m)
  seed = each(20, 36)
  var world = World.under_way(:bare, seed), dice = Dice(seed)
  wall = [vec2(dice.between(200, 250), -5), vec2(dice.between(200, 250), 195)]
  tools.apply(edit world, Stroke { tool: :wall, path: wall })
  for _ in 0..10 {
    middle = vec2(dice.between(140, 190), dice.between(30, 160))
    path = List.filled_by(6, _ => middle + vec2(dice.between(-20, 20), dice.between(-20, 20)))
    tools.apply(edit world, Stroke { tool: :cracker, path }) catch :no_room {}
  }

  run_checked(edit world, 110)
  expect world.yard.loads.size > 10 and world.delivered == 0
}
