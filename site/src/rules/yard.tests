import shading { vec2 }
import ./roster { Grip }

// It's 24 mm on a side, and takes ten ants to move.
fn square() -> Frozen<Shape> {
  Frozen.of(Shape([vec2(0, 0), vec2(24, 0), vec2(24, 24), vec2(0, 24)]))
}

fn at(x: F32) -> Pose { Pose { center: vec2(x, 50) } }

fn post(x: F32) -> Obstacle {
  Obstacle { material: :wall, discs: [Disc.near(vec2(x, 50), 2)] }
}

fn crew_of(ants: Size, load: LoadId) -> Roster {
  var crew = Roster(ants)
  for ant in 0..ants {
    _ = crew.take_hold(ant, Grip { load, place: ant }, vec2(1, 0), 0)
  }

  crew
}

test "nine ants can't move a load that needs ten, and nor can ten on another load" {
  var yard = Yard()
  expect yard.drop(square(), at(50)) == 0
  expect not yard.carry(0, at(50.5), crew_of(9, 0))
  expect not yard.carry(0, at(50.5), crew_of(10, 1))
  expect yard.carry(0, at(50.5), crew_of(10, 0))
  expect yard.loads[0].pose == at(50.5)
}

test "a tenth ant makes up the quorum at the square's last grip, but not at one past it" {
  var yard = Yard(), crew = crew_of(10, 0)
  expect yard.drop(square(), at(50)) == 0
  place = each(31, 32)
  crew.let_go(9)
  expect crew.take_hold(9, Grip { load: 0, place }, vec2(1, 0), 0)
  expect yard.carry(0, at(50.5), crew) == (place == 31)
}

test "the crew of a load that has gone can't move the one that takes its place" {
  var yard = Yard()
  expect yard.drop(square(), at(50)) == 0
  _ = yard.remove_load(0)
  expect yard.drop(square(), at(50)) == 1
  expect not yard.carry(0, at(50.5), crew_of(10, 0))
}

test "a load stops short of a wall, and can't jump it" {
  var yard = Yard()
  expect yard.build(post(65)) and yard.drop(square(), at(50)) == 0
  expect yard.carry(0, at(50.6), crew_of(10, 0))
  expect not yard.carry(0, at(50.7), crew_of(10, 0))
  expect not yard.carry(0, at(90), crew_of(10, 0))
}

test "a load can't be pushed or dropped against another, but can be carried away from it" {
  var yard = Yard()
  expect yard.drop(square(), at(50)) == 0
  expect yard.drop(square(), at(each(60, 75.4))) is none
  expect yard.drop(square(), at(76)) == 1
  expect yard.carry(0, at(50.4), crew_of(10, 0))
  expect not yard.carry(0, at(50.6), crew_of(10, 0))
  expect yard.carry(0, at(50), crew_of(10, 0))
}

test "a load can't be dropped on a post, around one, or over the edge of the slab" {
  var yard = Yard()
  expect yard.build(post(100))
  expect yard.drop(square(), at(each(88, 100, 11, 309))) is none
}

test "a post can't be built on a load's rim or in its middle" {
  var yard = Yard()
  expect yard.drop(square(), at(50)) == 0
  expect not yard.build(post(each(50, 62)))
}

test "posts are put back only once no load lies on any of them, or around one" {
  var yard = Yard()
  expect yard.build(post(200)) and yard.build(post(each(50, 62)))
  earlier = copy yard.obstacles
  for which in [1, 0] { _ = yard.demolish(which) }
  expect yard.drop(square(), at(50)) == 0
  expect not yard.restore(earlier) and yard.obstacles.is_empty()

  _ = yard.remove_load(0)
  expect yard.drop(square(), at(100)) == 1
  expect yard.restore(earlier) and yard.obstacles == earlier
}
