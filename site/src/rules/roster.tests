import shading { vec2 }

const east = vec2(1, 0)
const front = Grip { load: 7, place: 0 }

test "of several ants that reach for one grip in the same tick, only the first gets it" {
  var roster = Roster(3)
  expect roster.take_hold(1, front, east, 5)
  expect not roster.take_hold(0, front, east, 5)
  expect not roster.take_hold(2, front, east, 5)
  expect roster.crew_size(7, 2) == 1

  roster.let_go(1)
  expect roster.take_hold(2, front, east, 5)
}

test "a crew is only the ants on that load" {
  var roster = Roster(4)
  expect roster.take_hold(0, front, east, 5)
  expect roster.take_hold(1, Grip { load: 7, place: 1 }, east, 5)
  expect roster.take_hold(2, Grip { load: 8, place: 0 }, east, 5)
  expect (roster.crew_size(7, 2), roster.crew_size(8, 2), roster.crew_size(9, 2)) == (2, 1, 0)
}

test "a carrier forgets the way, and can't learn it again without letting go" {
  var roster = Roster(1)
  expect roster.take_hold(0, front, east, 2)
  roster.fade_memories()
  expect roster.holds[0]?.recall() == east
  roster.fade_memories()
  expect not roster.take_hold(0, Grip { load: 7, place: 1 }, east, 2)
  expect roster.holds[0] is some(hold) and hold.recall() is none
}
