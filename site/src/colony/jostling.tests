import shading { vec2 }

fn scout(x: F32, y: F32) -> Ant {
  var walker = Ant(vec2(1, 0), 0)
  walker.shift_to(vec2(x, y))
  walker.errand = :scouting
  walker
}

test "ants that touch are pushed apart, and others are left alone" {
  expect nudges([scout(11, 10), scout(10.5, 40), scout(10, 10)])
    == [vec2(0.25, 0), vec2(0, 0), vec2(-0.25, 0)]
}
