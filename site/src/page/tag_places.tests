const phone = (390, 550)
const text = "needs 11 more ants"

test "a tag stays over its cracker where it has room, and goes under one that's at the top" {
  middling = Anchor { x: 200, top: 100, bottom: 200 }
  expect readable(middling, text, phone, []) == over(middling, text)
  expect readable(Anchor { x: 200, top: 8, bottom: 108 }, text, phone, []).y == 132
}

type Spots = List<(u8, u8, u8)> where it.size <= 8

test "tags are in the window, and clear of the legend, the buttons and each other" (spots: Spots) {
  var taken = List<Place>()
  for (across, down, reach) in spots {
    (x, y) = (Int(across) * 390 / 255, Int(down) * 550 / 255)
    place = readable(
      Anchor { x, top: y - Int(reach) * 3, bottom: y + Int(reach) * 3 },
      text,
      phone,
      taken,
    )
    expect 84 <= place.x <= 390 - 84 and 28 + 24 <= place.y <= 550 - 44
    expect taken.all(other => (other.x - place.x).abs() >= 168 or (other.y - place.y).abs() >= 24)
    taken.push(place)
  }
}
