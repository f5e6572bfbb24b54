import ./helpers { small_hall }

test "an arrow points from the watcher to the seat that they watch" {
  hall = small_hall()

  // B is below you and to your right, and C is to the right of B.
  expect (sightline(hall, 3, 0).degrees + 120.0).abs() < 2.0
  expect sightline(hall, 3, 4).degrees == 0.0 and sightline(hall, 4, 3).degrees == 180.0
  expect sightline(hall, 3, 4).tip.x > sightline(hall, 4, 3).tip.x
}

test "the arrows of two guests who watch each other don't overlap" {
  hall = small_hall()
  expect (sightline(hall, 3, 4).tip.y - sightline(hall, 4, 3).tip.y).abs() == 12.0
}
