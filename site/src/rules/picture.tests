fn row(xs: [i16; 5]) -> Formation {
  var spots = [Spot { x: 0, y: 0 }; 5]
  for i, x in xs { spots[i] = Spot { x, y: 300 } }
  spots
}

const line = row([-400, -200, 0, 200, 400])

test "the points are full up to the mark's edge, and then fall away" {
  place = Spot { x: 0, y: 300 }
  expect points_for(place, Spot { x: 15, y: 320 }) == 10_000
  expect points_for(place, Spot { x: 26, y: 300 }) == 9896
  expect points_for(place, Spot { x: 0, y: 200 }) == 3432
}

test "it doesn't matter which singer is in which place" {
  picture = Picture(line, row([400, 0, -400, 200, -200]))
  expect picture.casting == [:cruz, :eli, :benji, :dex, :ash]
  expect picture.score == 100
}

test "one singer who is a meter out costs 14 points" {
  expect Picture(line, row([-400, -200, 0, 200, 500])).score == 86
}

test "a single centimeter outside a mark isn't rounded up to perfect" {
  expect Picture(line, row([-400, -200, 0, 200, 426])).score == 99
}

test "five singers on one mark only fill that mark once" {
  // The four others earn 1,106 points at two meters and 298 at four.
  expect Picture(line, row([0, 0, 0, 0, 0])).score == 25
}
