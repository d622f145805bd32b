test "a place gives up its best singer if another place needs him more" {
  points: Points = [
    [90, 80, 0, 0, 0],
    [85, 10, 0, 0, 0],
    [0, 0, 0, 0, 50],
    [0, 0, 50, 0, 0],
    [0, 0, 0, 50, 0],
  ]
  expect best_casting(points) == [:benji, :ash, :eli, :cruz, :dex]
  expect total(points, best_casting(points)) == 315
}

test "a singer who is best everywhere still fills only one place" {
  points: Points = [[0, 0, 99, 0, 0]; 5]
  expect best_casting(points).count(singer => singer == :cruz) == 1
}
