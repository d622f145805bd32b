test "a seed always gives the same routine, and another seed gives another" {
  expect compose(7, 2, 1) == compose(7, 2, 1)
  expect compose(7, 2, 1).solution != compose(8, 2, 1).solution
}

test "the poses are different shapes, on the first beats of bars" {
  for seed in 0..6 {
    poses = compose(seed, 3, 1).poses
    expect Set.of(poses.map(pose => pose.shape)).size == 3
    expect poses.all(pose => pose.beat % 4 == 0)
  }
}

test "the search finds poses that look like their names" {
  // A release that's picked at random is typically over a meter out.
  for seed in 0..4 { expect roughness(compose(seed, 2, 6)) <= 30 }
}
