expect [0, 64, 65, 84, 85, 99, 100].map(score => disc_for(score)?.label else "none")
  == ["none", "none", "Silver", "Silver", "Gold", "Gold", "Platinum"]

test "the tour picks up at the first song that has no disc" {
  var career = Career()
  career.record(:tour(:step_up), 70)
  career.record(:tour(:valerie), 64)
  career.record(:tour(:closer), 100)
  expect career.next_song() == :tour(:valerie)
  for track in Track.all { career.record(:tour(track), 65) }
  expect career.next_song() == :encore(1) and career.best(:tour(:closer)) == 100
}
