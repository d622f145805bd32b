import ./band { release_of }

expect [0, 64, 65, 84, 85, 99, 100].map(score => disc_for(score)?.label else "none")
  == ["none", "none", "Silver", "Silver", "Gold", "Gold", "Platinum"]

test "the tour picks up at the first song that has no disc" {
  var career = Career()
  career.record(:tour(:step_up), 70)
  career.record(:tour(:valerie), 64)
  career.record(:tour(:closer), 100)
  expect career.next_song() == :tour(:valerie)
  for track in Track.all { career.record(:tour(track), 65) }
  expect career.next_song() == :encore(1) and career.best(:tour(:closer)) == 100
}

// `stet test --thorough` damages this sample.
test "a save is read as the career that it was, and written back the same" {
  text = `{"releases":{"encore-42":[{"rope":20,"pull":0},{"rope":34,"pull":25},`
    + `{"rope":38,"pull":25},{"rope":42,"pull":25},{"rope":55,"pull":60}]},"scores":{"halo":85}}`
  career = json.decode<Career>(text)
  expect career.release(:encore(42))
    == release_of([(20, 0), (34, 25), (38, 25), (42, 25), (55, 60)])
  expect career.disc(:tour(:halo)) == :gold and career.next_song() == :tour(:step_up)
  expect json.encode(career) == text
}

test "any career comes back from its save" (plays: [(Song, Release, Percent)]) {
  var career = Career()
  for (song, release, score) in plays {
    career.set_release(song, release)
    career.record(song, score)
  }

  expect json.decode<Career>(json.encode(career)) == career
}
