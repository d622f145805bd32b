import ./band { release_of }

expect [0, 64, 65, 84, 85, 99, 100].map(score => disc_for(score)?.label else "none")
  == ["none", "none", "Silver", "Silver", "Gold", "Gold", "Platinum"]

test "the tour picks up at the first song that has no disc" {
  var career = Career()
  career.record(:tour(:step_up), 70, opening_release, false)
  career.record(:tour(:valerie), 64, opening_release, false)
  career.record(:tour(:closer), 100, opening_release, false)
  expect career.next_song() == :tour(:valerie)
  for track in Track.all { career.record(:tour(track), 65, opening_release, false) }
  expect career.next_song() == :encore(1) and career.best(:tour(:closer)) == 100
}

test "the take is of the best score, and the latest of those that tie" {
  song = Song.tour(:halo)
  first = release_of([(20, 10); 5])
  worse = release_of([(30, 10); 5])
  tied = release_of([(40, 10); 5])
  var career = Career()
  career.record(song, 0, worse, false)
  expect career.best_take(song) == worse
  career.record(song, 70, first, false)
  career.record(song, 69, worse, false)
  expect career.best_take(song) == first
  career.record(song, 70, tied, false)
  expect career.best_take(song) == tied and career.best_take(:tour(:top)) is none
}

// The page only reads a career's JSON. These tests also encode one, to see all that was read, and
// to stand in for an older page. `stet test --thorough` damages this first sample.
test "an old save is read as the career that it was, with nothing lost" {
  text = `{"releases":{"encore-42":[{"rope":20,"pull":0},{"rope":34,"pull":25},`
    + `{"rope":38,"pull":25},{"rope":42,"pull":25},{"rope":55,"pull":60}]},"scores":{"halo":85}}`
  career = json.decode<Career>(text)
  expect career.release(:encore(42))
    == release_of([(20, 0), (34, 25), (38, 25), (42, 25), (55, 60)])
  expect career.disc(:tour(:halo)) == :gold and career.next_song() == :tour(:step_up)
  expect json.encode(career) == text[..text.size - 1] + `,"takes":{},"solos":{},"helped":[]}`
}

test "an older save with a take, a solo score and a helped song is read whole" {
  swings = [`{"rope":20,"pull":9}`; 5].join(",")
  text = `{"releases":{},"scores":{"halo":85},"takes":{"halo":[`
    + swings
    + `]},"solos":{"halo":70},"helped":["top"]}`
  career = json.decode<Career>(text)
  expect career.best_take(:tour(:halo)) == release_of([(20, 9); 5])
  expect career.best_solo(:tour(:halo)) == 70
  expect career.is_helped(:tour(:top)) and not career.is_helped(:tour(:halo))
  expect json.encode(career) == text
}

expect json.try_decode<Career>(`{"scores":{"halo":85},"solos":{"halo":86}}`) is none

test "any career that an older page saved is read as it was" (
  plays: [(Song, Release, Percent, Bool)],
) {
  var career = Career()
  for (song, release, score, is_solo) in plays {
    career.set_release(song, release)
    career.record(song, score, release, is_solo)
    if not is_solo { career.mark_helped(song) }
  }

  expect json.decode<Career>(json.encode(career)) == career
}
