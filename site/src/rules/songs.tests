import ./band { Release }
import ./show { Show }

fn score_of(song: Song, release: Release) -> Int {
  var show = Show(song.routine(), release)
  show.advance_to(60_000)
  show.score()
}

test "every song on the tour can be played perfectly, but not by leaving the swings alone" {
  for track in Track.all {
    song = Song.tour(track)
    expect score_of(song, song.routine().solution) == 100
    expect score_of(song, opening_release) < 60
  }
}

test "every pose on the tour looks like its name" {
  for track in Track.all { expect roughness(choreography(track)) <= 27 }
}

test "no ring on the tour hides another's number" {
  for track in Track.all {
    places = choreography(track).poses.flat_map(pose => pose.places[..])
    for i, place in places {
      expect places[..i].all(other => place.distance(other) >= 38.0)
    }
  }
}

test "an encore's poses look like their names, and can be played perfectly" {
  for number in [1, 2, 42, 9999] {
    song = Song.encore(number)
    routine = song.routine()
    expect roughness(routine) <= 30 and routine.poses.size >= 2
    expect score_of(song, routine.solution) == 100
  }
}

test "the tour leads into the encores, which go round" {
  expect Song.tour(:step_up).next() == :tour(:valerie)
  expect Song.tour(:strings).next() == :encore(1)
  expect Song.encore(41).next() == :encore(42)
  expect Song.encore(9999).next() == :encore(1)
}

test "a song's id leads back to it" (song: Song) { expect Song.from_id(song.id()) == song }

expect Song.from_id(each("", "encore-", "encore-0", "encore-10000", "encore-x", "Valerie")) is none

// Links and saved scores name an encore only by its number, so tuning the composer would change
// what they mean.
test "an encore stays the routine that it was" {
  expect Song.encore(42).routine().solution
    == release_of([(30, 15), (27, 27), (26, 32), (25, 55), (24, 56)])
}
