import ./band { Release }
import ./show { Show }

fn score_of(song: Song, release: Release) -> Int {
  var show = Show(song.routine(), release)
  show.advance_to(60_000)
  show.score()
}

test "every song on the tour can be played perfectly, but not by leaving the swings alone" {
  for track in Track.all {
    song = Song.tour(track)
    expect score_of(song, song.routine().solution) == 100
    expect score_of(song, opening_release) < 60
  }
}

test "every pose on the tour looks like its name" {
  for track in Track.all { expect composer.roughness(choreography(track)) <= 24 }
}

test "the tour leads into the encores, which go round" {
  expect Song.tour(:step_up).next() == :tour(:valerie)
  expect Song.tour(:strings).next() == :encore(1)
  expect Song.encore(41).next() == :encore(42)
  expect Song.encore(9999).next() == :encore(1)
}

test "a song's id leads back to it" (song: Song) { expect Song.from_id(song.id()) == song }

expect Song.from_id(each("", "encore-", "encore-0", "encore-10000", "encore-x", "Valerie")) is none
