import ./band { release_of }
import ./songs { Song, opening_release }

fn times_of(voice: Voice, release: Release) -> List<Int> {
  notes = notes_for(Song.tour(:closer).routine(), release)
  notes.filter(note => note.voice == voice).map(note => note.ms)
}

test "the shutter is heard once on each marked beat, after a count of four" (release: Release) {
  expect times_of(:shutter, release) == [4000, 8000]
  expect times_of(:stick, release) == [-1000, -750, -500, -250]
}

test "the drum keeps the beat, and a big chord of three notes falls on each marked one" {
  expect times_of(:kick, opening_release) == List.filled_by(20, beat => beat * 500)
  expect times_of(:big_chord, opening_release) == [4000, 4000, 4000, 8000, 8000, 8000]
}

test "a singer sings as he passes under his hook, and one who hangs still is silent" {
  // Cruz's period is 4.082 seconds, and the song lasts for 10.
  release = release_of([(30, 0), (30, 0), (40, 30), (30, 0), (30, 0)])
  expect times_of(:singer, release) == [1020, 3061, 5102, 7143, 9184]
}
