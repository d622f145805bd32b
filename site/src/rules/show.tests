import ./routine { Cue }
import ./band { release_of }

const solution = release_of([(22, 40), (35, 25), (41, 55), (50, 30), (28, 18)])

// The flashes come 2, 4 and 8 seconds after the drop, and the song ends at 10.
fn sample_routine() -> Routine {
  cues = [
    Cue { beat: 4, shape: :vee },
    Cue { beat: 8, shape: :line },
    Cue { beat: 16, shape: :halo },
  ]
  Routine(solution, 500, cues)
}

test "a picture is taken on its beat, and not before it or again" {
  var show = Show(sample_routine(), solution)
  for (ms, count) in [(0, 0), (1999, 0), (2000, 1), (2000, 1), (2001, 1), (100, 1), (4000, 2)] {
    show.advance_to(ms)
    expect show.pictures.size == count
  }
}

test "the song ends a bar after the last flash" {
  var show = Show(sample_routine(), solution)
  show.advance_to(9999)
  expect not show.is_over()
  show.advance_to(10_000)
  expect show.is_over() and show.score() == 100
}

test "the pictures are the same however the frames fall" (release: Release, frames: List<u16>) {
  var framed = Show(sample_routine(), release), skipped = Show(sample_routine(), release)
  for ms in frames { framed.advance_to(ms / 4) }
  framed.advance_to(10_000)
  skipped.advance_to(3_600_000)
  expect framed.pictures.size == 3 and framed.pictures == skipped.pictures
}

test "the score is the average of the pictures" {
  var show = Show(sample_routine(), release_of([(22, 40), (35, 25), (41, 55), (50, 30), (30, 18)]))
  show.advance_to(10_000)
  [first, second, third] = show.pictures.map(picture => picture.score) else panic("one is missing")
  expect first != third and show.score() == (first + second + third) / 3
}
