// One run of a routine, from the drop to the end of the song.
import ./band { Release, formation_at }
import ./picture { Percent, Picture }
import ./routine { Routine }

pub type Show {
  pub readonly routine: Routine,
  pub readonly release: Release,
  pub readonly elapsed_ms: Int,
  pub readonly pictures: List<Picture>,
}
  // There's one picture for each marked beat that has come, and none for any other.
  claim @pictures.size <= @routine.poses.size
  claim every i, pose in @routine.poses {
    (i < @pictures.size) == (pose.beat * @routine.tempo <= @elapsed_ms)
  }

  // Each picture is of the very moment of its beat, and is compared with that beat's pose.
  claim every i, picture in @pictures {
    picture.singers == formation_at(@release, @routine.poses[i].beat * @routine.tempo)
      and picture.places == @routine.poses[i].places
  }

pub fn Show.new(routine: Routine, release: Release) -> Show {
  claim result.routine == routine and result.release == release and result.elapsed_ms == 0

  Show { routine, release, elapsed_ms: 0, pictures: [] }
}

// Moves on to a time since the drop. A frame seldom lands on a beat, and a late one may pass
// several, so each picture is worked out for its own beat.
pub fn Show.advance_to(edit self, ms: Int) {
  claim @elapsed_ms == max(old @elapsed_ms, ms)
  claim @routine == old @routine and @release == old @release

  @elapsed_ms = max(@elapsed_ms, ms)
  while @routine.poses.get(@pictures.size) is some(pose) {
    flash_ms = pose.beat * @routine.tempo
    if flash_ms > @elapsed_ms { break }
    @pictures.push(Picture(pose.places, formation_at(@release, flash_ms)))
  }
}

pub fn Show.is_over(self) -> Bool {
  claim if result { @pictures.size == @routine.poses.size }

  // The song ends four beats after its last marked one.
  claim result == every pose in @routine.poses { (pose.beat + 4) * @routine.tempo <= @elapsed_ms }

  @elapsed_ms >= @routine.length_ms()
}

// The average of the pictures, rounded down. One that's still to be taken counts as zero.
pub fn Show.score(self) -> Percent {
  spec earned = @pictures.sum(picture => Int(picture.score))
  claim result * @routine.poses.size <= earned < (result + 1) * @routine.poses.size
  claim (result == 100)
    == (@pictures.size == @routine.poses.size and @pictures.all(picture => picture.score == 100))

  @pictures.sum(picture => Int(picture.score)) / @routine.poses.size
}

// A show never earns a disc that none of its pictures did, or misses one that they all did.
pub proof fn a_show_is_as_good_as_its_pictures(show: Show, least_score: Percent) {
  require show.is_over()
  claim if show.pictures.all(picture => picture.score >= least_score) {
    show.score() >= least_score
  }

  claim if show.pictures.all(picture => picture.score < least_score) { show.score() < least_score }
}

// Whoever finds the release that a routine was made from gets a perfect score.
pub proof fn the_solution_is_perfect(show: Show) {
  require show.release == show.routine.solution and show.is_over()
  claim show.score() == 100

  prove every taken in show.pictures { taken.score == 100 } by {
    picture.hitting_every_mark_is_perfect(taken, [:ash, :benji, :cruz, :dex, :eli])
  }
}

// So a best take earns its score again.
pub proof fn the_same_swings_score_the_same(first: Show, again: Show) {
  require first.routine == again.routine and first.release == again.release
  require first.is_over() and again.is_over()
  claim first.score() == again.score()

  prove every i, taken in first.pictures { taken.score == again.pictures[i].score } by {
    picture.the_same_spots_score_the_same(taken, again.pictures[i])
  }
}
