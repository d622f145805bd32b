// A routine is a tempo, and the poses that are wanted on its marked beats.
import ./band { Formation, Release, formation_at }
import ./shape { Shape }

pub const beats_per_bar = 4

// Beats are counted from the drop, which is beat 0.
pub type Beat = Int where 0 < it <= 64

// How long one beat lasts, in milliseconds.
pub type Tempo = Int where 400 <= it <= 700

// A marked beat, and the name of the shape that the band makes on it.
pub data Cue { beat: Beat, shape: Shape }

pub data Pose { beat: Beat, shape: Shape, places: Formation }

// The band is dropped at the start of bar 1.
pub fn Pose.bar(self) -> Int { @beat / beats_per_bar + 1 }

pub type Routine {
  pub readonly tempo: Tempo,
  pub readonly poses: List<Pose>,
  pub readonly solution: Release,
}
  // Every pose is just where the solution puts the band on that beat.
  claim every pose in @poses { pose.places == formation_at(@solution, pose.beat * @tempo) }
  claim @poses.size > 0
  claim every later in 0..@poses.size {
    every earlier in 0..later { @poses[earlier].beat < @poses[later].beat }
  }

// This is the only way to make a routine, so nobody can ask for a pose that can't be reached.
pub fn Routine.new(solution: Release, tempo: Tempo, cues: [Cue]) -> Routine {
  require cues.size > 0
  require every later in 0..cues.size {
    every earlier in 0..later { cues[earlier].beat < cues[later].beat }
  }

  claim result.solution == solution and result.tempo == tempo and result.poses.size == cues.size
  claim every i, cue in cues {
    result.poses[i].beat == cue.beat and result.poses[i].shape == cue.shape
  }

  poses = cues.map(cue => Pose {
    beat: cue.beat,
    shape: cue.shape,
    places: formation_at(solution, cue.beat * tempo),
  })

  Routine { tempo, poses, solution }
}

// The milliseconds from the drop to a pose's flash.
pub fn Routine.flash_ms(self, pose: Int) -> Int { @poses[pose].beat * @tempo }

// The song goes on for one bar after the last flash.
pub fn Routine.beat_count(self) -> Int { @poses[@poses.size - 1].beat + beats_per_bar }

pub fn Routine.length_ms(self) -> Int { @beat_count() * @tempo }
