// Helpers that describe and measure a routine, for songs.tests and slow/encores.tests.
import codec
import sha256
import ./band { Release }
import ./composer { roughness }
import ./routine { Routine }
import ./show { Show }
import ./songs { opening_release }

// The tempo, each swing's rope and pull, and each marked beat with its shape.
pub fn summary(routine: Routine) -> Text {
  swings = routine.solution.map(swing => "{swing.rope}/{swing.pull}").join(" ")
  cues = routine.poses.map(pose => "{pose.beat}:{pose.shape.name}").join(" ")
  "{routine.tempo}|{swings}|{cues}"
}

// A short hash of all that's in these routines, including the places in their poses.
pub fn fingerprint(routines: [Routine]) -> Text {
  lines = routines.map(routine => {
    places = routine.poses.flat_map(pose => pose.places[..]).map(spot => "{spot.x},{spot.y}")
    "{summary(routine)}|{places.join(" ")}\n"
  })

  codec.hex(sha256.sha256(lines.join(""))[..8])
}

pub fn score_of(routine: Routine, release: Release) -> Int {
  var show = Show(routine, release)
  show.advance_to(60_000)
  show.score()
}

// The centimeters between the two nearest rings, which may be in different poses.
pub fn ring_gap(routine: Routine) -> F64 {
  places = routine.poses.flat_map(pose => pose.places[..])
  var gap = F64.infinity()
  for i, place in places {
    for other in places[..i] { gap = min(gap, place.distance(other)) }
  }

  gap
}

// What README.md says of every encore. The limits are those of the worst ones.
pub fn check_encore(routine: Routine) {
  poses = routine.poses
  expect 2 <= poses.size <= 3 and Set.of(poses.map(pose => pose.shape)).size == poses.size
  expect poses.all(pose => pose.beat % 4 == 0)
  expect roughness(routine) <= if poses.size == 3 { 30 } else { 35 }
  expect ring_gap(routine) >= 18.0
  expect score_of(routine, routine.solution) == 100
  expect score_of(routine, opening_release) <= 70
}
