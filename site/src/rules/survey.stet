// Describes and measures a routine, for the tests and slow/encores.stet. The page doesn't use it.
import codec
import sha256
import ./band { Release, Singer }
import ./composer { roughness }
import ./goal { goal_from, hinted }
import ./routine { Routine }
import ./show { Show }
import ./solutions { Solutions }
import ./songs { opening_release }

// The tempo, each swing's rope and pull, and each marked beat with its shape.
pub fn summary(routine: Routine) -> Text {
  swings = routine.solution.map(swing => "{swing.rope}/{swing.pull}").join(" ")
  cues = routine.poses.map(pose => "{pose.beat}:{pose.shape.name}").join(" ")
  "{routine.tempo}|{swings}|{cues}"
}

// A short hash of all that's in these routines, including the places in their poses.
pub fn fingerprint(routines: [Routine]) -> Text {
  lines = routines.map(routine => {
    places = routine.poses.flat_map(pose => pose.places[..]).map(spot => "{spot.x},{spot.y}")
    "{summary(routine)}|{places.join(" ")}\n"
  })

  codec.hex(sha256.sha256(lines.join(""))[..8])
}

pub fn score_of(routine: Routine, release: Release) -> Int {
  var show = Show(routine, release)
  show.advance_to(60_000)
  show.score()
}

// Where hints leave the swings, if each goes to the next singer in `order` who has one coming.
pub fn after_hints(solutions: Solutions, take release: Release, order: [Singer]) -> Release {
  loop {
    wanted = goal_from(release, solutions)
    singer =
      order.first_where(singer => release[Int(singer)] != wanted[Int(singer)]) else return release
    release[Int(singer)] = hinted(release[Int(singer)], wanted[Int(singer)])
  }
}

// The centimeters between the two nearest rings, which may be in different poses.
pub fn ring_gap(routine: Routine) -> F64 {
  places = routine.poses.flat_map(pose => pose.places[..])
  var gap = F64.infinity()
  for i, place in places {
    for other in places[..i] { gap = min(gap, place.distance(other)) }
  }

  gap
}

// What README.md says of every encore. The limits are those of the worst ones.
pub fn is_within_limits(encore: Routine) -> Bool {
  poses = encore.poses
  2 <= poses.size <= 3
    and Set.of(poses.map(pose => pose.shape)).size == poses.size
    and poses.all(pose => pose.beat % 4 == 0)
    and roughness(encore) <= (if poses.size == 3 { 30 } else { 35 })
    and ring_gap(encore) >= 18.0
    and score_of(encore, encore.solution) == 100
    and score_of(encore, opening_release) <= 70
}
