// Searches for a release whose drifting happens to make named shapes on the big chords.
//
// The search only proposes. However it ends, the poses are then taken from the release itself, so
// a poor search can make a pose untidy but can't make it impossible.
import random { Rng }
import ./band { Formation, Release, Singer, formation_at, spot_at }
import ./routine { Beat, Cue, Routine, Tempo, beats_per_bar }
import ./shape { Shape, Silhouette }
import ./swing { Swing, furthest_pull, longest_rope, shortest_rope }

// Every singer gets a swing that's worth watching.
const least_pull = 15

const steps_per_attempt = 3000

// Returns the tidiest routine of several attempts. A seed always gives the same one.
pub fn compose(seed: Int, pose_count: Int, attempts: Int) -> Routine {
  require 1 <= pose_count <= Shape.all.size, attempts >= 1

  var rng = random.new(seed)
  routines = List.filled_by(attempts, _ => attempt(edit rng, pose_count))
  routines.min_by(routine => cost_of(routine.poses.map(pose => pose.places)).to_int_clamped())
    else panic("there were no attempts")
}

// How far the least tidy pose is from its shape, in whole centimeters.
pub fn roughness(routine: Routine) -> Int {
  var worst = 0.0
  for pose in routine.poses {
    worst = max(worst, Silhouette(pose.places).roughness(pose.shape))
  }

  worst.round().to_int_clamped()
}

fn attempt(edit rng: Rng, pose_count: Int) -> Routine {
  tempo: Tempo = 450 + 10 * rng.below(14)
  beats = random_beats(edit rng, pose_count)
  release = anneal(edit rng, beats.map(beat => beat * tempo))
  shapes = name_poses(beats.map(beat => formation_at(release, beat * tempo))).shapes
  Routine(release, tempo, List.filled_by(pose_count, i => Cue { beat: beats[i], shape: shapes[i] }))
}

// A big chord is on the first beat of a bar, one or two bars after the last.
fn random_beats(edit rng: Rng, count: Int) -> List<Beat> {
  var beats = List<Beat>(), bar = 0
  for _ in 0..count {
    bar += 1 + rng.below(2)
    beats.push(bar * beats_per_bar)
  }

  beats
}

type Naming { shapes: List<Shape> = [], cost: F64 = 0.0 }

// Names each formation for the nearest shape that hasn't been used yet.
fn name_poses(formations: [Formation]) -> Naming {
  var naming = Naming {}
  for formation in formations {
    silhouette = Silhouette(formation)
    var nearest = Shape.line, least = F64.infinity()
    for shape in Shape.all {
      distance = silhouette.roughness(shape)
      if distance < least and not naming.shapes.has(shape) { (nearest, least) = (shape, distance) }
    }

    naming.shapes.push(nearest)
    naming.cost += least * least
  }

  naming
}

// Rings that are closer than this, in centimeters, would crowd each other's numbers on the stage.
const elbow_room = 45

fn crowding(formations: [Formation]) -> F64 {
  spots = formations.flat_map(formation => formation[..])
  var sum = 0.0
  for i, spot in spots {
    for other in spots[..i] {
      if spot.squared_distance(other) < elbow_room * elbow_room {
        sum += (F64(elbow_room) - spot.distance(other)).powi(2)
      }
    }
  }

  sum
}

fn cost_of(formations: [Formation]) -> F64 { name_poses(formations).cost + crowding(formations) }

// Simulated annealing: it changes one swing at a time, and grows less willing to take a bad change.
fn anneal(edit rng: Rng, flashes_ms: [Int]) -> Release {
  var release = [random_swing(edit rng); 5]
  var formations = flashes_ms.map(ms => formation_at(release, ms))
  var cost = cost_of(formations)

  for step in 0..steps_per_attempt {
    temperature = 1000.0 * (-2.5 * F64(step) / F64(steps_per_attempt)).exp()
    singer = Singer.all[rng.below(5)]
    swing = vary(edit rng, release[Int(singer)])
    var moved = formations
    for i, ms in flashes_ms { moved[i][Int(singer)] = spot_at(singer, swing, ms) }
    moved_cost = cost_of(moved)
    if rng.float() < ((cost - moved_cost) / temperature).exp() {
      release[Int(singer)] = swing
      (formations, cost) = (moved, moved_cost)
    }
  }

  release
}

fn random_swing(edit rng: Rng) -> Swing {
  Swing {
    rope: shortest_rope + rng.below(longest_rope - shortest_rope + 1),
    pull: least_pull + rng.below(furthest_pull - least_pull + 1),
  }
}

fn vary(edit rng: Rng, swing: Swing) -> Swing {
  if rng.chance(0.3) { return random_swing(edit rng) }
  Swing {
    rope: (swing.rope + rng.below(5) - 2).clamp(shortest_rope, longest_rope),
    pull: (swing.pull + rng.below(11) - 5).clamp(least_pull, furthest_pull),
  }
}
