// Turns a point on the stage into the singer who's there, or the setting that would put him there.
import ./band { Formation, Singer, Spot }
import ./locks { Locks }
import ./swing { Swing, furthest_pull, longest_rope, shortest_rope }

// How far from a singer's chest he can be picked up, in centimeters.
const arms_length = 95.0

// Where singers overlap, the one who's already chosen wins, so that he can always be dragged out.
// A locked singer is passed over, as if he weren't there.
pub fn singer_near(formation: Formation, point: Spot, chosen: Singer, locks: Locks) -> Singer? {
  claim if result is some(singer) { not locks.has(singer) }

  if not locks.has(chosen) and formation[Int(chosen)].distance(point) <= arms_length / 2.0 {
    return chosen
  }

  unlocked = Singer.all.filter(singer => not locks.has(singer))
  nearest = try unlocked.min_by(singer => formation[Int(singer)].squared_distance(point))
  if formation[Int(nearest)].distance(point) <= arms_length { nearest } else { none }
}

// The setting that starts a singer at a point, or as far that way as his swing can go.
pub fn swing_toward(singer: Singer, point: Spot) -> Swing {
  back = F64(singer.hook - point.x)
  down = max(F64(point.y), 0.0)
  Swing {
    rope: (max(back, 0.0).hypot(down) / 10.0).round().to_int_clamped(shortest_rope, longest_rope),
    pull: back.atan2(down).to_degrees().round().to_int_clamped(0, furthest_pull),
  }
}
