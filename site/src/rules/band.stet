// The five singers, where their swings hang, and where a release puts them at any moment.
import ./swing { Swing, shortest_rope }

// The hook is in centimeters from the middle of the stage. The swings hang one behind another, so
// they pass without touching.
pub table Singer | label: Str | billing: Str     | hook: Int | color: Literal {
  ash            | "Ash"      | "the shy one"    | -240      | "#5fd4ff"
  benji          | "Benji"    | "the baby"       | -120      | "#ffd84d"
  cruz           | "Cruz"     | "the heartthrob" | 0         | "#ff6fae"
  dex            | "Dex"      | "the rebel"      | 120       | "#b79bff"
  eli            | "Eli"      | "the sporty one" | 240       | "#6ff0a8"
}

// A point as the camera sees it, in centimeters right of the middle and down from the hooks.
pub data Spot { x: i16, y: i16 }

// How each swing is set before the drop, in the order of the singers.
pub type Release = [Swing; 5]

// Builds a release from each singer's rope and pull.
pub fn release_of(settings: [(Int, Int); 5]) -> Release {
  var release = [Swing { rope: shortest_rope, pull: 0 }; 5]
  for i, (rope, pull) in settings { release[i] = Swing { rope, pull } }
  release
}

// Where each singer is, in the same order.
pub type Formation = [Spot; 5]

pub fn spot_at(singer: Singer, swing: Swing, ms: Int) -> Spot {
  angle = swing.angle_at(F64(ms) / 1000.0)
  length = swing.centimeters()
  Spot.nearest(F64(singer.hook) + length * angle.sin(), length * angle.cos())
}

// All five swings are given the same time, since they're dropped together.
pub fn formation_at(release: Release, ms: Int) -> Formation {
  claim every singer: Singer {
    result[Int(singer)] == spot_at(singer, release[Int(singer)], ms)
  }

  [
    spot_at(:ash, release[0], ms),
    spot_at(:benji, release[1], ms),
    spot_at(:cruz, release[2], ms),
    spot_at(:dex, release[3], ms),
    spot_at(:eli, release[4], ms),
  ]
}

pub fn Spot.nearest(x: F64, y: F64) -> Spot { Spot { x: whole(x), y: whole(y) } }

fn whole(centimeters: F64) -> i16 {
  i16(centimeters.round().to_int_clamped(i16.min_value(), i16.max_value()))
}

pub fn Spot.squared_distance(self, other: Spot) -> Int {
  claim result == (@x - other.x) * (@x - other.x) + (@y - other.y) * (@y - other.y)

  across = Int(@x) - other.x
  down = Int(@y) - other.y
  across * across + down * down
}

pub fn Spot.distance(self, other: Spot) -> F64 { F64(@squared_distance(other)).sqrt() }
