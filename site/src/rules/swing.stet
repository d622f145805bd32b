// One swing, as a pendulum with no friction.
//
// Its motion is a formula of the time since the drop, and isn't stepped frame by frame. So a swing
// is in the same place on a given beat on every screen, however fast that screen draws.
import json { Json }
import math { tau }

const gravity = 9.81

pub const shortest_rope = 20
pub const longest_rope = 55
pub const furthest_pull = 60

// A rope's length, in tenths of a meter.
pub type Rope = Int where shortest_rope <= it <= longest_rope

// How far back a swing starts, in degrees from hanging straight down.
pub type Pull = Int where 0 <= it <= furthest_pull

pub data Swing { rope: Rope, pull: Pull }
Swing is Json

pub fn all_swings() -> List<Swing> {
  claim every swing: Swing { result.has(swing) }

  var swings = List<Swing>()
  for rope in shortest_rope..=longest_rope {
    for pull in 0..=furthest_pull {
      invariant every swing: Swing {
        if swing.rope < rope or (swing.rope == rope and swing.pull < pull) { swings.has(swing) }
      }

      swings.push(Swing { rope, pull })
    }
  }

  swings
}

pub fn Swing.meters(self) -> F64 { F64(@rope) / 10.0 }

pub fn Swing.centimeters(self) -> F64 { F64(@rope) * 10.0 }

// Lets out some rope and pulls further back, as far as the swing allows. Either may be negative.
pub fn Swing.nudged(self, rope: Int = 0, pull: Int = 0) -> Swing {
  Swing {
    rope: (@rope + rope).clamp(shortest_rope, longest_rope),
    pull: (@pull + pull).clamp(0, furthest_pull),
  }
}

// The seconds that it takes to swing there and back.
pub fn Swing.period(self) -> F64 {
  narrow_period = tau * (@meters() / gravity).sqrt()
  q = @nome()
  narrow_period * (1.0 + 2.0 * q + 2.0 * q.powi(4)).powi(2)
}

// The rope's angle in radians, which is negative behind the hook and positive in front of it.
pub fn Swing.angle_at(self, seconds: F64) -> F64 {
  phase = tau * seconds / @period()
  q = @nome()

  // This is the Fourier series of the exact motion. Its later terms are under a hair's width.
  var sum = 0.0, sign = -1.0
  for n in [1, 3, 5, 7] {
    sum += sign * q.sqrt().powi(n) / (1.0 + q.powi(n)) * (F64(n) * phase).cos() / F64(n)
    sign = -sign
  }

  8.0 * sum
}

// The elliptic nome, which measures how far the motion is from a plain cosine. It's zero for a
// swing at rest, and 0.018 for the widest.
fn Swing.nome(self) -> F64 {
  root = (F64(@pull).to_radians() / 2.0).cos().sqrt()
  estimate = (1.0 - root) / (2.0 + 2.0 * root)
  estimate + 2.0 * estimate.powi(5)
}
