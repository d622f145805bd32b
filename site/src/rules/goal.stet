// The goal that help aims at: the nearest release that scores 100%.
import ./band { Release }
import ./solutions { Lineup, Solutions }
import ./swing { Swing }

// A step is a tenth of a meter, or a degree.
fn steps(from: Swing, to: Swing) -> Int {
  (to.rope - from.rope).abs() + (to.pull - from.pull).abs()
}

// How many singers have to change, and then how many steps they take in all.
fn distance(from: Release, to: Release) -> (Int, Int) {
  each = [0, 1, 2, 3, 4].map(i => steps(from[i], to[i]))
  (each.count(count => count > 0), each.sum())
}

// A tie goes to Ash's shortest rope, then his smallest pull, and so on down to Eli.
fn rank(from: Release, to: Release) -> ((Int, Int), List<(Int, Int)>) {
  (distance(from, to), to.map(swing => (Int(swing.rope), Int(swing.pull))))
}

pub fn goal_from(from: Release, solutions: Solutions) -> Release {
  solutions.lineups.map(lineup => nearest_in(lineup, from)).min_by(release => rank(from, release))
    else panic("a routine's own release scores 100%")
}

fn nearest_in(lineup: Lineup, from: Release) -> Release {
  var nearest = from
  for i, swings in lineup {
    nearest[i] = swings.min_by(swing => (steps(from[i], swing), swing.rope, swing.pull))
      else panic("a lineup has a setting for everyone")
  }

  nearest
}

// A singer's first hint gives him the goal's rope, and the second its pull.
pub fn hinted(swing: Swing, wanted: Swing) -> Swing {
  if swing.rope == wanted.rope { wanted } else { Swing { ..swing, rope: wanted.rope } }
}
