// The goal that help aims at: the nearest release that scores 100%.
import ./band { Release, Singer }
import ./show { Show }
import ./solutions {
  Lineup, Solutions, allows, covers, fills_every_mark, is_playable, own_release_fills_every_mark,
  filling_every_mark_is_perfect,
}
import ./swing { Swing }

// A step is a tenth of a meter, or a degree.
fn steps(from: Swing, to: Swing) -> Int {
  (to.rope - from.rope).abs() + (to.pull - from.pull).abs()
}

// How many singers have to change, and then how many steps they take in all.
fn distance(from: Release, to: Release) -> (Int, Int) {
  claim result == (singers_changed(from, to), steps_in_all(from, to))

  each = [0, 1, 2, 3, 4].map(i => steps(from[i], to[i]))
  (each.count(count => count > 0), each.sum())
}

// A tie goes to Ash's shortest rope, then his smallest pull, and so on down to Eli.
fn is_nearer(from: Release, one: Release, other: Release) -> Bool {
  claim result == not is_no_further(from, other, one)

  (near, far) = (distance(from, one), distance(from, other))
  if near != far { return near < far }
  for i, swing in one {
    if swing != other[i] {
      return (swing.rope, swing.pull) < (other[i].rope, other[i].pull)
    }
  }

  false
}

pub fn goal_from(from: Release, solutions: Solutions) -> Release {
  claim fills_every_mark(solutions.routine, result)
  claim every other: Release {
    if fills_every_mark(solutions.routine, other) { is_no_further(from, result, other) }
  }

  // The routine's own release is one that scores 100%, so there's always a goal.
  var best = solutions.routine.solution
  proof own_release_fills_every_mark(solutions.routine)
  for done, lineup in solutions.lineups {
    // The best so far is perfect, and no release in an earlier lineup is nearer.
    invariant fills_every_mark(solutions.routine, best)
    invariant every other: Release {
      if covers(solutions.lineups[..done], other) { is_no_further(from, best, other) }
    }

    nearest = nearest_in(lineup, from)
    prove every other: Release {
      if is_no_further(from, best, nearest) and is_no_further(from, nearest, other) {
        is_no_further(from, best, other)
      }
    } by {
      order_is_transitive(from, best, nearest, other)
    }

    if is_nearer(from, nearest, best) { best = nearest }
  }

  best
}

fn nearest_in(lineup: Lineup, from: Release) -> Release {
  proved require is_playable(lineup)
  claim allows(lineup, result)
  claim every other: Release {
    if allows(lineup, other) { is_no_further(from, result, other) }
  }

  var nearest = from
  for i, swings in lineup { nearest[i] = nearest_of(swings, from[i]) }
  prove every other: Release {
    if allows(lineup, other) { is_no_further(from, nearest, other) }
  } by {
    each_nearest_is_nearest(from, nearest, other)
  }

  nearest
}

fn nearest_of(swings: [Swing], from: Swing) -> Swing {
  require swings.size > 0
  claim swings.has(result)
  claim every other in swings { is_as_near(from, result, other) }

  swings.min_by(swing => (steps(from, swing), swing.rope, swing.pull)) else never
}

// A singer's first hint gives him the goal's rope, and the second its pull.
pub fn hinted(swing: Swing, wanted: Swing) -> Swing {
  if swing.rope == wanted.rope { wanted } else { Swing { ..swing, rope: wanted.rope } }
}

// Help never asks for a change to perfect swings, and always asks for one to any others.
pub proof fn only_perfect_swings_are_their_own_goal(solutions: Solutions, show: Show) {
  require show.routine == solutions.routine and show.is_over()
  claim (goal_from(show.release, solutions) == show.release) == (show.score() == 100)

  filling_every_mark_is_perfect(show)
}

// So hints can't go round in circles, whoever gets them, though the goal may move after each.
pub proof fn every_hint_brings_the_goal_nearer(
  solutions: Solutions,
  before: Release,
  after: Release,
  singer: Singer,
) {
  spec (goal, at) = (goal_from(before, solutions), Int(singer))

  require before[at] != goal[at] and after[at] == hinted(before[at], goal[at])
  require every i in 0..5 { i == at or after[i] == before[i] }

  claim distance(after, goal_from(after, solutions)) < distance(before, goal)

  prove distance(after, goal) < distance(before, goal) by { cases singer }
  prove is_no_further(after, goal_from(after, solutions), goal)
}

// The order of nearness, written apart from the code that searches by it.
spec fn is_no_further(from: Release, one: Release, other: Release) -> Bool {
  opaque

  if singers_changed(from, one) != singers_changed(from, other) {
    singers_changed(from, one) < singers_changed(from, other)
  } else if steps_in_all(from, one) != steps_in_all(from, other) {
    steps_in_all(from, one) < steps_in_all(from, other)
  } else {
    every i in 0..5 {
      if every earlier in 0..i { one[earlier] == other[earlier] } {
        one[i].rope < other[i].rope
          or (one[i].rope == other[i].rope and one[i].pull <= other[i].pull)
      }
    }
  }
}

spec fn singers_changed(from: Release, to: Release) -> Int {
  [0, 1, 2, 3, 4].count(i => from[i] != to[i])
}

spec fn steps_in_all(from: Release, to: Release) -> Int {
  [0, 1, 2, 3, 4].sum(i => (from[i].rope - to[i].rope).abs() + (from[i].pull - to[i].pull).abs())
}

spec fn is_as_near(from: Swing, one: Swing, other: Swing) -> Bool {
  (steps(from, one), one.rope, one.pull) <= (steps(from, other), other.rope, other.pull)
}

proof fn each_nearest_is_nearest(from: Release, one: Release, other: Release) {
  require every i in 0..5 { is_as_near(from[i], one[i], other[i]) }
  claim is_no_further(from, one, other)

  prove singers_changed(from, one) <= singers_changed(from, other)
  prove steps_in_all(from, one) <= steps_in_all(from, other)

  if steps_in_all(from, one) == steps_in_all(from, other) {
    prove every i in 0..5 { steps(from[i], one[i]) == steps(from[i], other[i]) } by { cases i }
  }
}

proof fn order_is_transitive(from: Release, a: Release, b: Release, c: Release) {
  claim is_no_further(from, a, b) or is_no_further(from, b, a)
  claim if is_no_further(from, a, b) and is_no_further(from, b, c) { is_no_further(from, a, c) }
}
