import random { Rng }
import ./band { Singer, release_of, spot_at }
import ./routine { Routine }
import ./songs { Song, Track, opening_release }
import ./survey { after_hints, score_of }

fn goal_in(track: Track, from: Release) -> Release {
  goal_from(from, Solutions(Song.tour(track).routine()))
}

test "a tie goes to the shortest ropes and smallest pulls, from Ash on" {
  goal = goal_in(:step_up, opening_release)
  expect goal == release_of([(47, 33), (41, 28), (38, 25), (32, 25), (25, 25)])
  expect distance(opening_release, goal) == (4, 66)
}

test "moving one singer 41 steps beats moving two 37" {
  from = release_of([(30, 25), (44, 16), (39, 27), (30, 27), (23, 26)])
  expect goal_in(:step_up, from) == release_of([(48, 48), (44, 16), (39, 27), (30, 27), (23, 26)])
}

test "a perfect release is its own goal, even if it isn't the routine's" {
  from = release_of([(34, 53), (25, 25), (38, 55), (25, 47), (31, 52)])
  expect from != Song.tour(:top).routine().solution and goal_in(:top, from) == from
}

test "from any swings, hints in any order end at 100%" (
  track: Track,
  from: Release,
  first: [Singer],
) {
  routine = Song.tour(track).routine()
  expect score_of(routine, after_hints(Solutions(routine), from, first + Singer.all)) == 100
}

// The rest is a slow model of the goal, as README.md defines it under Help. It shares none of the
// search's code, so that one slip can't change both.
//
// A landing is a setting, and the ring that it takes at each flash.
type Landing { rope: Int, pull: Int, rings: List<Int> }

fn landings_of(routine: Routine, singer: Singer) -> List<Landing> {
  var found = List<Landing>()
  for rope in 20..=55 {
    for pull in 0..=60 {
      var ways: List<List<Int>> = [[]]
      for pose in routine.poses {
        if ways.is_empty() { break }
        spot = spot_at(singer, Swing { rope, pull }, pose.beat * routine.tempo)
        rings = [0, 1, 2, 3, 4].filter(ring => pose.places[ring].distance(spot) <= 25.0)
        ways = ways.flat_map(way => rings.map(ring => way + [ring]))
      }

      for rings in ways { found.push(Landing { rope, pull, rings }) }
    }
  }

  found
}

fn shares_a_ring(a: Landing, b: Landing) -> Bool {
  for flash, ring in a.rings {
    if ring == b.rings[flash] { return true }
  }

  false
}

fn moved(from: Swing, to: Landing) -> Int {
  (to.rope - from.rope).abs() + (to.pull - from.pull).abs()
}

// Of the landings that take the same rings, only those with the fewest steps can be in the goal.
fn shortlist(landings: [Landing], from: Swing) -> List<Landing> {
  landings.filter(landing => {
    landings.all(
      other => other.rings != landing.rings or moved(from, other) >= moved(from, landing)
    )
  })
}

// Tries every team whose rings all differ. The answer is each singer's rope and pull in turn.
fn model_goal(landings: [List<Landing>], from: Release) -> List<Int> {
  var teams: List<List<Landing>> = [[]]
  for i, his in landings {
    choices = shortlist(his, from[i])
    teams = teams.flat_map(team => {
      choices
        .filter(next => not team.any(other => shares_a_ring(other, next)))
        .map(next => team + [next])
    })
  }

  rankings = teams.map(team => {
    moves = List.filled_by(5, i => moved(from[i], team[i]))
    (
      moves.count(move => move != 0),
      moves.sum(),
      team.flat_map(landing => [landing.rope, landing.pull][..]),
    )
  })

  (rankings.min() else panic("no team fills every ring")).2
}

// Each singer is on the routine's own setting, or near it, or anywhere.
fn part_solved(edit rng: Rng, routine: Routine) -> Release {
  var release = routine.solution
  for edit swing in release {
    reach = [0, 3, 40][rng.below(3)]
    swing =
      swing.nudged(rope: rng.below(2 * reach + 1) - reach, pull: rng.below(2 * reach + 1) - reach)
  }

  release
}

// Encore 4350 has rings that overlap.
test "the goal is the one that a plain search finds" {
  set_time_limit(120s)
  var rng = random.new(1)
  for song in Track.all.map(track => Song.tour(track))
      + [2, 42, 4350, 9860].map(n => Song.encore(n)) {
    routine = song.routine()
    solutions = Solutions(routine)
    landings = Singer.all.map(singer => landings_of(routine, singer))
    for _ in 0..25 {
      from = part_solved(edit rng, routine)
      goal = goal_from(from, solutions)
      expect goal.flat_map(swing => [Int(swing.rope), swing.pull][..]) == model_goal(landings, from)
    }
  }
}
