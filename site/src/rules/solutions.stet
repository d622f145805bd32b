// Finds every release that scores 100% in a routine.
//
// There are far too many releases to try. But once it's settled who takes which ring, each swing
// can be chosen without regard to the others.
import ./band { Release, Singer, Spot, formation_at, spot_at }
import ./casting { Casting, all_castings, has_no_repeats }
import ./picture { Picture, is_on_mark, perfect_means_every_mark_was_hit }
import ./routine { Pose, Routine, Tempo }
import ./show { Show }
import ./swing { Swing, all_swings }

// Some settings for each singer. It stands for every release that takes one from each list.
pub type Lineup = [List<Swing>; 5]

// There's a lineup for each way of sharing out the rings that the swings can manage.
pub type Solutions { pub readonly routine: Routine, pub readonly lineups: List<Lineup> }
  claim every release: Release {
    covers(@lineups, release) == fills_every_mark(@routine, release)
  }
  claim every lineup in @lineups { is_playable(lineup) }

pub fn Solutions.new(routine: Routine) -> Solutions {
  claim result.routine == routine

  everyone = [
    hopefuls(routine, :ash),
    hopefuls(routine, :benji),
    hopefuls(routine, :cruz),
    hopefuls(routine, :dex),
    hopefuls(routine, :eli),
  ]

  spec at_first = everyone
  var lineups: List<Lineup> = [everyone]
  for done, pose in routine.poses {
    invariant every release: Release {
      covers(lineups, release)
        == (allows(at_first, release)
          and every i in 0..done { fills(routine.poses[i], routine.tempo, release) })
    }

    lineups = narrow(lineups, pose, routine.tempo)
  }

  Solutions { routine, lineups }
}

// The settings that land a singer in some ring at every flash. Few do, so the rest is quick.
fn hopefuls(routine: Routine, singer: Singer) -> List<Swing> {
  claim every release: Release {
    if fills_every_mark(routine, release) { result.has(release[Int(singer)]) }
  }

  all_swings().filter(swing => routine.poses.all(pose => {
    spot = spot_at(singer, swing, pose.beat * routine.tempo)
    pose.places.any(place => is_on_mark(place, spot))
  }))
}

// Keeps just the releases that fill one more pose.
fn narrow(lineups: [Lineup], pose: Pose, tempo: Tempo) -> List<Lineup> {
  claim every lineup in result { is_playable(lineup) }
  claim every release: Release {
    covers(result, release) == (covers(lineups, release) and fills(pose, tempo, release))
  }

  castings = all_castings()
  var kept = List<Lineup>()
  for lineup in lineups { kept.extend(share_out(lineup, pose, tempo, castings)) }
  kept
}

// Splits a lineup by who takes which of a pose's places.
fn share_out(lineup: Lineup, pose: Pose, tempo: Tempo, castings: [Casting]) -> List<Lineup> {
  proved require every casting: Casting { castings.has(casting) == has_no_repeats(casting) }
  claim every part in result { is_playable(part) }
  claim every release: Release {
    covers(result, release) == (allows(lineup, release) and fills(pose, tempo, release))
  }

  landings = pose.places.map(place => landing_on(place, lineup, pose.beat * tempo))
  var parts = List<Lineup>()
  for done, casting in castings {
    invariant every release: Release {
      covers(parts, release)
        == (allows(lineup, release)
          and any i in 0..done { fills_as(castings[i], pose, tempo, release) })
    }

    part = cast_from(landings, casting)
    prove every release: Release {
      allows(part, release) == (allows(lineup, release) and fills_as(casting, pose, tempo, release))
    }

    if part.all(swings => not swings.is_empty()) { parts.push(part) }
  }

  parts
}

// Keeps the settings that put each singer on one place.
fn landing_on(place: Spot, lineup: Lineup, ms: Int) -> Lineup {
  claim every singer: Singer {
    every swing: Swing {
      result[Int(singer)].has(swing)
        == (lineup[Int(singer)].has(swing) and is_on_mark(place, spot_at(singer, swing, ms)))
    }
  }

  var kept = lineup
  for singer in Singer.all {
    kept[Int(singer)].retain(swing => is_on_mark(place, spot_at(singer, swing, ms)))
  }

  kept
}

// Gives each singer his settings for the place that he's cast in.
fn cast_from(landings: [Lineup], casting: Casting) -> Lineup {
  require landings.size == 5, has_no_repeats(casting)
  claim every place in 0..5 {
    result[Int(casting[place])] == landings[place][Int(casting[place])]
  }

  var cast: Lineup = [[], [], [], [], []]
  for place, singer in casting { cast[Int(singer)] = landings[place][Int(singer)] }
  cast
}

pub spec fn allows(lineup: Lineup, release: Release) -> Bool {
  every i in 0..5 { lineup[i].has(release[i]) }
}

pub spec fn covers(lineups: [Lineup], release: Release) -> Bool {
  any lineup in lineups { allows(lineup, release) }
}

pub spec fn is_playable(lineup: Lineup) -> Bool {
  every i in 0..5 { lineup[i].size > 0 }
}

spec fn fills_as(casting: Casting, pose: Pose, tempo: Tempo, release: Release) -> Bool {
  every place in 0..5 {
    is_on_mark(
      pose.places[place],
      spot_at(casting[place], release[Int(casting[place])], pose.beat * tempo),
    )
  }
}

spec fn fills(pose: Pose, tempo: Tempo, release: Release) -> Bool {
  any casting: Casting {
    has_no_repeats(casting) and fills_as(casting, pose, tempo, release)
  }
}

pub spec fn fills_every_mark(routine: Routine, release: Release) -> Bool {
  every pose in routine.poses { fills(pose, routine.tempo, release) }
}

pub proof fn own_release_fills_every_mark(routine: Routine) {
  claim fills_every_mark(routine, routine.solution)

  prove every pose in routine.poses { fills(pose, routine.tempo, routine.solution) } by {
    prove fills_as([:ash, :benji, :cruz, :dex, :eli], pose, routine.tempo, routine.solution)
  }
}

// This ties the claims here and in goal.stet to the score that a show really gets.
pub proof fn filling_every_mark_is_perfect(show: Show) {
  require show.is_over()
  claim fills_every_mark(show.routine, show.release) == (show.score() == 100)

  prove every i, pose in show.routine.poses {
    fills(pose, show.routine.tempo, show.release) == (show.pictures[i].score == 100)
  } by {
    filling_a_pose_is_perfect(show.pictures[i], pose, show.routine.tempo, show.release)
  }
}

proof fn filling_a_pose_is_perfect(picture: Picture, pose: Pose, tempo: Tempo, release: Release) {
  require picture.places == pose.places
    and picture.singers == formation_at(release, pose.beat * tempo)
  claim fills(pose, tempo, release) == (picture.score == 100)

  if picture.score == 100 {
    perfect_means_every_mark_was_hit(picture)
    prove has_no_repeats(picture.casting) and fills_as(picture.casting, pose, tempo, release)
  }

  prove every casting: Casting {
    if has_no_repeats(casting) and fills_as(casting, pose, tempo, release) { picture.score == 100 }
  }
}
