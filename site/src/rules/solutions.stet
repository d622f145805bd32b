// Finds every release that scores 100% in a routine.
//
// There are far too many releases to try. But once it's settled who takes which ring, each swing
// can be chosen without regard to the others.
import ./band { Release, Singer, Spot, spot_at }
import ./casting { Casting, all_castings }
import ./picture { is_on_mark }
import ./routine { Pose, Routine, Tempo }
import ./swing { Swing, all_swings }

// Some settings for each singer. It stands for every release that takes one from each list.
pub type Lineup = [List<Swing>; 5]

// There's a lineup for each way of sharing out the rings that the swings can manage.
pub type Solutions { pub readonly routine: Routine, pub readonly lineups: List<Lineup> }

pub fn Solutions.new(routine: Routine) -> Solutions {
  var lineups: List<Lineup> = [
    [
      hopefuls(routine, :ash),
      hopefuls(routine, :benji),
      hopefuls(routine, :cruz),
      hopefuls(routine, :dex),
      hopefuls(routine, :eli),
    ],
  ]

  castings = all_castings()
  for pose in routine.poses {
    lineups = lineups.flat_map(lineup => share_out(lineup, pose, routine.tempo, castings))
  }

  Solutions { routine, lineups }
}

// The settings that land a singer in some ring at every flash. Few do, so the rest is quick.
fn hopefuls(routine: Routine, singer: Singer) -> List<Swing> {
  all_swings().filter(swing => routine.poses.all(pose => {
    spot = spot_at(singer, swing, pose.beat * routine.tempo)
    pose.places.any(place => is_on_mark(place, spot))
  }))
}

// Splits a lineup into those that fill one more pose.
fn share_out(lineup: Lineup, pose: Pose, tempo: Tempo, castings: [Casting]) -> List<Lineup> {
  landings = pose.places.map(place => landing_on(place, lineup, pose.beat * tempo))
  var shared = List<Lineup>()
  for casting in castings {
    var cast = lineup
    for place, singer in casting { cast[Int(singer)] = landings[place][Int(singer)] }
    if cast.all(swings => not swings.is_empty()) { shared.push(cast) }
  }

  shared
}

// Keeps the settings that put each singer on one place.
fn landing_on(place: Spot, lineup: Lineup, ms: Int) -> Lineup {
  var kept = lineup
  for singer in Singer.all {
    kept[Int(singer)].retain(swing => is_on_mark(place, spot_at(singer, swing, ms)))
  }

  kept
}
