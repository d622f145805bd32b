import ./songs { Song, Track }
import ./survey { score_of }

test "only 2 of Ash's 2,196 settings land all his dots in the finale" {
  expect all_swings().size == 2196 and hopefuls(Song.tour(:strings).routine(), :ash).size == 2
}

test "whichever settings are taken from a lineup, the show scores 100%" (
  track: Track,
  picks: [u16; 6],
) {
  routine = Song.tour(track).routine()
  lineups = Solutions(routine).lineups
  var release = copy routine.solution
  for i, swings in lineups[picks[5] % lineups.size] { release[i] = swings[picks[i] % swings.size] }
  expect score_of(routine, release) == 100
}
