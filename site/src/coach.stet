// Help for a player who's stuck, which starts from the swings as he has set them.
import ./choice
import ./game
import ./rig
import ./rules/band { Release }
import ./rules/forecast { pictures_for }
import ./rules/goal { goal_from, hinted }
import ./rules/solutions { Solutions }
import ./saved

pub var is_on = false

// This is the slow part, and it's done once for a song.
live solutions = Solutions(game.routine)

live held_goal = goal_from(rig.settled, @solutions)
pub live is_perfect = game.forecast.all(picture => picture.score == 100)

// A gesture may come upon another way to score 100%, and then nothing needs to change.
live goal = if @is_perfect { rig.release } else { @held_goal }

// The views aren't told the goal until the song is helped, so they can't give any of it away.
pub live target: Release? = if saved.career.is_helped(game.song) { @goal } else { none }

// These say who takes which ring in the goal.
pub live target_pictures = @target.map(swings => pictures_for(game.routine, swings))

pub fn turn_on() {
  claim saved.mark_helped called

  saved.mark_helped(game.song)
  @is_on = true
}

pub fn turn_off() { @is_on = false }

// An older page or a cleared save can drop the song's mark, and coaching is still help.
task keep_mark {
  run while @is_on and not saved.career.is_helped(game.song)

  saved.mark_helped(game.song)
}

pub fn take_hint() {
  claim saved.mark_helped called

  saved.mark_helped(game.song)
  at = Int(choice.singer)
  var swings = copy rig.release
  swings[at] = hinted(swings[at], @goal[at])
  rig.unlock_and_set_all(swings)
}
