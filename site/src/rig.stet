// How the player has set the swings.
import ./choice
import ./game
import ./gestures
import ./history
import ./padlocks
import ./rules/band { Release, Singer }
import ./rules/songs { opening_release }
import ./rules/swing { Swing }
import ./saved

pub live committed = saved.career.release(game.song)

// The swings as they're shown. A gesture has no effect on a locked singer, whichever control it
// came from.
pub live release = padlocks.locks.allowed(@committed, gestures.current.applied_to(@committed))

// The swings as the last change left them. Not even another tab moves these during a drag, or while
// a slider is away from where it began.
pub live settled = gestures.current.start else @committed

pub live can_start_over = padlocks.locks.allowed(@release, opening_release) != @release

// Ends any gesture, and keeps what it did.
pub fn commit() { change_to(copy @release) }

pub fn set_swing(singer: Singer, swing: Swing) {
  gestures.move(singer, swing)
  commit()
}

pub fn nudge(rope: Int, pull: Int) {
  set_swing(copy choice.singer, @release[Int(choice.singer)].nudged(rope: rope, pull: pull))
}

pub fn set_all(swings: Release) {
  if game.is_playing { return }
  change_to(padlocks.locks.allowed(@committed, swings))
}

// A hint or the best take is no use in part, so it unlocks anyone it moves.
pub fn unlock_and_set_all(swings: Release) {
  if game.is_playing { return }
  padlocks.open_for(swings)
  set_all(swings)
}

fn change_to(swings: Release) {
  gestures.cancel()
  if swings == @committed { return }
  history.add_step(@committed, swings)
  saved.set_release(game.song, swings, copy padlocks.locks)
}
