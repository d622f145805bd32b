// Which singers are locked in this tab. Locks aren't saved, and aren't steps for Undo.
import ./game
import ./gestures
import ./rig
import ./rules/band { Release, Singer }
import ./rules/locks { Locks }

pub var locks = Locks()
pub live can_switch = not game.is_playing and not gestures.current.is_under_way()

pub fn toggle(singer: Singer) {
  claim never uses Storage.set
  claim if old (game.is_playing
      or gestures.current.grip is not none
      or gestures.current.slide is not none) {
    @locks == old @locks
  }

  claim identical(gestures.current, old gestures.current)

  if @can_switch { @locks.toggle(singer) }
}

// Unlocks whoever these swings would move.
pub fn open_for(swings: Release) { @locks.open_for(rig.committed, swings) }

pub fn open_all() { @locks = Locks() }
