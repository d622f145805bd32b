// Which singers are locked in this tab. Locks aren't saved, and aren't steps for Undo.
import ./game
import ./rig
import ./rules/band { Release, Singer }
import ./rules/locks { Locks }

pub var locks = Locks()
pub live can_switch = not game.is_playing and not rig.is_in_gesture and not rig.is_holding_slider

pub fn toggle(singer: Singer) {
  claim never uses Storage.set
  claim if old (game.is_playing or rig.is_dragging or rig.is_holding_slider) {
    @locks == old @locks
  }

  claim rig.draft == old rig.draft

  if @can_switch { @locks.toggle(singer) }
}

// Unlocks whoever these swings would move.
pub fn open_for(swings: Release) { @locks.open_for(rig.committed, swings) }

pub fn open_all() { @locks = Locks() }
