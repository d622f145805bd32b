// Undo and Redo, for the changes that this tab has made to the open song's swings.
import extra/undo { History }
import ./game
import ./padlocks
import ./rig
import ./rules/band { Release }
import ./saved

var steps = History<Release>.new()

// The swings as this tab last left them.
var latest: Release? = none

pub live can_undo = @steps.can_undo()
pub live can_redo = @steps.can_redo()

pub fn add_step(from: Release, to: Release) {
  @steps.record(from)
  @latest = to
}

pub fn undo() {
  if game.is_playing { return }
  rig.commit()
  var earlier = copy rig.committed
  if @steps.undo(edit earlier) { retrace(earlier) }
}

pub fn redo() {
  if game.is_playing { return }
  rig.commit()
  var later = copy rig.committed
  if @steps.redo(edit later) { retrace(later) }
}

fn retrace(swings: Release) {
  padlocks.open_for(swings)
  @latest = swings
  saved.set_release(game.song, swings, copy padlocks.locks)
}

pub fn forget() { @steps.clear() }

// If another tab has changed this song's swings, Undo would erase its work.
pub fn forget_if_overtaken() {
  if rig.committed != @latest { forget() }
}
