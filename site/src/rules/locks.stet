// Which singers are locked, and what that does to a change of the swings.
import ./band { Release, Singer }

pub type Locks { is_on: [Bool; 5] = [false; 5] }

pub fn Locks.new() -> Locks { Locks {} }

pub fn Locks.has(self, singer: Singer) -> Bool { @is_on[Int(singer)] }

pub fn Locks.toggle(edit self, singer: Singer) { @is_on[Int(singer)] = not @has(singer) }

// As much of a change as the locks allow.
pub fn Locks.allowed(self, from: Release, to: Release) -> Release {
  var swings = to
  for i, is_locked in @is_on {
    if is_locked { swings[i] = from[i] }
  }

  swings
}

// Unlocks whoever a change moves, so that all of it is allowed.
pub fn Locks.open_for(edit self, from: Release, to: Release) {
  for i in 0..5 {
    if from[i] != to[i] { @is_on[i] = false }
  }
}
