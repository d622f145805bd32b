// Which singers are locked, and what that does to a change of the swings.
import ./band { Release, Singer }

pub type Locks { is_on: [Bool; 5] = [false; 5] }

pub fn Locks.new() -> Locks {
  claim every singer: Singer { not result.has(singer) }

  Locks {}
}

pub fn Locks.has(self, singer: Singer) -> Bool { @is_on[Int(singer)] }

pub fn Locks.toggle(edit self, singer: Singer) {
  claim every other: Singer { (@has(other) != (old self).has(other)) == (other == singer) }

  @is_on[Int(singer)] = not @has(singer)
}

// As much of a change as the locks allow.
pub fn Locks.allowed(self, from: Release, to: Release) -> Release {
  claim every singer: Singer {
    result[Int(singer)] == if @has(singer) { from[Int(singer)] } else { to[Int(singer)] }
  }

  var swings = to
  for i, is_locked in @is_on {
    if is_locked { swings[i] = from[i] }
  }

  swings
}

// Unlocks whoever a change moves, so that all of it is allowed.
pub fn Locks.open_for(edit self, from: Release, to: Release) {
  claim every singer: Singer {
    @has(singer) == ((old self).has(singer) and from[Int(singer)] == to[Int(singer)])
  }

  claim @allowed(from, to) == to

  for i in 0..5 {
    if from[i] != to[i] { @is_on[i] = false }
  }
}
