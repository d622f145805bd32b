// Helpers that several files of tests share.
import ./band { Release }
import ./swing { Swing }

// Builds a release from each singer's rope and pull.
pub fn release_of(settings: [(Int, Int); 5]) -> Release {
  var release = [Swing { rope: 20, pull: 0 }; 5]
  for i, (rope, pull) in settings { release[i] = Swing { rope, pull } }
  release
}
