// The chosen singer, whose dots are drawn, and on whom the keys, Coach and a hint act.
import ./gestures
import ./rules/band { Singer }

pub var singer = Singer.ash

pub fn choose(next: Singer) {
  @singer = next
  gestures.let_choice_stand()
}
