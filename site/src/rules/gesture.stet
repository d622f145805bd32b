// What the player is in the middle of doing: a drag on the stage, a slide on the desk, or, with two
// pointers, both at once.
import ./band { Release, Singer }
import ./swing { Swing, furthest_pull, longest_rope, shortest_rope }

// How many pixels a finger can slip, and still be only tapping.
const tap_radius = 8.0

// A pointer's hold on a singer. The offset is from the pointer to his chest, so that he doesn't
// jump when he's picked up. A finger's grip has the pixel where it landed, for as long as it may be
// a tap.
pub data Grip { pointer: Int, singer: Singer, offset_x: F64, offset_y: F64, tap: (F64, F64)? }

// A pointer's hold on a slider. It knows who was chosen before it, until another choice is made.
pub data Slide { chosen_before: Singer? }

pub table Part | low: Int      | high: Int {
  rope         | shortest_rope | longest_rope
  pull         | 0             | furthest_pull
}

pub data Slider { singer: Singer, part: Part }

pub fn Slider.setting_in(self, release: Release) -> Int {
  swing = release[Int(@singer)]
  if @part == :rope { swing.rope } else { swing.pull }
}

// His swing in a release, once this slider has gone to a setting.
pub fn Slider.swing_at(self, setting: Int, release: Release) -> Swing {
  (swing, change) = (release[Int(@singer)], setting - @setting_in(release))
  if @part == :rope { swing.nudged(rope: change) } else { swing.nudged(pull: change) }
}

pub type Gesture {
  pub readonly grip: Grip? = none,
  pub readonly slide: Slide? = none,
  // It has only the singers who've been moved, since another tab may be moving the rest.
  draft: [Swing?; 5] = [none; 5],
  // The swings that it started from, while it has a grip or a draft.
  pub readonly start: Release? = none,
  // After a slanting swipe has begun to scroll, the browser goes on sliding these until the finger
  // lifts. So they outlast the rest of the gesture.
  scrolling: Set<Slider> = Set(),
}

pub fn Gesture.new() -> Gesture { Gesture {} }

pub fn Gesture.is_held(self) -> Bool { @grip is not none or @slide is not none }

// A slider can have a draft without being held, as when a key moves it.
pub fn Gesture.is_under_way(self) -> Bool { @is_held() or @has_draft() }

fn Gesture.has_draft(self) -> Bool { @draft.any(moved => moved is not none) }

pub fn Gesture.applied_to(self, take release: Release) -> Release {
  for i, moved in @draft { release[i] = moved else release[i] }
  release
}

pub fn Gesture.move(edit self, singer: Singer, swing: Swing, committed: Release) {
  // A slider that ends where it began sends no change event, so nothing would end its draft.
  @draft[Int(singer)] = if swing == committed[Int(singer)] { none } else { swing }
  @start = if @grip is not none or @has_draft() { @start else committed } else { none }
}

pub fn Gesture.end(edit self) { self = Gesture { scrolling: @scrolling } }

pub fn Gesture.grab(edit self, grip: Grip, committed: Release) {
  @grip = grip
  @start = @start else committed
}

// Returns the grip that a pointer at this pixel is dragging by. A tap drags nobody.
pub fn Gesture.follow(edit self, pointer: Int, x: F64, y: F64) -> Grip? {
  grip = try @grip
  if grip.pointer != pointer { return none }
  if grip.tap is some((tap_x, tap_y)) {
    if (x - tap_x).hypot(y - tap_y) <= tap_radius { return none }
    @grip = Grip { ..grip, tap: none }
  }

  @grip
}

pub fn Gesture.hold_slider(edit self, chosen_before: Singer?) { @slide = Slide { chosen_before } }

pub fn Gesture.is_scrolling(self, slider: Slider) -> Bool { @scrolling.has(slider) }

pub fn Gesture.set_scrolling(edit self, slider: Slider, is_scrolling: Bool) {
  if is_scrolling { @scrolling.add(slider) } else { _ = @scrolling.swap_remove(slider) }
}
