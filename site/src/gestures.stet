// Drags and slides, from the browser's events. They change a draft, which the rig commits as one
// step for Undo when the gesture ends.
import ./choice
import ./game
import ./padlocks
import ./rig
import ./rules/band { Singer, Spot, formation_at }
import ./rules/gesture { Gesture, Grip, Slider }
import ./rules/reach { singer_near, swing_toward }
import ./rules/swing { Swing }

pub var current = Gesture()
pub live is_dragging = @current.grip is not none
live is_holding_slider = @current.slide is not none

pub fn move(singer: Singer, swing: Swing) {
  if game.is_playing { return }
  @current.move(singer, swing, rig.committed)

  // A pointer chose its singer when it took hold, and a number may have chosen another since.
  if not @current.is_held() { choice.choose(singer) }
}

// Lets go of everything, and throws the draft away.
pub fn cancel() { @current.end() }

pub fn let_choice_stand() {
  if @is_holding_slider { @current.hold_slider(none) }
}

pub fn is_held_by(pointer: Int) -> Bool { @current.grip?.pointer == pointer }

// A second finger is ignored while the first is holding someone.
pub fn grab(event: PointerEvent, point: Spot) {
  if game.is_playing or (@is_dragging and not is_held_by(event.id)) { return }
  formation = formation_at(rig.release, game.stage_ms)
  singer = singer_near(formation, point, choice.singer, padlocks.locks) else return
  choice.choose(singer)

  // A drag sets where he starts, so in a rehearsal the press only takes the band back there.
  if game.rehearsal_tick > 0 {
    game.rehearse(0)
    return
  }

  chest = formation[Int(singer)]
  grip = Grip {
    pointer: event.id,
    singer,
    offset_x: F64(chest.x) - F64(point.x),
    offset_y: F64(chest.y) - F64(point.y),
    tap: if event.touch { (event.client_x, event.client_y) } else { none },
  }

  @current.grab(grip, rig.committed)
}

pub fn drag(event: PointerEvent, point: Spot) {
  // A mouse also moves over the stage with nobody in hand.
  if not @is_dragging { return }
  grip = @current.follow(event.id, event.client_x, event.client_y) else return
  chest = Spot.nearest(F64(point.x) + grip.offset_x, F64(point.y) + grip.offset_y)
  move(grip.singer, swing_toward(grip.singer, chest))
}

pub fn press_slider(slider: Slider, event: PointerEvent) {
  stop_scrolling(slider)

  // A disabled slider hears a press too, but may never hear it end.
  if event.button != 0 or game.is_playing or padlocks.locks.has(slider.singer) { return }

  // A choice that's made during a slide stands, so the slide's own choice is made before it begins.
  chosen_before = copy choice.singer
  choice.choose(slider.singer)
  @current.hold_slider(chosen_before)
}

pub fn slide(slider: Slider, setting: Int) {
  if @current.is_scrolling(slider) { return }
  move(slider.singer, slider.swing_at(setting, rig.release))
}

// A touch that turns into a scroll meant neither to set the singer nor to choose him.
pub fn give_up_slide(slider: Slider, event: PointerEvent) {
  claim never uses Storage.set

  @current.set_scrolling(slider, event.touch or event.pen)
  if @current.slide?.chosen_before is some(earlier) { choice.choose(earlier) }
  cancel()
}

pub fn stop_scrolling(slider: Slider) { @current.set_scrolling(slider, false) }

// The browser has no one event for the end of a slide, so each of these may be it.
pub type Ending = let_go_on_slider | let_go_anywhere | reported_change

table is_over(ending: Ending, is_holding_slider: Bool) -> Bool {
  // This also ends a slide that has gone on after Escape, or after a key committed it.
  :let_go_on_slider | _     => true
  // On a narrow desk, choosing another singer hides the slider, which then hears nothing.
  :let_go_anywhere  | true  => true
  // A key sends only this. But so does losing the focus, which mustn't end a held slide.
  :reported_change  | false => true
  _                 | _     => false
}

pub fn end_slide(ending: Ending) {
  if is_over(ending, @is_holding_slider) { rig.commit() }
}

task listen_beyond_the_slider {
  run while @is_holding_slider

  await Window.wait_for(["pointerup"])
  end_slide(:let_go_anywhere)
}
