// How the player has set the swings.
//
// A drag or a slide changes a draft, which becomes one step for Undo when the gesture ends.
import ./game
import ./history
import ./keys
import ./padlocks
import ./rules/band { Release, Singer, Spot, formation_at }
import ./rules/reach { singer_near, swing_toward }
import ./rules/songs { opening_release }
import ./rules/swing { Swing }
import ./saved

// How many pixels a finger can slip, and still be only tapping.
const tap_radius = 8.0

// The offset is from the pointer to the singer's chest, so that he doesn't jump when he's picked
// up. A finger's grip has the pixel where it landed, for as long as it may be a tap.
data Grip { pointer: Int, singer: Singer, offset_x: F64, offset_y: F64, tap: (F64, F64)? }

pub var chosen = Singer.ash

// It has only the singers who've been moved, since another tab may be moving the rest.
pub var draft: [Swing?; 5] = [none; 5]
var grip: Grip? = none

// A slide has no draft before the slider moves, or when it's back where it began.
pub var is_holding_slider = false
var chosen_before_slide: Singer? = none
var before_gesture = opening_release

pub live committed = saved.career.release(game.song)

// A draft for a locked singer has no effect, whichever control it came from.
pub live release = padlocks.locks.allowed(@committed, with_draft(@committed))
pub live is_dragging = @grip is not none
pub live is_in_gesture = @is_dragging or @draft.any(moved => moved is not none)

// The swings as the last change left them. Not even another tab moves these during a gesture.
pub live settled = if @is_in_gesture { @before_gesture } else { @committed }

pub live can_start_over = padlocks.locks.allowed(@release, opening_release) != @release

fn with_draft(take release: Release) -> Release {
  for i, moved in @draft { release[i] = moved else release[i] }
  release
}

// If the focus stayed on another singer's controls, his slider would take the arrow keys, and he'd
// be chosen again on the way back from another tab.
pub fn choose(singer: Singer) {
  @chosen = singer
  @chosen_before_slide = none
  keys.move_focus(".strip:not([data-owner={singer.name}]) *", singer)
}

pub fn adjust(singer: Singer, swing: Swing) {
  if game.is_playing { return }
  @before_gesture = @settled

  // A slider that ends where it began sends no change event, so nothing would end its draft.
  @draft[Int(singer)] = if swing == @committed[Int(singer)] { none } else { swing }

  // A gesture chose its singer when it began, and a number may have chosen another since.
  if not @is_dragging and not @is_holding_slider { choose(singer) }
}

pub fn commit() {
  next = copy @release
  cancel()
  if next == @committed { return }
  history.add_step(@committed, next)
  saved.set_release(game.song, next, copy padlocks.locks)
}

pub fn cancel() {
  @draft = [none; 5]
  @grip = none
  @is_holding_slider = false
}

// A disabled slider hears a press too, but may never hear it end.
pub fn hold_slider(singer: Singer) {
  if game.is_playing or padlocks.locks.has(singer) { return }
  @is_holding_slider = true
  earlier = copy @chosen
  choose(singer)
  @chosen_before_slide = earlier
}

// A touch that turns into a scroll meant neither to set the singer nor to choose him.
pub fn give_up_slide() {
  claim never uses Storage.set

  if @is_holding_slider and @chosen_before_slide is some(earlier) { choose(earlier) }
  cancel()
}

// A slider also reports a change when it loses the focus, which mustn't end a slide.
pub fn hear_slider_change() {
  if not @is_holding_slider { commit() }
}

// On a narrow desk, choosing another singer hides the slider, which then doesn't hear its slide
// end.
task end_slide {
  run while @is_holding_slider

  await Window.wait_for(["pointerup"])
  commit()
}

pub fn nudge(rope: Int, pull: Int) {
  adjust(copy @chosen, @release[Int(@chosen)].nudged(rope: rope, pull: pull))
  commit()
}

pub fn set_all(swings: Release) {
  if game.is_playing { return }
  for i, swing in swings { @draft[i] = swing }
  commit()
}

// A hint or the best take is no use in part, so it unlocks anyone it moves.
pub fn unlock_and_set_all(swings: Release) {
  if game.is_playing { return }
  padlocks.open_for(swings)
  set_all(swings)
}

pub fn is_held_by(pointer: Int) -> Bool { @grip?.pointer == pointer }

// A second finger is ignored while the first is holding someone.
pub fn grab(event: PointerEvent, point: Spot) {
  if game.is_playing or (@is_dragging and not is_held_by(event.id)) { return }
  formation = formation_at(@release, game.stage_ms)
  singer = singer_near(formation, point, @chosen, padlocks.locks) else return
  choose(singer)

  // A drag sets where he starts, so in a rehearsal the press only takes the band back there.
  if game.rehearsal_tick > 0 {
    game.rehearse(0)
    return
  }

  chest = formation[Int(singer)]
  @before_gesture = @settled
  @grip = Grip {
    pointer: event.id,
    singer,
    offset_x: F64(chest.x) - F64(point.x),
    offset_y: F64(chest.y) - F64(point.y),
    tap: if event.touch { (event.client_x, event.client_y) } else { none },
  }
}

pub fn drag(event: PointerEvent, point: Spot) {
  if @grip is some(grip) and grip.pointer == event.id {
    if grip.tap is some((x, y)) {
      if (event.client_x - x).hypot(event.client_y - y) <= tap_radius { return }
      @grip = Grip { ..grip, tap: none }
    }

    chest = Spot.nearest(F64(point.x) + grip.offset_x, F64(point.y) + grip.offset_y)
    adjust(grip.singer, swing_toward(grip.singer, chest))
  }
}
