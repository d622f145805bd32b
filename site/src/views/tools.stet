// The rows between the stage and the desk.
import icons { Icon }
import ../choice
import ../coach
import ../game
import ../history
import ../rig
import ../rules/advice { advice_for, all_filled }
import ../rules/songs { opening_release }
import ../saved
import ./hints { HelpWarning }

live filled = game.forecast.sum(picture => picture.filled_count())
live marks = game.forecast.size * 5

live status: Text = if game.phase == :demonstrating {
  "This is the choreographer's own release. It isn't scored."
} else if game.is_playing {
  "Hold tight, boys."
} else if coach.is_on and coach.target is some(goal) {
  advice_for(choice.singer, rig.release, goal)
} else if game.rehearsal_tick > 0 {
  "Rehearsing. Tune the swings from the desk, or press a singer to go back to the start."
} else if @filled == @marks {
  all_filled
} else if rig.release == opening_release {
  "Drag a singer. His dots show where he'll be at each flash: land them in the rings."
} else {
  "{@filled} of {@marks} marks filled. Any singer can take any ring."
}

pub fn restore_best_take() {
  if saved.career.best_take(game.song) is some(swings) { rig.unlock_and_set_all(swings) }
}

pub view Tools() {
  live best_take = saved.career.best_take(game.song)

  <fieldset class="tools" aria-label="Tools" disabled={game.is_playing}>
    <p class="status-line" role="status">{@status}</p>
    <label class="switch">
      <input
        type="checkbox"
        role="switch"
        autocomplete="off"
        checked={coach.is_on}
        on.change={if checked { coach.turn_on() } else { coach.turn_off() }}
      />
      "Coach"
    </label>
    <HelpWarning subject="Turning it on"/>
    <button
      class="ghost small icon"
      aria-label="Undo"
      disabled={not history.can_undo}
      on.click={history.undo()}
    >
      <Icon name={icons.undo_2}/>
    </button>
    <button
      class="ghost small icon"
      aria-label="Redo"
      disabled={not history.can_redo}
      on.click={history.redo()}
    >
      <Icon name={icons.redo_2}/>
    </button>
    <button
      class="ghost small"
      disabled={not rig.can_start_over}
      on.click={rig.set_all(opening_release)}
    >
      "Start over"
    </button>
    <button
      class="ghost small"
      disabled={@best_take is none or @best_take == rig.release}
      on.click={restore_best_take()}
    >
      "Best take"
    </button>
  </fieldset>
}
