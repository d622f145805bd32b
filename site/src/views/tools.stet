// The row between the stage and the desk.
import icons { Icon }
import ../game
import ../rig
import ../rules/songs { opening_release }

pub view Tools() {
  <fieldset class="tools" aria-label="Tools" disabled={game.is_playing}>
    <button
      class="ghost small icon"
      aria-label="Undo"
      disabled={not rig.can_undo}
      on.click={rig.undo()}
    >
      <Icon name={icons.undo_2}/>
    </button>
    <button
      class="ghost small icon"
      aria-label="Redo"
      disabled={not rig.can_redo}
      on.click={rig.redo()}
    >
      <Icon name={icons.redo_2}/>
    </button>
    <button
      class="ghost small"
      disabled={rig.release == opening_release}
      on.click={rig.start_over()}
    >
      "Start over"
    </button>
  </fieldset>
}
