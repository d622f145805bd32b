// The song from left to right, with each singer's sway drawn as a wave. It's also a slider, for
// rehearsing any moment.
import ../choice
import ../game
import ../keys
import ../rules/band { Singer, spot_at }
import ../rules/routine { beats_per_bar }
import ../rules/swing { Swing }

// The waves are drawn in ticks across, and in centimeters from the middle of the stage upward.
const widest_sway = 740

live tick_count = game.routine.beat_count() * game.ticks_per_beat

pub view Timeline() {
  live beat = game.rehearsal_tick / game.ticks_per_beat

  <div class="timeline">
    <svg
      viewBox="0 {-widest_sway} {@tick_count} {2 * widest_sway}"
      preserveAspectRatio="none"
      aria-hidden="true"
    >
      for tick in 0..@tick_count by beats_per_bar * game.ticks_per_beat {
        <path class="bar-line" d="M {tick} {-widest_sway} V {widest_sway}"/>
      }
      for singer in Singer.all {
        <Wave singer={singer} swing={game.release_on_stage[Int(singer)]}/>
      }
    </svg>
    for i, _ in game.routine.poses key i {
      <span class="marker" style.left="{percent_at(game.routine.flash_ms(i))}%">
        <b>{i + 1}</b>
      </span>
    }
    <span class="playhead" style.left="{percent_at(game.stage_ms)}%"></span>
    <input
      type="range"
      aria-label="Rehearse"
      aria-valuetext="Bar {@beat / beats_per_bar + 1}, beat {@beat % beats_per_bar + 1}"
      min="0"
      max={@tick_count}
      disabled={game.is_playing}
      value={game.rehearsal_tick}
      on.keydown={keys.keep_arrows(event)}
      on.input={game.rehearse(value)}
    />
  </div>
}

fn percent_at(ms: Int) -> F64 {
  (100.0 * F64(ms) / F64(game.routine.length_ms())).round_to(2)
}

view Wave(singer: Singer, swing: Swing) {
  live points = List
    .filled_by(@tick_count + 1, tick => "{tick},{-spot_at(singer, swing, game.tick_ms(tick)).x}")
    .join(" ")

  <polyline
    class="wave"
    class.faint={singer != choice.singer and not game.is_playing}
    stroke={singer.color}
    points={@points}
  />
}
