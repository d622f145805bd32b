// The rigger's desk, with a strip of controls for each singer.
import icons { Icon }
import ../game
import ../keys
import ../padlocks
import ../rig
import ../rules/band { Singer }
import ../rules/swing { furthest_pull, longest_rope, shortest_rope }
import ./figure { Portrait }

pub view Desk() {
  <fieldset class="desk" aria-label="The swings" disabled={game.is_playing}>
    for singer in Singer.all { <Strip singer={singer}/> }
  </fieldset>
}

view Strip(singer: Singer) {
  live swing = rig.release[Int(singer)]
  live is_chosen = rig.chosen == singer
  live is_locked = padlocks.locks.has(singer)

  <div
    class="strip"
    data-owner={singer.name}
    class.chosen={@is_chosen}
    style.--singer={singer.color}
    on.focusin={rig.choose(singer)}
  >
    <button
      class="plain name"
      aria-label={singer.label}
      aria-description={if @is_locked { "Locked" } else { none }}
      aria-pressed={@is_chosen}
      on.click={rig.choose(singer)}
    >
      <Portrait singer={singer}/>
      <span><b>{singer.label}</b><small>{singer.billing}</small></span>
      if @is_locked { <span class="locked"><Icon name={icons.lock}/></span> }
    </button>
    <div class="faders">
      <Fader
        owner={singer}
        name="rope"
        reading="{@swing.meters().to_fixed(1)} m"
        low={shortest_rope}
        high={longest_rope}
        setting={@swing.rope}
        on.move={rig.adjust(singer, @swing.nudged(rope: value - @swing.rope))}
      />
      <Fader
        owner={singer}
        name="pull"
        reading="{@swing.pull}°"
        low={0}
        high={furthest_pull}
        setting={@swing.pull}
        on.move={rig.adjust(singer, @swing.nudged(pull: value - @swing.pull))}
      />
      <p class="period">"Back in " <b>"{@swing.period().to_fixed(2)} s"</b></p>
      <button
        class="ghost icon padlock"
        aria-label="Lock {singer.label}"
        aria-pressed={@is_locked}
        disabled={not padlocks.can_switch}
        on.click={padlocks.toggle(singer)}
      >
        <Icon name={if @is_locked { icons.lock } else { icons.lock_open }}/>
      </button>
    </div>
  </div>
}

view Fader(
  owner: Singer,
  name: Str,
  reading: Str,
  low: Int,
  high: Int,
  setting: Int,
  on.move: Int,
) {
  live is_locked = padlocks.locks.has(owner)

  // After a slanting swipe has begun to scroll, the browser goes on sliding until the finger lifts.
  var is_scrolling = false

  fn step(change: Int) {
    on.move(setting + change)
    rig.commit()
  }

  <div class="fader">
    <span class="caption">{name}</span>
    <button
      class="ghost icon"
      aria-label="Less {name} for {owner.label}"
      disabled={@is_locked}
      on.click={step(-1)}
    >
      <Icon name={icons.minus}/>
    </button>
    <b class="reading">{reading}</b>
    <button
      class="ghost icon"
      aria-label="More {name} for {owner.label}"
      disabled={@is_locked}
      on.click={step(1)}
    >
      <Icon name={icons.plus}/>
    </button>
    <input
      type="range"
      aria-label="{owner.label}'s {name}"
      aria-valuetext={reading}
      min={low}
      max={high}
      value={setting}
      disabled={@is_locked}
      on.pointerdown={
        @is_scrolling = false
        if event.button == 0 { rig.hold_slider(owner) }
      }
      on.pointerup={rig.commit()}
      on.pointercancel={
        @is_scrolling = event.touch or event.pen
        rig.give_up_slide()
      }
      on.touchend={@is_scrolling = false}
      on.touchcancel={@is_scrolling = false}
      on.input={if not @is_scrolling { on.move(value) }}
      on.keydown={keys.keep_arrows(event)}
      on.change={rig.hear_slider_change()}
    />
  </div>
}
