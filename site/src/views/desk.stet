// The rigger's desk, with a strip of controls for each singer.
import browser
import icons { Icon }
import ../choice
import ../game
import ../gestures
import ../keys
import ../padlocks
import ../rig
import ../rules/band { Singer }
import ../rules/gesture { Slider }
import ./figure { Portrait }

pub view Desk() {
  // If the focus stayed on another singer's controls, his slider would take the arrow keys, and
  // he'd be chosen again on the way back from another tab.
  task follow_choice {
    restart on choice.singer

    move_focus(".strip:not([data-owner={choice.singer.name}]) *", choice.singer)
  }

  <fieldset class="desk" aria-label="The swings" disabled={game.is_playing}>
    for singer in Singer.all { <Strip singer={singer}/> }
  </fieldset>
}

// The waves are a slider too, and would also keep the arrow keys.
pub fn take_focus_from_sliders(singer: Singer) { move_focus("input[type=range]", singer) }

// If the focus is on a control that matches, it goes to a singer's face. Window.focus would also
// scroll there, which could take the stage from under a finger.
fn move_focus(from: Str, to: Singer) {
  if Window.find(from, "").any(((_, is_focused)) => is_focused) {
    document.query_selector("[data-owner={to.name}] .name")?.focus(prevent_scroll: true)
  }
}

view Strip(singer: Singer) {
  live swing = rig.release[Int(singer)]
  live is_chosen = choice.singer == singer
  live is_locked = padlocks.locks.has(singer)

  <div
    class="strip"
    data-owner={singer.name}
    class.chosen={@is_chosen}
    style.--singer={singer.color}
    on.focusin={choice.choose(singer)}
  >
    <button
      class="plain name"
      aria-label={singer.label}
      aria-description={if @is_locked { "Locked" } else { none }}
      aria-pressed={@is_chosen}
      on.click={choice.choose(singer)}
    >
      <Portrait singer={singer}/>
      <span><b>{singer.label}</b><small>{singer.billing}</small></span>
      if @is_locked { <span class="locked"><Icon name={icons.lock}/></span> }
    </button>
    <div class="faders">
      <Fader slider={Slider { singer, part: :rope }} reading="{@swing.meters().to_fixed(1)} m"/>
      <Fader slider={Slider { singer, part: :pull }} reading="{@swing.pull}°"/>
      <p class="period">"Back in " <b>"{@swing.period().to_fixed(2)} s"</b></p>
      <button
        class="ghost icon padlock"
        aria-label="Lock {singer.label}"
        aria-pressed={@is_locked}
        disabled={not padlocks.can_switch}
        on.click={padlocks.toggle(singer)}
      >
        <Icon name={if @is_locked { icons.lock } else { icons.lock_open }}/>
      </button>
    </div>
  </div>
}

view Fader(slider: Slider, reading: Str) {
  live owner = slider.singer
  live name = slider.part.name
  live is_locked = padlocks.locks.has(@owner)
  live setting = slider.setting_in(rig.release)

  fn step(change: Int) {
    rig.set_swing(slider.singer, slider.swing_at(@setting + change, rig.release))
  }

  <div class="fader">
    <span class="caption">{@name}</span>
    <button
      class="ghost icon"
      aria-label="Less {@name} for {@owner.label}"
      disabled={@is_locked}
      on.click={step(-1)}
    >
      <Icon name={icons.minus}/>
    </button>
    <b class="reading">{reading}</b>
    <button
      class="ghost icon"
      aria-label="More {@name} for {@owner.label}"
      disabled={@is_locked}
      on.click={step(1)}
    >
      <Icon name={icons.plus}/>
    </button>
    <input
      type="range"
      aria-label="{@owner.label}'s {@name}"
      aria-valuetext={reading}
      min={slider.part.low}
      max={slider.part.high}
      value={@setting}
      disabled={@is_locked}
      on.pointerdown={gestures.press_slider(slider, event)}
      on.input={gestures.slide(slider, value)}
      on.pointerup={gestures.end_slide(:let_go_on_slider)}
      on.change={gestures.end_slide(:reported_change)}
      on.pointercancel={gestures.give_up_slide(slider, event)}
      on.touchend={gestures.stop_scrolling(slider)}
      on.touchcancel={gestures.stop_scrolling(slider)}
      on.keydown={keys.keep_arrows(event)}
    />
  </div>
}
