// The stage, as the audience and the camera see it.
import ../choice
import ../game
import ../gestures
import ../padlocks
import ../rig
import ../rules/band { Singer, Spot, spot_at }
import ../rules/swing { Swing }
import ./chalk { Arc, Chalk, EmptyRing, Outline }
import ./figure { Hanging, Mood }
import ./scenery { Backdrop, Crowd, Truss }

// The part of the world that's drawn, in centimeters.
const left = -800.0
const top = -70.0
const width = 1600.0
const height = 820.0

fn point_of(event: PointerEvent) -> Spot {
  scale = width / event.width
  Spot.nearest(left + event.x * scale, top + event.y * scale)
}

pub view Stage() {
  <div class="stage">
    <svg
      id="stage"
      viewBox="{left} {top} {width} {height}"
      role="img"
      aria-label="The stage"
      class.holding={gestures.is_dragging}
      class.playing={game.is_playing}
      on.pointerdown={if event.button == 0 { gestures.grab(event, point_of(event)) }}
      on.pointermove={gestures.drag(event, point_of(event))}
      on.pointerup={if gestures.is_held_by(event.id) { rig.commit() }}
      on.pointercancel={if gestures.is_held_by(event.id) { gestures.cancel() }}
    >
      <Backdrop/>
      <Truss/>
      if not game.is_playing {
        <Arc singer={choice.singer} swing={rig.release[Int(choice.singer)]}/>
      }
      if game.is_playing { <NextPose/> }
      <Band/>
      if not game.is_playing { <Chalk/> }
      <Crowd is_cheering={game.is_playing}/>
    </svg>
    if game.is_playing and game.clock_ms < 0 { <CountIn/> }
    if game.is_playing {
      // Each picture has its own flash, since an element's animation plays only when it appears.
      for _picture in 0..game.pictures_taken { <div class="camera-flash"></div> }
    }
  </div>
}

view Band() {
  live is_on_big_chord = game.pose_in_view is some(i) and i < game.pictures_taken
  live mood: Mood = if not game.is_playing {
    :waiting
  } else if @is_on_big_chord {
    :posing
  } else {
    :singing
  }

  live seconds = F64(game.stage_ms) / 1000.0
  live back_to_front = Singer.all.sorted_by(singer => singer == choice.singer)

  <g class="band" class.rigging={not game.is_playing and game.rehearsal_tick == 0}>
    for singer in @back_to_front {
      swing = game.release_on_stage[Int(singer)]
      <g class.waiting={singer != choice.singer} class.locked={padlocks.locks.has(singer)}>
        if game.is_playing {
          <Trail singer={singer} swing={swing} ms={game.stage_ms}/>
        }
        <Hanging
          singer={singer}
          length={swing.centimeters()}
          angle={swing.angle_at(@seconds)}
          mood={@mood}
        />
      </g>
    }
  </g>
}

// A streak of light along the last third of a second of a singer's path.
view Trail(singer: Singer, swing: Swing, ms: Int) {
  live points = List
    .filled_by(6, i => spot_at(singer, swing, max(ms - i * 66, 0)))
    .map(spot => "{spot.x},{spot.y}")
    .join(" ")

  <polyline class="trail" stroke={singer.color} points={@points}/>
}

view NextPose() {
  index = game.pose_in_view else return
  pose = game.routine.poses[index]

  <g class="next-pose" key={index}>
    <Outline pose={pose}/>
    for i, place in pose.places key i { <EmptyRing place={place}/> }
  </g>
}

view CountIn() {
  live count = 5 + (game.count_in_ms + game.clock_ms) * 4 / game.count_in_ms

  <p class="count-in">{@count}</p>
}
