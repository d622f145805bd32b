// The stage, as the audience and the camera see it.
import ../game
import ../rules/band { Singer }
import ./figure { Hanging, Mood }
import ./scenery { Backdrop, Crowd, Truss }

// The part of the world that's drawn, in centimeters.
const left = -800.0
const top = -70.0
const width = 1600.0
const height = 820.0

pub view Stage() {
  <div class="stage">
    <svg id="stage" viewBox="{left} {top} {width} {height}" role="img" aria-label="The stage">
      <Backdrop/>
      <Truss/>
      <Band/>
      <Crowd is_cheering={game.is_playing}/>
    </svg>
    if game.is_playing and game.clock_ms < 0 { <CountIn/> }
  </div>
}

view Band() {
  live mood: Mood = if game.is_playing { :singing } else { :waiting }
  live seconds = F64(game.stage_ms) / 1000.0

  <g class="band">
    for singer in Singer.all {
      swing = game.release[Int(singer)]
      <Hanging
        singer={singer}
        length={swing.centimeters()}
        angle={swing.angle_at(@seconds)}
        mood={@mood}
      />
    }
  </g>
}

view CountIn() {
  live count = 5 + (game.count_in_ms + game.clock_ms) * 4 / game.count_in_ms

  <p class="count-in">{@count}</p>
}
