// The photographer's list: a card for each marked beat, which becomes its picture.
import ../game
import ../rules/routine { Pose }
import ./photo { Photo, Sketch }

pub view ShotList() {
  <ol class="shots" aria-label="The poses">
    for i, pose in game.routine.poses key i { <Shot index={i} pose={pose}/> }
  </ol>
}

view Shot(index: Int, pose: Pose) {
  live picture = game.show?.pictures.get(index)

  <li>
    <button
      class="plain shot"
      class.taken={@picture is not none}
      aria-pressed={game.rehearsed_pose == index}
      disabled={game.is_playing}
      on.click={game.toggle_pose(index)}
    >
      if @picture is some(picture) {
        <Photo pose={pose} picture={picture}/>
      } else {
        <Sketch pose={pose}/>
      }
      <span class="caption">
        <b class="order">{index + 1}</b>
        <span class="pose">{pose.shape.label}</span>
        <small class="beat">"Bar {pose.bar()}"</small>
        if @picture is some(picture) { <b class="score">"{picture.score}%"</b> }
      </span>
    </button>
  </li>
}
