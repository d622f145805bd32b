// The marks that help with rigging: a ring for each place in a pose, and a dot for where each
// singer will be at each flash.
import ../game
import ../rig
import ../rules/band { Singer, Spot }
import ../rules/picture { Picture, mark_radius }
import ../rules/routine { Pose }
import ../rules/swing { Swing, furthest_pull }

pub view Chalk() {
  <g class="chalk">
    for i, picture in game.forecast key i {
      <g
        class="flash"
        class.faint={game.rehearsed_pose is some(other) and other != i}
        data-flash={i + 1}
      >
        <Outline pose={game.routine.poses[i]}/>
        <Rings number={i + 1} picture={picture}/>
        <Dots number={i + 1} picture={picture}/>
      </g>
    }
  </g>
}

pub view Outline(pose: Pose) {
  live points = pose.shape.outline(pose.places).map(spot => "{spot.x},{spot.y}").join(" ")

  <polyline class="outline" points={@points}/>
}

pub view EmptyRing(place: Spot) {
  <circle class="empty-ring" cx={place.x} cy={place.y} r={mark_radius}/>
}

// A ring takes the color of the singer who fills it.
view Rings(number: Int, picture: Picture) {
  for i, place in picture.places key i {
    <g
      class="ring"
      class.filled={picture.is_filled(i)}
      style.--singer={picture.casting[i].color}
      transform="translate({place.x} {place.y})"
    >
      <circle r={mark_radius}/>
      <text>{number}</text>
    </g>
  }
}

view Dots(number: Int, picture: Picture) {
  live chosen_spot = picture.singers[Int(rig.chosen)]

  for singer in Singer.all if singer != rig.chosen and not picture.has_landed(singer) {
    spot = picture.singers[Int(singer)]
    <circle class="speck" cx={spot.x} cy={spot.y} r="6" fill={singer.color}/>
  }
  <g class="dot" transform="translate({@chosen_spot.x} {@chosen_spot.y})">
    <circle r="17" fill={rig.chosen.color}/>
    <text>{number}</text>
  </g>
}

// The path that a singer will sweep, inside the widest one that his rope allows.
pub view Arc(singer: Singer, swing: Swing) {
  <g class="arc" stroke={singer.color} transform="translate({singer.hook} 0)">
    <path class="reach" d={arc_path(swing.centimeters(), furthest_pull)}/>
    <path class="sweep" d={arc_path(swing.centimeters(), swing.pull)}/>
  </g>
}

fn arc_path(radius: F64, degrees: Int) -> Text {
  angle = F64(degrees).to_radians()
  end = Spot.nearest(radius * angle.sin(), radius * angle.cos())
  "M {-end.x} {end.y} A {radius} {radius} 0 0 0 {end.x} {end.y}"
}
