// The marks that help with rigging: a ring for each place in a pose, and a dot for where the
// chosen singer will be at each flash.
import ../choice
import ../coach
import ../game
import ../rules/band { Singer, Spot }
import ../rules/picture { Picture, mark_radius }
import ../rules/routine { Pose }
import ../rules/swing { Swing, furthest_pull }

pub view Chalk() {
  <g class="chalk">
    for i, picture in game.forecast key i {
      <g class.faint={is_out_of_focus(i)} data-flash={i + 1}>
        <Outline pose={game.routine.poses[i]}/>
        <Rings flash={i} picture={picture}/>
      </g>
    }
    // Rings may overlap, so their numbers come after them all.
    for i, picture in game.forecast key i {
      <g class.faint={is_out_of_focus(i)}><Numbers flash={i} picture={picture}/></g>
    }
    // The dots come last, so that no ring can cover one.
    for i, picture in game.forecast key i {
      spot = picture.singers[Int(choice.singer)]
      <g class="dot" class.faint={is_out_of_focus(i)} transform="translate({spot.x} {spot.y})">
        <circle r="17" fill={choice.singer.color}/>
        <text>{i + 1}</text>
      </g>
    }
  </g>
}

fn is_out_of_focus(pose: Int) -> Bool { game.rehearsed_pose is some(other) and other != pose }

// Whether the coach is sending the chosen singer to a ring.
fn is_wanted(flash: Int, place: Int) -> Bool {
  coach.is_on
    and coach.target_pictures is some(pictures)
    and pictures[flash].casting[place] == choice.singer
}

fn is_faded(flash: Int, place: Int) -> Bool {
  coach.is_on and not coach.is_perfect and not is_wanted(flash, place)
}

pub view Outline(pose: Pose) {
  live points = pose.shape.outline(pose.places).map(spot => "{spot.x},{spot.y}").join(" ")

  <polyline class="outline" points={@points}/>
}

pub view EmptyRing(place: Spot) {
  <circle class="empty-ring" cx={place.x} cy={place.y} r={mark_radius}/>
}

// A ring takes the color of the singer who fills it. One that's wanted only has a halo round it.
view Rings(flash: Int, picture: Picture) {
  for i, place in picture.places key i {
    <g
      class="ring"
      class.filled={picture.is_filled(i)}
      class.wanted={is_wanted(flash, i)}
      class.faded={is_faded(flash, i)}
      style.--singer={picture.casting[i].color}
      transform="translate({place.x} {place.y})"
    >
      <circle r={mark_radius}/>
      if is_wanted(flash, i) {
        <path
          class="halo"
          stroke={choice.singer.color}
          d="M 0 -37 A 37 37 0 0 0 0 37 A 37 37 0 0 0 0 -37"
        />
      }
    </g>
  }
}

view Numbers(flash: Int, picture: Picture) {
  for i, place in picture.places key i {
    <text
      class="number"
      class.lit={picture.is_filled(i)}
      class.faded={is_faded(flash, i)}
      style.--singer={picture.casting[i].color}
      transform="translate({place.x} {place.y})"
    >
      {flash + 1}
    </text>
  }
}

// The path that a singer will sweep, inside the widest one that his rope allows.
pub view Arc(singer: Singer, swing: Swing) {
  <g class="arc" stroke={singer.color} transform="translate({singer.hook} 0)">
    <path class="reach" d={arc_path(swing.centimeters(), furthest_pull)}/>
    <path class="sweep" d={arc_path(swing.centimeters(), swing.pull)}/>
  </g>
}

fn arc_path(radius: F64, degrees: Int) -> Text {
  angle = F64(degrees).to_radians()
  end = Spot.nearest(radius * angle.sin(), radius * angle.cos())
  "M {-end.x} {end.y} A {radius} {radius} 0 0 0 {end.x} {end.y}"
}
