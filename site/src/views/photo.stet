// A pose as it's asked for, and the photograph that answers it.
import ../rules/band { Singer, Spot }
import ../rules/picture { Picture }
import ../rules/routine { Pose }
import ./chalk { EmptyRing, Outline }
import ./figure { Hanging }

// The camera zooms to fit these spots, with room round them for arms and legs.
fn frame_around(spots: [Spot]) -> Text {
  (left, right) = extent(spots.map(spot => Int(spot.x)))
  (top, bottom) = extent(spots.map(spot => Int(spot.y)))
  width = max(right - left + 220, (bottom - top + 220) * 5 / 3)
  height = width * 3 / 5
  "{(left + right - width) / 2} {(top + bottom - height) / 2} {width} {height}"
}

fn extent(numbers: [Int]) -> (Int, Int) {
  least = numbers.min() else panic("there's nothing to frame")
  most = numbers.max() else panic("there's nothing to frame")
  (least, most)
}

pub view Sketch(pose: Pose) {
  <svg class="sketch" viewBox={frame_around(pose.places)} aria-hidden="true">
    <Outline pose={pose}/>
    for i, place in pose.places key i { <EmptyRing place={place}/> }
  </svg>
}

pub view Photo(pose: Pose, picture: Picture) {
  <svg
    class="photo"
    viewBox={frame_around(picture.places[..] + picture.singers)}
    role="img"
    aria-label="{pose.shape.label}, {picture.filled_count()} of 5 on their marks"
  >
    <Outline pose={pose}/>
    for place in 0..5 if not picture.is_filled(place) {
      <Miss
        place={picture.places[place]}
        singer={picture.casting[place]}
        spot={picture.singer_at(place)}
      />
    }
    for singer in Singer.all {
      spot = picture.singers[Int(singer)]
      (across, down) = (F64(spot.x - singer.hook), F64(spot.y))
      <Hanging
        singer={singer}
        length={across.hypot(down)}
        angle={across.atan2(down)}
        mood={if picture.has_landed(singer) { :posing } else { :singing }}
      />
    }
  </svg>
}

// An empty place, tied to the singer who was matched to it.
view Miss(place: Spot, singer: Singer, spot: Spot) {
  <line class="miss" x1={place.x} y1={place.y} x2={spot.x} y2={spot.y} stroke={singer.color}/>
  <EmptyRing place={place}/>
}
