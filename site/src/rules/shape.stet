// The shapes that a pose can be named for, and how near a formation comes to one.
import ./band { Formation, Spot }

pub table Shape | label: Str {
  climb         | "Rising diagonal"
  slide         | "Falling diagonal"
  vee           | "The V"
  pyramid       | "Pyramid"
  line          | "Chorus line"
  zigzag        | "The W"
  huddle        | "Huddle"
  halo          | "Halo"
}

// A shape's points from left to right, in centimeters across and then down from its middle.
table ideal(shape: Shape) -> ([F64; 5], [F64; 5]) {
  :climb   => ([-220.0, -110.0, 0.0, 110.0, 220.0], [120.0, 60.0, 0.0, -60.0, -120.0])
  :slide   => ([-220.0, -110.0, 0.0, 110.0, 220.0], [-120.0, -60.0, 0.0, 60.0, 120.0])
  :vee     => ([-220.0, -110.0, 0.0, 110.0, 220.0], [-80.0, 20.0, 120.0, 20.0, -80.0])
  :pyramid => ([-220.0, -110.0, 0.0, 110.0, 220.0], [80.0, -20.0, -120.0, -20.0, 80.0])
  :line    => ([-260.0, -130.0, 0.0, 130.0, 260.0], [0.0, 0.0, 0.0, 0.0, 0.0])
  :zigzag  => ([-220.0, -110.0, 0.0, 110.0, 220.0], [-60.0, 90.0, -60.0, 90.0, -60.0])
  :huddle  => ([-71.0, -44.0, 0.0, 44.0, 71.0], [-23.0, 61.0, -76.0, 61.0, -23.0])
  :halo    => ([-162.0, -100.0, 0.0, 100.0, 162.0], [-53.0, 138.0, -170.0, 138.0, -53.0])
}

const ideals = Shape.all.map(ideal)

// A shape is still itself if it's this much narrower or wider, or shorter or taller.
const least_stretch = 0.8
const most_stretch = 1.5

// The band from left to right, measured from its own middle, with nobody's name on it.
pub type Silhouette { xs: [F64; 5], ys: [F64; 5] }

pub fn Silhouette.new(formation: Formation) -> Silhouette {
  var spots = formation
  spots.sort_by(spot => spot.x)
  middle_x = F64(spots.sum(spot => Int(spot.x))) / 5.0
  middle_y = F64(spots.sum(spot => Int(spot.y))) / 5.0
  var xs = [0.0; 5], ys = [0.0; 5]
  for i, spot in spots {
    xs[i] = F64(spot.x) - middle_x
    ys[i] = F64(spot.y) - middle_y
  }

  Silhouette { xs, ys }
}

// How far a typical singer is from a shape, in centimeters, once the shape has been stretched to
// suit the band. This only guides the composer, and has no part in a score.
pub fn Silhouette.roughness(self, shape: Shape) -> F64 {
  (xs, ys) = ideals[Int(shape)]
  ((squared_error(xs, @xs) + squared_error(ys, @ys)) / 5.0).sqrt()
}

// What's left over after a least-squares fit along one axis.
fn squared_error(wanted: [F64; 5], real: [F64; 5]) -> F64 {
  size = dot(wanted, wanted)
  overlap = dot(wanted, real)
  stretch = if size == 0.0 { 1.0 } else { (overlap / size).clamp(least_stretch, most_stretch) }
  max(dot(real, real) - 2.0 * stretch * overlap + stretch * stretch * size, 0.0)
}

fn dot(a: [F64; 5], b: [F64; 5]) -> F64 {
  a[0] * b[0] + a[1] * b[1] + a[2] * b[2] + a[3] * b[3] + a[4] * b[4]
}

// The places in the order that a pen would join them, to draw the shape.
pub fn Shape.outline(self, places: Formation) -> List<Spot> {
  spots = places.sorted_by(spot => spot.x)
  if self is :huddle | :halo { [0, 2, 4, 3, 1, 0].map(i => spots[i]) } else { spots }
}
