// The shapes that a pose can be named for, and how near a formation comes to one.
import ./band { Formation }

pub table Shape | label: Str {
  climb         | "Rising diagonal"
  slide         | "Falling diagonal"
  vee           | "The V"
  pyramid       | "Pyramid"
  line          | "Chorus line"
  zigzag        | "The W"
  huddle        | "Huddle"
  halo          | "Halo"
}

// A shape's points from left to right, in centimeters from its middle.
table ideal(shape: Shape) -> [(F64, F64); 5] {
  :climb   => [(-220.0, 120.0), (-110.0, 60.0), (0.0, 0.0), (110.0, -60.0), (220.0, -120.0)]
  :slide   => [(-220.0, -120.0), (-110.0, -60.0), (0.0, 0.0), (110.0, 60.0), (220.0, 120.0)]
  :vee     => [(-220.0, -80.0), (-110.0, 20.0), (0.0, 120.0), (110.0, 20.0), (220.0, -80.0)]
  :pyramid => [(-220.0, 80.0), (-110.0, -20.0), (0.0, -120.0), (110.0, -20.0), (220.0, 80.0)]
  :line    => [(-260.0, 0.0), (-130.0, 0.0), (0.0, 0.0), (130.0, 0.0), (260.0, 0.0)]
  :zigzag  => [(-220.0, -60.0), (-110.0, 90.0), (0.0, -60.0), (110.0, 90.0), (220.0, -60.0)]
  :huddle  => [(-71.0, -23.0), (-44.0, 61.0), (0.0, -76.0), (44.0, 61.0), (71.0, -23.0)]
  :halo    => [(-162.0, -53.0), (-100.0, 138.0), (0.0, -170.0), (100.0, 138.0), (162.0, -53.0)]
}

// A shape is still itself if it's this much narrower or wider, or shorter or taller.
const least_stretch = 0.85
const most_stretch = 1.3

// How far a typical singer is from the shape, in centimeters, once the shape has been moved and
// stretched to suit the band. This only guides the composer, and has no part in a score.
pub fn Shape.roughness(self, formation: Formation) -> F64 {
  var spots = formation
  spots.sort_by(spot => spot.x)
  var across = Axis {}, down = Axis {}
  for i, (x, y) in ideal(self) {
    across.add(x, F64(spots[i].x))
    down.add(y, F64(spots[i].y))
  }

  ((across.squared_error() + down.squared_error()) / 5.0).sqrt()
}

// The sums for a least-squares fit along one axis, where the ideal points add up to zero.
type Axis {
  real: F64 = 0.0,
  real_squares: F64 = 0.0,
  ideal_squares: F64 = 0.0,
  products: F64 = 0.0,
}

fn Axis.add(edit self, wanted: F64, real: F64) {
  @real += real
  @real_squares += real * real
  @ideal_squares += wanted * wanted
  @products += wanted * real
}

fn Axis.squared_error(self) -> F64 {
  spread = @real_squares - @real * @real / 5.0
  if @ideal_squares == 0.0 { return max(spread, 0.0) }
  stretch = (@products / @ideal_squares).clamp(least_stretch, most_stretch)
  max(spread - 2.0 * stretch * @products + stretch * stretch * @ideal_squares, 0.0)
}

// The places in the order that a pen would join them, to draw the shape.
pub fn Shape.outline(self, places: Formation) -> List<band.Spot> {
  spots = places.sorted_by(spot => spot.x)
  if self is :huddle | :halo { [0, 2, 4, 3, 1, 0].map(i => spots[i]) } else { spots }
}
