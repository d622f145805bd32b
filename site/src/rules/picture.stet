// A picture of the band, compared with the pose that was asked for.
import ./band { Formation, Singer, Spot }
import ./casting { Casting, Points, best_casting, has_no_repeats, total }

// A singer within this many centimeters of a place is on his mark.
pub const mark_radius = 25

pub const full_points = 10_000

// This sets how fast the points fall outside the mark. They're halved at about 75 centimeters.
const falloff = 70 * 70

pub fn is_on_mark(place: Spot, singer: Spot) -> Bool {
  claim result == (place.squared_distance(singer) <= 25 * 25)

  place.squared_distance(singer) <= mark_radius * mark_radius
}

pub fn points_for(place: Spot, singer: Spot) -> u16 {
  claim result <= full_points
  claim (result == full_points) == is_on_mark(place, singer)

  // The points are halved between 74 and 75 centimeters out.
  claim if place.squared_distance(singer) <= 74 * 74 { 2 * result > full_points }
  claim if place.squared_distance(singer) >= 75 * 75 { 2 * result < full_points }

  excess = max(place.squared_distance(singer) - mark_radius * mark_radius, 0)
  u16(full_points * falloff / (falloff + excess))
}

pub proof fn nearer_is_never_worse(place: Spot, near: Spot, far: Spot) {
  claim if place.squared_distance(near) <= place.squared_distance(far) {
    points_for(place, near) >= points_for(place, far)
  }
}

// The points that a casting earns, as the claims below count them.
spec fn fit(places: Formation, singers: Formation, casting: Casting) -> Int {
  [a, b, c, d, e] = casting
  Int(points_for(places[0], singers[Int(a)]))
    + points_for(places[1], singers[Int(b)])
    + points_for(places[2], singers[Int(c)])
    + points_for(places[3], singers[Int(d)])
    + points_for(places[4], singers[Int(e)])
}

pub type Percent = Int where 0 <= it <= 100

pub type Picture {
  pub readonly places: Formation,
  pub readonly singers: Formation,
  pub readonly casting: Casting,
  pub readonly score: Percent,
}
  // Each place is matched to a different singer, and no other such matching fits better.
  claim every singer: Singer { @casting.count(cast => cast == singer) == 1 }
  claim every other: Casting {
    if has_no_repeats(other) {
      fit(@places, @singers, other) <= fit(@places, @singers, @casting)
    }
  }
  claim @score == fit(@places, @singers, @casting) * 100 / (5 * full_points)

pub fn Picture.new(places: Formation, singers: Formation) -> Picture {
  claim result.places == places and result.singers == singers

  points = points_table(places, singers)
  best = best_casting(points)
  Picture { places, singers, casting: best, score: total(points, best) * 100 / (5 * full_points) }
}

fn points_table(places: Formation, singers: Formation) -> Points {
  claim every casting: Casting { total(result, casting) == fit(places, singers, casting) }

  [a, b, c, d, e] = places
  [
    points_at(a, singers),
    points_at(b, singers),
    points_at(c, singers),
    points_at(d, singers),
    points_at(e, singers),
  ]
}

fn points_at(place: Spot, singers: Formation) -> [u16; 5] {
  claim every singer: Singer {
    result[Int(singer)] == points_for(place, singers[Int(singer)])
  }

  [a, b, c, d, e] = singers
  [
    points_for(place, a),
    points_for(place, b),
    points_for(place, c),
    points_for(place, d),
    points_for(place, e),
  ]
}

// Where the singer who was matched to a place really was.
pub fn Picture.singer_at(self, place: Int) -> Spot { @singers[Int(@casting[place])] }

pub fn Picture.is_filled(self, place: Int) -> Bool { is_on_mark(@places[place], @singer_at(place)) }

pub fn Picture.filled_count(self) -> Int {
  claim result == range_list(0, 5).count(i => is_on_mark(@places[i], @singers[Int(@casting[i])]))
  claim (result == 5) == (@score == 100)

  [0, 1, 2, 3, 4].count(place => @is_filled(place))
}

// Whether a singer is on the mark that he was matched to.
pub fn Picture.has_landed(self, singer: Singer) -> Bool {
  claim result == any place in 0..5 {
    @casting[place] == singer and is_on_mark(@places[place], @singers[Int(singer)])
  }

  @casting.find(singer) is some(place) and @is_filled(place)
}

// Nobody who hits every mark is scored under 100, whichever singer is on which.
pub proof fn hitting_every_mark_is_perfect(picture: Picture, casting: Casting) {
  require has_no_repeats(casting)
  require every place in 0..5 {
    is_on_mark(picture.places[place], picture.singers[Int(casting[place])])
  }

  claim picture.score == 100
}

pub proof fn perfect_means_every_mark_was_hit(picture: Picture) {
  require picture.score == 100
  claim every place in 0..5 { is_on_mark(picture.places[place], picture.singer_at(place)) }
}

pub proof fn the_same_spots_score_the_same(one: Picture, other: Picture) {
  require one.places == other.places and one.singers == other.singers
  claim one.score == other.score

  prove has_no_repeats(one.casting) and has_no_repeats(other.casting)
}
