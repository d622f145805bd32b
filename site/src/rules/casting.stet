// Matches each place in a pose to a different singer, in the way that fits best.
import ./band { Singer }

// The singer for each place.
pub type Casting = [Singer; 5]

// For each place, the points that each singer would earn in it.
pub type Points = [[u16; 5]; 5]

pub fn has_no_repeats(casting: Casting) -> Bool {
  [a, b, c, d, e] = casting
  a != b
    and a != c
    and a != d
    and a != e
    and b != c
    and b != d
    and b != e
    and c != d
    and c != e
    and d != e
}

pub fn total(points: Points, casting: Casting) -> Int {
  var sum = 0
  for place, singer in casting { sum += points[place][Int(singer)] }
  sum
}

// Giving each place its nearest free singer can leave a later place with a very bad one, so this
// tries every casting.
pub fn best_casting(points: Points) -> Casting {
  claim every singer: Singer { result.count(cast => cast == singer) == 1 }
  claim every other: Casting { is_no_better(points, other, result) }

  var best: Casting = [:ash, :benji, :cruz, :dex, :eli]
  for number in 0..casting_count {
    invariant has_no_repeats(best)
    invariant every tried in 0..number { is_no_better(points, numbered(tried), best) }

    casting = numbered(number)
    if has_no_repeats(casting) and total(points, casting) > total(points, best) { best = casting }
  }

  prove every other: Casting { is_no_better(points, other, best) } by { has_a_number(other) }
  best
}

// The 120 ways to give each place a different singer.
pub fn all_castings() -> List<Casting> {
  claim every casting: Casting { result.has(casting) == has_no_repeats(casting) }

  all = List.filled_by(casting_count, number => numbered(number))

  // Every casting has a number, so none is missing.
  prove every casting: Casting { all[number_of(casting)] == casting } by { has_a_number(casting) }
  all.filter(has_no_repeats)
}

spec fn is_no_better(points: Points, other: Casting, best: Casting) -> Bool {
  if has_no_repeats(other) { total(points, other) <= total(points, best) }
}

// Each casting, with or without repeats, is a number of five digits in base five.
const casting_count = 3125

fn numbered(number: Int) -> Casting {
  [digit(number), digit(number / 5), digit(number / 25), digit(number / 125), digit(number / 625)]
}

fn digit(number: Int) -> Singer { Singer.all[number % 5] }

spec fn number_of(casting: Casting) -> Int {
  [a, b, c, d, e] = casting
  Int(a) + 5 * Int(b) + 25 * Int(c) + 125 * Int(d) + 625 * Int(e)
}

proof fn has_a_number(casting: Casting) {
  claim 0 <= number_of(casting) < casting_count and numbered(number_of(casting)) == casting
}

// A slip in has_no_repeats would change the search and its claim alike, so this pins it down.
pub proof fn no_repeats_means_everyone_is_cast(casting: Casting) {
  claim has_no_repeats(casting) == Singer.all.all(singer => casting.has(singer))
}
