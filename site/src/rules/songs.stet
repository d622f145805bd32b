// The songs: a tour of eight, and then numbered encores that are composed when they're asked for.
import ./band { release_of }
import ./composer { compose }
import ./routine { Cue, Routine, Tempo }
import ./shape { Shape }

pub table Track | title: Str               | tempo: Tempo {
  step_up       | "Step Up to Me"          | 460
  valerie       | "V for Valerie"          | 520
  closer        | "Come a Little Closer"   | 500
  halo          | "Halo, Goodbye"          | 470
  top           | "Top of the Pile"        | 550
  straight      | "Give It to Me Straight" | 460
  falling       | "Falling for You"        | 520
  strings       | "Strings Attached"       | 460
}

// The tour's routines were picked from many thousands of the composer's attempts, for their tidy
// poses. This table has their marked beats, and the next has each swing's rope and pull.
table cues(track: Track) -> List<(Int, Shape)> {
  :step_up  => [(4, :climb)]
  :valerie  => [(8, :vee)]
  :closer   => [(8, :climb), (16, :huddle)]
  :halo     => [(8, :zigzag), (16, :halo)]
  :top      => [(8, :huddle), (16, :pyramid)]
  :straight => [(4, :line), (12, :vee), (20, :zigzag)]
  :falling  => [(8, :huddle), (16, :vee), (24, :slide)]
  :strings  => [(8, :climb), (16, :huddle), (20, :line), (28, :zigzag)]
}

table swings(track: Track) -> [(Int, Int); 5] {
  :step_up  => [(49, 36), (43, 31), (37, 28), (31, 29), (24, 31)]
  :valerie  => [(44, 60), (47, 52), (52, 58), (44, 37), (36, 45)]
  :closer   => [(55, 53), (52, 47), (49, 37), (44, 37), (42, 41)]
  :halo     => [(23, 51), (20, 54), (41, 43), (22, 20), (40, 39)]
  :top      => [(26, 59), (27, 43), (33, 37), (44, 45), (42, 58)]
  :straight => [(33, 41), (38, 45), (37, 42), (42, 60), (27, 23)]
  :falling  => [(20, 28), (22, 57), (34, 54), (44, 58), (42, 52)]
  :strings  => [(53, 47), (51, 30), (45, 33), (44, 30), (41, 32)]
}

fn choreography(track: Track) -> Routine {
  marked = cues(track).map(((beat, shape)) => Cue { beat, shape })
  Routine(release_of(swings(track)), track.tempo, marked)
}

// How the swings hang before the player has touched them. It makes a plain wave.
pub const opening_release = release_of([(30, 25), (34, 25), (38, 25), (42, 25), (46, 25)])

pub const last_encore = 9999
pub type EncoreNumber = Int where 1 <= it <= last_encore, "Choose a number from 1 to 9,999."

pub type Song = tour(Track) | encore(EncoreNumber)

pub fn Song.routine(self) -> Routine {
  match self {
    :tour(track) => choreography(track)
    :encore(number) => compose(number, 3, 8)
  }
}

pub fn Song.title(self) -> Text {
  match self {
    :tour(track) => track.title
    :encore(number) => "Encore No. {number}"
  }
}

pub fn Song.next(self) -> Song {
  match self {
    :tour(track) => Track.all.get(Int(track) + 1).map(next => Song.tour(next)) else :encore(1)
    :encore(number) => :encore(number % last_encore + 1)
  }
}

// The song's name in a link, and among the saved scores.
pub fn Song.id(self) -> Text {
  match self {
    :tour(track) => track.name
    :encore(number) => "encore-{number}"
  }
}

pub fn Song.from_id(id: Str) -> Song? {
  if Track.from_name(id) is some(track) { return :tour(track) }
  number = try (try id.strip_prefix("encore-")).to_int()
  :encore(try EncoreNumber.of(number))
}
