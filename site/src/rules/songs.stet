// The songs: a tour of eight, and then numbered encores that are composed when they're asked for.
import ./band { release_of }
import ./composer { compose, roughness }
import ./routine { Cue, Routine, Tempo }
import ./shape { Shape }

pub table Track | title: Str               | tempo: Tempo {
  step_up       | "Step Up to Me"          | 460
  valerie       | "V for Valerie"          | 520
  closer        | "Come a Little Closer"   | 500
  halo          | "Halo, Goodbye"          | 480
  top           | "Top of the Pile"        | 580
  straight      | "Give It to Me Straight" | 510
  falling       | "Falling for You"        | 570
  strings       | "Strings Attached"       | 500
}

// The tour's routines were picked from many thousands of the composer's attempts, for their tidy
// poses. This table has their marked beats, and the next has each swing's rope and pull.
table cues(track: Track) -> List<(Int, Shape)> {
  :step_up  => [(4, :climb)]
  :valerie  => [(8, :vee)]
  :closer   => [(8, :climb), (16, :huddle)]
  :halo     => [(4, :zigzag), (12, :halo)]
  :top      => [(4, :line), (12, :pyramid)]
  :straight => [(4, :line), (12, :vee), (20, :zigzag)]
  :falling  => [(4, :line), (12, :slide), (20, :huddle)]
  :strings  => [(4, :line), (8, :climb), (16, :huddle), (24, :zigzag)]
}

table swings(track: Track) -> [(Int, Int); 5] {
  :step_up  => [(49, 36), (43, 31), (37, 28), (31, 29), (24, 31)]
  :valerie  => [(44, 60), (47, 52), (52, 58), (44, 37), (36, 45)]
  :closer   => [(55, 53), (52, 47), (49, 37), (44, 37), (42, 41)]
  :halo     => [(44, 49), (24, 32), (43, 45), (20, 29), (25, 43)]
  :top      => [(34, 56), (24, 33), (38, 57), (23, 60), (31, 56)]
  :straight => [(42, 50), (46, 52), (45, 45), (50, 60), (33, 34)]
  :falling  => [(27, 52), (28, 46), (31, 51), (32, 57), (33, 54)]
  :strings  => [(46, 60), (46, 60), (42, 54), (39, 53), (40, 60)]
}

fn choreography(track: Track) -> Routine {
  marked = cues(track).map(((beat, shape)) => Cue { beat, shape })
  Routine(release_of(swings(track)), track.tempo, marked)
}

// How the swings hang before the player has touched them. It makes a plain wave.
pub const opening_release = release_of([(30, 25), (34, 25), (38, 25), (42, 25), (46, 25)])

pub const last_encore = 9999
pub type EncoreNumber = Int where 1 <= it <= last_encore, "Choose a number from 1 to 9,999."

pub type Song = tour(Track) | encore(EncoreNumber)

pub fn Song.routine(self) -> Routine {
  match self {
    :tour(track) => choreography(track)
    :encore(number) => encore_routine(number)
  }
}

// Three tidy poses are hard to find in a moment, so an encore settles for two if it has to.
fn encore_routine(number: EncoreNumber) -> Routine {
  bold = compose(number, 3, 8)
  if roughness(bold) <= 30 { bold } else { compose(number, 2, 6) }
}

pub fn Song.title(self) -> Text {
  match self {
    :tour(track) => track.title
    :encore(number) => "Encore No. {number}"
  }
}

pub fn Song.next(self) -> Song {
  match self {
    :tour(track) => Track.all.get(Int(track) + 1).map(next => Song.tour(next)) else :encore(1)
    :encore(number) => :encore(number % last_encore + 1)
  }
}

// The song's name in a link, and among the saved scores.
pub fn Song.id(self) -> Text {
  match self {
    :tour(track) => track.name
    :encore(number) => "encore-{number}"
  }
}

pub fn Song.from_id(id: Str) -> Song? {
  if Track.from_name(id) is some(track) { return :tour(track) }
  number = try (try id.strip_prefix("encore-")).to_int()
  :encore(try EncoreNumber.of(number))
}

// So a link opens the song that it was made for, and no two songs share a saved score.
pub proof fn an_id_leads_back(song: Song) { claim Song.from_id(song.id()) == song }
