// The save, as entries that each have a key of their own.
//
// A browser has no lock on its storage, so a tab that rewrote the whole career could undo what
// another had just added to it. Writing an entry can only replace one of the same song and kind.
import json { Json }
import ./band { Release }
import ./career { Career }
import ./picture { Percent }
import ./songs { Song }

pub const key_prefix = "five-singers.ledger."

pub type Deed = swings(Release) | show(score: Percent, release: Release, is_solo: Bool) | help

pub Deed is Json { is_saved = true }

// These names are in the saved keys, so they can't be changed.
pub type Kind = swings | solo_show | helped_show | help

table kind_of(deed: Deed) -> Kind {
  :swings(_)         => :swings
  :show(_, _, true)  => :solo_show
  :show(_, _, false) => :helped_show
  :help              => :help
}

pub data Entry { song: Song, deed: Deed }

pub fn key_for(song: Song, kind: Kind) -> Text { "{key_prefix}{kind.name}.{song.id()}" }

pub fn Entry.key(self) -> Text { key_for(@song, kind_of(@deed)) }

pub proof fn only_entries_of_one_song_and_kind_share_a_key(a: Entry, b: Entry) {
  claim (a.key() == b.key()) == (a.song == b.song and kind_of(a.deed) == kind_of(b.deed))
}

pub fn Entry.parse(key: Str, text: Str) -> Entry? {
  claim if result is some(entry) { entry.key() == key }

  song = try Song.from_id(try key.cut_last('.').1)
  entry = Entry { song, deed: try json.try_decode<Deed>(text) }
  if entry.key() == key { entry } else { none }
}

// Of two entries for one key, the later is kept, unless it's a worse show.
pub fn Entry.replaces(self, earlier: Entry?) -> Bool {
  not (@deed is :show(score, _, _) and earlier?.deed is some(:show(best, _, _)) and score < best)
}

pub type Ledger { pub readonly entries: Map<Text, Entry> = Map() }
  claim every key, entry in @entries { entry.key() == key }

pub fn Ledger.new() -> Ledger { Ledger {} }

pub fn Ledger.add(edit self, entry: Entry) {
  claim every key, kept in old @entries {
    if kept.song != entry.song or kind_of(kept.deed) != kind_of(entry.deed) {
      @entries.get(key) == kept
    }
  }

  // A show only ever gives way to one that's as good.
  claim every key, kept in old @entries {
    if kept.deed is :show(best, _, _) {
      @entries.get(key)?.deed is some(:show(score, _, _)) and score >= best
    }
  }

  key = entry.key()
  if @entries.get(key) is some(kept) {
    proof only_entries_of_one_song_and_kind_share_a_key(kept, entry)
  }

  if entry.replaces(@entries.get(key)) { @entries[key] = entry }
}

// Adds every entry to a career.
pub fn Ledger.onto(self, earlier: Career) -> Career {
  claim every _, entry in @entries { is_in(result, entry) }

  // A song's helped shows come after its solo ones, and the later of two that tie has the take.
  in_order = @entries.values().sorted_by(entry => kind_of(entry.deed) == :helped_show)
  var career = earlier
  for i, entry in in_order {
    invariant every done in in_order[..i] { is_in(career, done) }

    match entry.deed {
      :swings(release) => career.set_release(entry.song, release)
      :show(score, release, is_solo) => career.record(entry.song, score, release, is_solo)
      :help => career.mark_helped(entry.song)
    }
  }

  career
}

// Whether a career has all that an entry earned.
spec fn is_in(career: Career, entry: Entry) -> Bool {
  match entry.deed {
    :swings(_) => true
    :show(score, _, is_solo) => career.best(entry.song) is some(best)
      and best >= score
      and (not is_solo or (career.best_solo(entry.song) is some(solo) and solo >= score))
    :help => career.is_helped(entry.song)
  }
}
