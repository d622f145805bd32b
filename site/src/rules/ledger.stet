// The save, as entries that each have a key of their own.
//
// A browser has no lock on its storage, so a tab that rewrote the whole career could undo what
// another had just added to it. Writing an entry can only replace one of the same song and kind.
import json { Json }
import ./band { Release }
import ./career { Career }
import ./picture { Percent }
import ./songs { Song }

pub const key_prefix = "five-singers.ledger."

pub type Deed = swings(Release) | show(score: Percent, release: Release, is_solo: Bool) | help

pub Deed is Json { is_saved = true }

// These names are in the saved keys, so they can't be changed.
pub type Kind = swings | solo_show | helped_show | help

table kind_of(deed: Deed) -> Kind {
  :swings(_)         => :swings
  :show(_, _, true)  => :solo_show
  :show(_, _, false) => :helped_show
  :help              => :help
}

pub data Entry { song: Song, deed: Deed }

pub fn key_for(song: Song, kind: Kind) -> Text { "{key_prefix}{kind.name}.{song.id()}" }

pub fn Entry.key(self) -> Text { key_for(@song, kind_of(@deed)) }

pub proof fn only_entries_of_one_song_and_kind_share_a_key(a: Entry, b: Entry) {
  claim (a.key() == b.key()) == (a.song == b.song and kind_of(a.deed) == kind_of(b.deed))
}

pub fn Entry.parse(key: Str, text: Str) -> Entry? {
  claim if result is some(entry) { entry.key() == key }

  song = try Song.from_id(try key.cut_last('.').1)
  entry = Entry { song, deed: try json.try_decode<Deed>(text) }
  if entry.key() == key { entry } else { none }
}

// Of two entries for one key, the later is kept, unless it's a worse show.
pub fn Entry.replaces(self, earlier: Entry?) -> Bool {
  claim result == match (@deed, earlier?.deed) {
    (:show(score, _, _), some(:show(best, _, _))) => score >= best
    else => true
  }

  not (@deed is :show(score, _, _) and earlier?.deed is some(:show(best, _, _)) and score < best)
}

pub type Ledger { pub readonly entries: Map<Text, Entry> = Map() }
  claim every key, entry in @entries { entry.key() == key }

pub fn Ledger.new() -> Ledger { Ledger {} }

pub fn Ledger.add(edit self, entry: Entry) {
  spec rival = (old @entries).get(entry.key())
  claim @entries.get(entry.key()) == if entry.replaces(rival) { entry } else { rival }
  claim every key, kept in @entries { kept == entry or (old @entries).get(key) == kept }
  claim every key, kept in old @entries {
    if kept.song != entry.song or kind_of(kept.deed) != kind_of(entry.deed) {
      @entries.get(key) == kept
    }
  }

  // A show only ever gives way to one that's as good.
  claim every key, kept in old @entries {
    if kept.deed is :show(best, _, _) {
      @entries.get(key)?.deed is some(:show(score, _, _)) and score >= best
    }
  }

  key = entry.key()
  if @entries.get(key) is some(kept) {
    proof only_entries_of_one_song_and_kind_share_a_key(kept, entry)
  }

  if entry.replaces(@entries.get(key)) { @entries[key] = entry }
}

// Adds every entry to a career.
pub fn Ledger.onto(self, earlier: Career) -> Career {
  claim every _, entry in @entries { is_in(result, entry) }
  claim every _, entry in @entries { has_its_take(result, entry, @entries.values()) }
  claim every song: Song { loses_nothing(result, song, earlier) }
  claim every song: Song { comes_from(result, song, earlier, @entries.values()) }

  // A song's helped shows come after its solo ones, and the later of two that tie has the take.
  in_order = @entries.values().sorted_by(entry => kind_of(entry.deed) == :helped_show)
  var career = earlier
  for i, entry in in_order {
    invariant every done in in_order[..i] { is_in(career, done) }
    invariant every done in in_order[..i] { has_its_take(career, done, in_order[..i]) }
    invariant every song: Song { loses_nothing(career, song, earlier) }
    invariant every song: Song { comes_from(career, song, earlier, in_order[..i]) }

    match entry.deed {
      :swings(release) => career.set_release(entry.song, release)
      :show(score, release, is_solo) => career.record(entry.song, score, release, is_solo)
      :help => career.mark_helped(entry.song)
    }
  }

  career
}

// Whether a career has all that an entry set or earned.
spec fn is_in(career: Career, entry: Entry) -> Bool {
  match entry.deed {
    :swings(release) => career.release(entry.song) == release
    :show(score, _, is_solo) => career.best(entry.song) is some(best)
      and best >= score
      and (not is_solo or (career.best_solo(entry.song) is some(solo) and solo >= score))
    :help => career.is_helped(entry.song)
  }
}

// A show with the song's best score has its take, unless it's solo and a helped show ties it.
spec fn has_its_take(career: Career, entry: Entry, entries: [Entry]) -> Bool {
  if entry.deed is :show(score, release, is_solo) and career.best(entry.song) == score {
    career.best_take(entry.song) == release
      or (is_solo and any other in entries {
        other.song == entry.song and other.deed is :show(tie, _, false) and tie == score
      })
  } else {
    true
  }
}

spec fn loses_nothing(career: Career, song: Song, earlier: Career) -> Bool {
  is_at_least(career.best(song), earlier.best(song))
    and is_at_least(career.best_solo(song), earlier.best_solo(song))
    and (career.is_helped(song) or not earlier.is_helped(song))
}

spec fn is_at_least(score: Percent?, earlier: Percent?) -> Bool {
  least = earlier else return true
  score is some(now) and now >= least
}

// Whether all that a career says of a song is either as it was, or from one of the song's entries.
spec fn comes_from(career: Career, song: Song, earlier: Career, entries: [Entry]) -> Bool {
  has_same_best =
    career.best(song) == earlier.best(song) and career.best_take(song) == earlier.best_take(song)
  swings_are_due = career.release(song) == earlier.release(song) or any entry in entries {
    entry.song == song and entry.deed == :swings(career.release(song))
  }

  best_is_due = has_same_best or any entry in entries {
    entry.song == song
      and entry.deed is :show(score, release, _)
      and career.best(song) == score
      and career.best_take(song) == release
  }

  solo_is_due = career.best_solo(song) == earlier.best_solo(song) or any entry in entries {
    entry.song == song and entry.deed is :show(score, _, true) and career.best_solo(song) == score
  }

  help_is_due = career.is_helped(song) == earlier.is_helped(song)
    or any entry in entries { entry.song == song and entry.deed == :help }

  swings_are_due and best_is_due and solo_is_due and help_is_due
}

// The rest follows a deed all the way, from the ledger that it's added to, to the career that the
// player then sees.
fn career_after(ledger: Ledger, earlier: Career, song: Song, deed: Deed) -> Career {
  var next = ledger
  next.add(Entry { song, deed })
  next.onto(earlier)
}

pub proof fn swings_are_kept_as_set(ledger: Ledger, earlier: Career, song: Song, release: Release) {
  claim career_after(ledger, earlier, song, :swings(release)).release(song) == release
}

pub proof fn a_helped_show_leaves_the_solo_score_alone(
  ledger: Ledger,
  earlier: Career,
  song: Song,
  score: Percent,
  release: Release,
) {
  claim career_after(ledger, earlier, song, :show(score, release, false)).best_solo(song)
    == ledger.onto(earlier).best_solo(song)
}

// A ledger doesn't know which of two shows came last, and takes a helped one to be the later.
pub proof fn a_show_that_ties_or_beats_the_best_gets_the_take(
  ledger: Ledger,
  earlier: Career,
  song: Song,
  score: Percent,
  release: Release,
  is_solo: Bool,
) {
  require score >= (ledger.onto(earlier).best(song) else 0)
  require not is_solo or every _, kept in ledger.entries {
    not (kept.song == song and kept.deed is :show(tie, _, false) and tie == score)
  }

  spec career = career_after(ledger, earlier, song, :show(score, release, is_solo))
  claim career.best(song) == score and career.best_take(song) == release
}
