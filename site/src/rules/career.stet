// What's remembered between visits: each song's swings, scores and best take, and whether the
// player has had help with it.
import json { Json }
import ./band { Release }
import ./picture { Percent }
import ./songs { Song, Track, opening_release }

pub table Disc | label: Str | least_score: Int {
  silver       | "Silver"   | 65
  gold         | "Gold"     | 85
  platinum     | "Platinum" | 100
}

pub fn disc_for(score: Percent) -> Disc? {
  claim (result == :platinum) == (score == 100)
  claim (result == :gold) == (85 <= score < 100)
  claim (result == :silver) == (65 <= score < 85)
  claim (result is none) == (score < 65)

  Disc.all.last_where(disc => disc.least_score <= score)
}

// These are all keyed by a song's id. A score from an old save has no take.
pub type Career {
  releases: Map<Text, Release> = Map(),
  scores: Map<Text, Percent> = Map(),
  takes: Map<Text, Release> = Map(),
  solos: Map<Text, Percent> = Map(),
  helped: Set<Text> = Set(),
}
  // A solo score never exceeds the best.
  claim every id, solo in @solos { @scores.get(id) is some(best) and best >= solo }

  // Nothing that's done to a career takes away anything that was earned.
  claim every method {
    every id, earlier in old @scores { @scores.get(id) is some(best) and best >= earlier }
  }
  claim every method {
    every id, earlier in old @solos { @solos.get(id) is some(solo) and solo >= earlier }
  }

  // A song that has been helped stays so.
  claim every method {
    every id in old @helped { @helped.has(id) }
  }

// Older pages saved a whole career as JSON. That's now only read, since this page saves a ledger's
// entries instead (ledger.stet). So the fields above have to keep their names.
pub Career is Json

pub fn Career.new() -> Career {
  claim every song: Song {
    result.best(song) is none and result.release(song) == opening_release
  }

  Career {}
}

pub fn Career.release(self, song: Song) -> Release { @releases.get(song.id()) else opening_release }

pub fn Career.set_release(edit self, song: Song, release: Release) {
  claim @release(song) == release
  claim every other: Song {
    other == song or @release(other) == (old self).release(other)
  }

  claim identical(self, Career { ..old self, releases: @releases })

  @releases[song.id()] = release
}

pub fn Career.best(self, song: Song) -> Percent? { @scores.get(song.id()) }

pub fn Career.disc(self, song: Song) -> Disc? { disc_for(try @best(song)) }

pub fn Career.best_take(self, song: Song) -> Release? { @takes.get(song.id()) }

pub fn Career.best_solo(self, song: Song) -> Percent? { @solos.get(song.id()) }

pub fn Career.is_helped(self, song: Song) -> Bool { @helped.has(song.id()) }

pub fn Career.mark_helped(edit self, song: Song) {
  claim every other: Song {
    @is_helped(other) == (other == song or (old self).is_helped(other))
  }

  claim identical(self, Career { ..old self, helped: @helped })

  @helped.add(song.id())
}

// Whether a show is solo is settled at its drop, and the song may have been helped since.
pub fn Career.record(edit self, song: Song, score: Percent, release: Release, is_solo: Bool) {
  spec earlier = old self
  claim @best(song) == max(score, earlier.best(song) else 0)
  claim @best_take(song) == if @best(song) == score { release } else { earlier.best_take(song) }
  claim if is_solo {
    @best_solo(song) == max(score, earlier.best_solo(song) else 0)
  }

  claim if not is_solo { identical(@solos, old @solos) }
  claim every other: Song {
    if other != song {
      @best(other) == earlier.best(other)
        and @best_take(other) == earlier.best_take(other)
        and @best_solo(other) == earlier.best_solo(other)
    }
  }

  claim identical(@releases, old @releases) and identical(@helped, old @helped)

  if score >= (@best(song) else 0) { @takes[song.id()] = release }
  @scores[song.id()] = max(score, @best(song) else 0)
  if is_solo { @solos[song.id()] = max(score, @best_solo(song) else 0) }
}

// Where to pick up: the first song on the tour that has no disc, or else the encores.
pub fn Career.next_song(self) -> Song {
  track = Track.all.first_where(track => @disc(:tour(track)) is none) else return :encore(1)
  :tour(track)
}
