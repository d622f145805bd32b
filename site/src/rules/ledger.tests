import ./band { release_of }

// Each deed is done to the first song or the second, straight to a career and through a ledger.
test "a ledger gives the career that its deeds would have made" (deeds: [(Bool, Deed)]) {
  songs = [Song.tour(:halo), :encore(42)]
  var career = Career(), ledger = Ledger()
  for (is_second, drawn) in deeds {
    song = songs[if is_second { 1 } else { 0 }]

    // Scores are rounded so that they often tie, and a show is solo until its song is helped.
    deed: Deed = match drawn {
      :show(score, release, _) => :show(score / 25 * 25, release, not career.is_helped(song))
      else => drawn
    }

    match deed {
      :swings(release) => career.set_release(song, release)
      :show(score, release, is_solo) => career.record(song, score, release, is_solo)
      :help => career.mark_helped(song)
    }

    key = Entry { song, deed }.key()
    ledger.add(Entry.parse(key, json.encode(deed)) else panic("an entry didn't read back"))
  }

  expect ledger.onto(Career()) == career
}

test "a helped show that ties a solo one has the take, in whatever order they're read" {
  song = Song.tour(:halo)
  var ledger = Ledger()
  ledger.add(Entry { song, deed: :show(70, release_of([(40, 10); 5]), false) })
  ledger.add(Entry { song, deed: :show(70, release_of([(20, 10); 5]), true) })
  expect ledger.onto(Career()).best_take(song) == release_of([(40, 10); 5])
}
