import ./survey { fingerprint, is_within_limits, ring_gap, score_of, summary }

test "every song on the tour can be played perfectly, but not by leaving the swings alone" {
  for track in Track.all {
    routine = Song.tour(track).routine()
    expect score_of(routine, routine.solution) == 100
    expect score_of(routine, opening_release) < 60
  }
}

test "every pose on the tour looks like its name" {
  for track in Track.all { expect roughness(choreography(track)) <= 27 }
}

test "no ring on the tour crowds another's number" {
  for track in Track.all { expect ring_gap(choreography(track)) >= 38.0 }
}

test "an encore's poses look like their names, and can be played perfectly" {
  for number in [1, 2, 42, 9999] {
    routine = Song.encore(number).routine()
    expect roughness(routine) <= 30 and routine.poses.size >= 2
    expect score_of(routine, routine.solution) == 100
  }
}

test "the worst encores are as bad as README.md says" {
  expect roughness(encore_routine(3567)) == 35
  expect ring_gap(encore_routine(4350)).is_near(18.0, 0.1)
  expect score_of(encore_routine(9860), opening_release) == 70
}

test "the tour leads into the encores, which go round" {
  expect Song.tour(:step_up).next() == :tour(:valerie)
  expect Song.tour(:strings).next() == :encore(1)
  expect Song.encore(41).next() == :encore(42)
  expect Song.encore(9999).next() == :encore(1)
}

test "a song's id leads back to it" (song: Song) { expect Song.from_id(song.id()) == song }

expect Song.from_id(each("", "encore-", "encore-0", "encore-10000", "encore-x", "Valerie")) is none

// Links and saved scores name a song only by its id. So if one of these tests fails, a change to
// the songs, the composer, the shapes or the swings has changed what they mean. Don't update the
// test.
test "the tour's songs keep their ids, and stay the routines that they were" {
  songs = Track.all.map(track => Song.tour(track))
  expect songs.map(song => song.id()).join(" ")
    == "step_up valerie closer halo top straight falling strings"
  expect fingerprint(songs.map(song => song.routine())) == "0fd66c791e555e20"
}

test "an encore stays the routine that it was" {
  expect summary(encore_routine(2)) == "460|36/37 48/54 29/25 49/60 27/15|8:zigzag 12:climb 20:line"
  expect summary(encore_routine(42)) == "540|30/15 27/27 26/32 25/55 24/56|8:line 12:climb"
  expect summary(encore_routine(1523))
    == "530|34/41 32/36 48/48 34/31 47/52|8:line 16:zigzag 24:halo"
  expect summary(encore_routine(4474)) == "580|28/48 28/42 30/32 33/38 34/25|4:line 12:slide"
  expect summary(encore_routine(7242)) == "450|38/53 36/31 39/32 46/55 49/45|8:slide 12:huddle"
  expect summary(encore_routine(9999))
    == "520|51/30 51/34 52/52 52/55 51/60|4:climb 12:line 20:huddle"
}

// slow/encores.stet does the same for them all.
test "the first 200 encores stay the routines that they were, within README.md's limits" {
  set_time_limit(3m)
  routines = List.filled_by(200, i => Song.encore(i + 1).routine())
  expect fingerprint(routines) == "7a34942f7b1f7946"
  for routine in routines { expect is_within_limits(routine) }
}
