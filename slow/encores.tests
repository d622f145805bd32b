// Composes every encore, which takes five minutes. Run it after any change in site/src/rules:
//
//     stet test --optimized slow/encores.tests
import ../site/src/rules/composer { roughness }
import ../site/src/rules/songs { Song, opening_release }
import ../site/src/rules/survey { check_encore, fingerprint, ring_gap, score_of }

// There's one for each 1,111 encores. Links and saved scores rely on them, so don't update them.
const fingerprints: List<Text> = [
  "189c840d0384224f",
  "009dba385247d703",
  "a50d99644c973a76",
  "8e4844626f544e9b",
  "ab43faa5a8fbd9aa",
  "89089c1d09cf04c3",
  "ed9ecdac7c93495b",
  "994c8fab30e68a58",
  "86ee1daf70cb9cb3",
]

test "every encore stays the routine that it was, and README.md's figures are right" {
  set_time_limit(60m)
  routines = List.filled_by(9999, i => Song.encore(i + 1).routine())
  expect routines.chunks(1111).map(chunk => fingerprint(chunk)) == fingerprints
  for routine in routines { check_encore(routine) }

  expect routines.count(routine => routine.poses.size == 2) == 5478
  expect routines.count(routine => roughness(routine) > 27) == 2935
  expect routines.count(routine => ring_gap(routine) < 38.0) == 2274
  expect routines.count(routine => score_of(routine, opening_release) >= 60) == 38
  expect routines.count(routine => score_of(routine, opening_release) >= 65) == 8
  expect Set.of(routines).size == 9998 and routines[1228 - 1] == routines[8384 - 1]
}
