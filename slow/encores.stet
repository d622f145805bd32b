// Composes every encore, which takes two minutes on four cores. It checks that each is the routine
// that it was, and that README.md's figures are right. Run it after any change in site/src/rules:
//
//     stet build slow/encores.stet -o tmp/encores && tmp/encores
import parallel
import ../site/src/rules/band { Singer }
import ../site/src/rules/composer { roughness }
import ../site/src/rules/solutions { Solutions }
import ../site/src/rules/songs { Song, opening_release }
import ../site/src/rules/survey { after_hints, fingerprint, is_within_limits, ring_gap, score_of }

// There's one for each 1,111 encores. Links and saved scores rely on them, so don't update them.
const fingerprints: List<Text> = [
  "189c840d0384224f",
  "009dba385247d703",
  "a50d99644c973a76",
  "8e4844626f544e9b",
  "ab43faa5a8fbd9aa",
  "89089c1d09cf04c3",
  "ed9ecdac7c93495b",
  "994c8fab30e68a58",
  "86ee1daf70cb9cb3",
]

fn main() -> u8 {
  encores = parallel.filled_by(9999, i => Song.encore(i + 1).routine())
  untouched = encores.map(encore => score_of(encore, opening_release))
  hinted = parallel.map(encores, encore => {
    score_of(encore, after_hints(Solutions(encore), opening_release, Singer.all))
  })

  checks = [
    ("none has changed", encores.chunks(1111).map(chunk => fingerprint(chunk)) == fingerprints),
    ("all are within the limits", encores.all(is_within_limits)),
    ("hints solve them all", hinted.all(score => score == 100)),
    ("5,478 have two poses", encores.count(encore => encore.poses.size == 2) == 5478),
    ("2,935 are rougher than the tour", encores.count(encore => roughness(encore) > 27) == 2935),
    ("2,274 are more crowded", encores.count(encore => ring_gap(encore) < 38.0) == 2274),
    ("38 give untouched swings 60%", untouched.count(score => score >= 60) == 38),
    ("8 give them silver", untouched.count(score => score >= 65) == 8),
    ("only two are alike", Set.of(encores).size == 9998 and encores[1228 - 1] == encores[8384 - 1]),
  ]

  for (label, holds) in checks {
    Console.print("{if holds { "ok" } else { "FAILED" }}: {label}")
  }

  if checks.all(((_, holds)) => holds) { 0 } else { 1 }
}
