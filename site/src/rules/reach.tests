import ./band { formation_at, release_of, spot_at }

test "a singer who's held where he already is keeps his setting" {
  for rope in shortest_rope..=longest_rope {
    for pull in 0..=furthest_pull {
      swing = Swing { rope, pull }
      expect swing_toward(:dex, spot_at(:dex, swing, 0)) == swing
    }
  }
}

test "a swing stops at its limits" {
  expect swing_toward(:cruz, Spot { x: 300, y: 400 }) == Swing { rope: 40, pull: 0 }
  expect swing_toward(:cruz, Spot { x: -900, y: -50 }) == Swing { rope: 55, pull: 60 }
  expect swing_toward(:cruz, Spot { x: 0, y: 0 }) == Swing { rope: 20, pull: 0 }
}

test "the nearest singer is picked up, unless the chosen one is under the pointer too" {
  // Ash is at (-240, 350), and Benji is at (-263, 352).
  formation = formation_at(release_of([(35, 0), (38, 22), (20, 0), (20, 0), (20, 0)]), 0)
  expect singer_near(formation, Spot { x: -260, y: 350 }, :eli) == :benji
  expect singer_near(formation, Spot { x: -260, y: 350 }, :ash) == :ash
  expect singer_near(formation, Spot { x: -260, y: 500 }, :ash) is none
}
