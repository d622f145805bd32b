import ./band { formation_at, release_of, spot_at }

test "a singer who's held where he already is keeps his setting" {
  for rope in shortest_rope..=longest_rope {
    for pull in 0..=furthest_pull {
      swing = Swing { rope, pull }
      expect swing_toward(:dex, spot_at(:dex, swing, 0)) == swing
    }
  }
}

test "a swing stops at its limits" {
  expect swing_toward(:cruz, Spot { x: 300, y: 400 }) == Swing { rope: 40, pull: 0 }
  expect swing_toward(:cruz, Spot { x: -900, y: -50 }) == Swing { rope: 55, pull: 60 }
  expect swing_toward(:cruz, Spot { x: 0, y: 0 }) == Swing { rope: 20, pull: 0 }
}

test "the nearest singer is picked up, unless the chosen one is under the pointer too" {
  // Ash is at (-240, 350), and Benji is at (-263, 352).
  formation = formation_at(release_of([(35, 0), (38, 22), (20, 0), (20, 0), (20, 0)]), 0)
  expect singer_near(formation, Spot { x: -260, y: 350 }, :eli, Locks()) == :benji
  expect singer_near(formation, Spot { x: -260, y: 350 }, :ash, Locks()) == :ash
  expect singer_near(formation, Spot { x: -260, y: 500 }, :ash, Locks()) is none
}

test "a locked singer is passed over, just as if he were far away" {
  formation = formation_at(release_of([(35, 0), (38, 22), (36, 35), (36, 48), (55, 60)]), 0)
  for who_is_locked in 0..32 {
    var locks = Locks(), without_them = copy formation
    for i, singer in Singer.all {
      if (who_is_locked >> i) % 2 == 1 {
        locks.toggle(singer)
        without_them[i] = Spot { x: 9000, y: 9000 }
      }
    }

    for chosen in Singer.all {
      for x in -360..=-40 by 20 {
        point = Spot { x: i16(x), y: 310 }
        expect singer_near(formation, point, chosen, locks)
          == singer_near(without_them, point, chosen, Locks())
      }
    }
  }
}
