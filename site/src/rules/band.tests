test "each singer starts behind his own hook, by his own rope and pull" {
  release = release_of([(20, 0), (40, 30), (50, 60), (30, 45), (55, 0)])
  expect formation_at(release, 0) == [
    Spot { x: -240, y: 200 },
    Spot { x: -320, y: 346 },
    Spot { x: -433, y: 250 },
    Spot { x: -92, y: 212 },
    Spot { x: 240, y: 550 },
  ]
}

test "a singer is under his hook after a quarter of a period, and in front after a half" {
  // This swing's period is 4.082 seconds.
  swing = Swing { rope: 40, pull: 30 }
  expect spot_at(:dex, swing, 1020) == Spot { x: 120, y: 400 }
  expect spot_at(:dex, swing, 2041) == Spot { x: 320, y: 346 }
}

test "a singer stays at the end of his rope" (singer: Singer, swing: Swing, ms: u16) {
  hook = Spot { x: i16(singer.hook), y: 0 }
  expect spot_at(singer, swing, ms).distance(hook).is_near(swing.centimeters(), 1.0)
}

expect Spot { x: -10, y: 5 }.distance(Spot { x: 20, y: 45 }) == 50.0
