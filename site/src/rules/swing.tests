test "the periods are those in the textbooks" {
  expect Swing { rope: 40, pull: 0 }.period().is_near(4.0121, 0.0001)

  // A swing from 30 degrees takes 1.74% longer, and one from 60 takes 7.32% longer.
  expect Swing { rope: 40, pull: 30 }.period().is_near(4.0121 * 1.01741, 0.0001)
  expect Swing { rope: 40, pull: 60 }.period().is_near(4.0121 * 1.07318, 0.0001)
}

test "at every setting, a wider swing takes slightly longer" {
  for rope in shortest_rope..=longest_rope {
    for pull in 0..furthest_pull {
      narrow = Swing { rope, pull }.period()
      wide = Swing { rope, pull: pull + 1 }.period()
      expect narrow < wide < narrow * 1.003
    }
  }
}

test "at every setting, a longer rope takes longer" {
  for rope in shortest_rope..longest_rope {
    for pull in 0..=furthest_pull {
      expect Swing { rope, pull }.period() < Swing { rope: rope + 1, pull }.period()
    }
  }
}

test "a swing starts from its pull, and with no motor it never goes higher" (
  swing: Swing,
  ms: u16,
) {
  pull = F64(swing.pull).to_radians()
  expect swing.angle_at(0.0).is_near(-pull, 1e-6)
  expect swing.angle_at(F64(ms) / 1000.0).abs() <= pull + 1e-6
}

test "the formula agrees with Newton's law, stepped a millisecond at a time" (swing: Swing) {
  step = 0.001
  strength = 9.81 / (F64(swing.rope) / 10.0)
  var angle = -F64(swing.pull).to_radians(), speed = 0.0
  for ms in 1..=20_000 {
    angle += speed * step / 2.0
    speed -= strength * angle.sin() * step
    angle += speed * step / 2.0
    if ms % 700 == 0 { expect swing.angle_at(F64(ms) * step).is_near(angle, 1e-4) }
  }
}
