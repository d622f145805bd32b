import test_tabs { css, open_tab, wait }
import ../testing {
  all_but_ash, another_way_to_the_top, drawn_at, is_helped, is_near, locked_in, play, rig_all,
  swing_of, swings_in, untouched,
}

with test_tabs

test "hints give the chosen singer's rope and then his pull, and can be undone" {
  tab = open_tab("/")
  tab.click("Benji")
  tab.click("Hint for Benji")
  expect swing_of(tab, :benji) == "4.1/25"
  tab.click("Hint: Benji's pull")
  expect swing_of(tab, :benji) == "4.1/28" and tab.is_disabled("Benji is set")
  expect swing_of(tab, :ash) == "3.0/25"
  tab.click("Undo")
  expect swing_of(tab, :benji) == "4.1/25"
}

test "hints move as few singers as they can" {
  tab = open_tab("/")
  rig_all(tab, all_but_ash)
  tab.click("Benji")
  tab.click("Hint for Benji")
  expect tab.is_disabled("Benji is set")
  tab.click("Ash")
  tab.click("Hint: Ash's rope")
  expect swing_of(tab, :ash) == "4.8/25"
  tab.click("Hint: Ash's pull")
  expect swings_in(tab) == "4.8/48 4.4/16 3.9/27 3.0/27 2.3/26"
  expect play(tab).total == "100%"
}

test "no hint is offered for a perfect release that isn't the routine's own" {
  tab = open_tab("/?song=top")
  rig_all(tab, another_way_to_the_top)
  for name in ["Ash", "Benji", "Cruz", "Dex", "Eli"] {
    tab.click(name)
    expect tab.is_disabled("Hint for {name}")
  }

  expect not is_helped(tab)
  tab.click("Coach")
  for name in ["Ash", "Benji", "Cruz", "Dex", "Eli"] {
    tab.click(name)
    expect tab.is_disabled("{name} is set")
  }
}

// The goal has Ash at 4.6/59.
test "sweeping the sliders learns nothing from the hint button" {
  tab = open_tab("/?song=strings")
  for (rope, pull) in [(30, 25), (46, 25), (46, 59), (46, 25)] {
    tab.type("Ash's rope", "{rope}")
    tab.type("Ash's pull", "{pull}")
    expect tab.is_enabled("Hint for Ash") and not is_helped(tab)
  }

  tab.click("Hint for Ash")
  expect swing_of(tab, :ash) == "4.6/59" and is_helped(tab) and tab.is_disabled("Ash is set")
}

test "the hint button doesn't give away that a singer is on the routine's own setting" {
  tab = open_tab("/?song=strings")
  tab.type("Ash's rope", "46")
  tab.type("Ash's pull", "60")
  expect tab.is_enabled("Hint for Ash") and not is_helped(tab)
  tab.click("Hint for Ash")
  expect swing_of(tab, :ash) == "4.6/60" and is_helped(tab) and tab.is_disabled("Ash is set")
}

test "asking for a hint that isn't needed moves nobody, but is help in every tab" {
  (tab, other) = (open_tab("/"), open_tab("/"))
  tab.click("Cruz")
  tab.click("Drop them!")
  expect tab.is_disabled("Hint for Cruz")
  tab.click("Stop")
  tab.click("Hint for Cruz")
  expect swings_in(tab) == untouched and tab.is_disabled("Undo")
  expect is_helped(tab) and tab.is_disabled("Cruz is set")
  expect other.is_enabled("Hint: Ash's rope")
  tab.visit("/?song=valerie")
  expect tab.is_enabled("Hint for Ash")
}

test "a hint unlocks a singer only if it moves him, so hints still end at 100%" {
  tab = open_tab("/")
  rig_all(tab, all_but_ash)
  for button in ["Lock Ash", "Lock Benji", "Benji", "Hint for Benji"] { tab.click(button) }
  expect is_helped(tab) and locked_in(tab) == "Ash Benji"
  for button in ["Ash", "Hint: Ash's rope"] { tab.click(button) }
  expect swing_of(tab, :ash) == "4.8/25" and locked_in(tab) == "Benji"
  for button in ["Lock Ash", "Hint: Ash's pull"] { tab.click(button) }
  expect locked_in(tab) == "Benji" and play(tab).total == "100%"
}

test "taking every hint solves an encore" {
  tab = open_tab("/?song=encore-7")
  for name in ["Ash", "Benji", "Cruz", "Dex", "Eli"] {
    tab.click(name)
    while not tab.is_disabled(css("#hint")) { tab.click(css("#hint")) }
  }

  expect play(tab).total == "100%"
}

test "a demonstration is perfect, and leaves the player's swings and score alone" {
  tab = open_tab("/")
  tab.click("Show me")
  wait(500ms)

  // Ash is on 4.9 meters of rope, pulled back 36 degrees.
  expect is_near(drawn_at(tab, :ash), -528.0, 396.4)
  wait(3s)
  expect tab.texts(css(".shot .score")) == ["100%"]
  wait(3s)
  expect tab.count(css(".paper, .photo, .best")) == 0 and tab.is_visible("Drop them!")
  expect is_near(drawn_at(tab, :ash), -366.8, 271.9)
}

test "a demonstration that's stopped takes its pictures with it" {
  tab = open_tab("/")
  tab.click("Show me")
  wait(3s)
  tab.click("Stop")
  expect tab.count(css(".photo")) == 0
}
