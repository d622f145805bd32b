import test_tabs { css, open_tab }
import ./testing { drawn_at, is_near, swing_of }

with test_tabs

test "Start over can be undone and redone" {
  tab = open_tab("/")
  expect tab.is_disabled("Undo") and tab.is_disabled("Start over")
  tab.click("More rope for Eli")
  tab.click("Start over")
  expect swing_of(tab, :eli) == "4.6/25"
  tab.click("Undo")
  expect swing_of(tab, :eli) == "4.7/25"
  tab.click("Redo")
  expect swing_of(tab, :eli) == "4.6/25" and tab.is_disabled("Redo")
}

// Reading the desk would move this test to Chromium, where its 2,000 keys take over a minute.
test "Undo goes back 1,000 steps, and no further" {
  set_time_limit(120s)
  tab = open_tab("/")
  for key in ["2", "down", "1"] { tab.press(key) }
  for _ in 0..500 {
    for key in ["left", "right"] { tab.press(key) }
  }

  for _ in 0..1000 {
    expect tab.count(css("[aria-label=Undo]:enabled")) == 1
    tab.press("ctrl+z")
  }

  expect tab.count(css("[aria-label=Undo]:disabled")) == 1

  // Ash is at 3.0/25, and Benji is still at 3.5/25.
  expect is_near(drawn_at(tab, :ash), -366.8, 271.9)
  expect is_near(drawn_at(tab, :benji), -267.9, 317.2)
}

test "Redo does nothing while the band is in the air" {
  tab = open_tab("/")
  for key in ["down", "ctrl+z", "d", "ctrl+shift+z", "d"] { tab.press(key) }
  expect swing_of(tab, :ash) == "3.0/25"
  tab.press("ctrl+shift+z")
  expect swing_of(tab, :ash) == "3.1/25"
}
