import test_tabs { css, open_tab }
import ../testing { drawn_at, is_near, rig_all, swing_of, swings_in }

with test_tabs

test "the sliders move one singer, and show his period" {
  tab = open_tab("/")
  tab.type("Cruz's rope", "40")
  tab.type("Cruz's pull", "30")
  expect swings_in(tab) == "3.0/25 3.4/25 4.0/30 4.2/25 4.6/25"
  expect is_near(drawn_at(tab, :cruz), -200.0, 346.4)
  expect tab.texts(css(".chosen .period")) == ["Back in 4.08 s"]
  tab.type("Cruz's pull", "60")
  expect tab.texts(css(".chosen .period")) == ["Back in 4.31 s"]
}

test "the steppers go one notch, and stop at the limits" {
  tab = open_tab("/")
  tab.click("More rope for Ash")
  tab.click("Less pull for Ash")
  expect swing_of(tab, :ash) == "3.1/24"
  tab.type("Ash's rope", "55")
  tab.click("More rope for Ash")
  expect swing_of(tab, :ash) == "5.5/24"
}

// A routine may come from any setting, so one that can't be reached could make a song unplayable.
test "the sliders reach every rope and pull" {
  tab = open_tab("/")
  rig_all(tab, [(20, 0), (55, 60), (20, 60), (55, 0), (21, 1)])
  expect swings_in(tab) == "2.0/0 5.5/60 2.0/60 5.5/0 2.1/1"
}

test "on a phone, the faces show who's locked, and the padlock is in view with the stage" {
  tab = open_tab("/")
  tab.resize(390, 800)
  for button in ["Cruz", "Lock Cruz", "Ash"] { tab.tap(button) }
  expect tab.is_visible(css("[aria-label=Cruz] .locked")) and tab.count(css(".desk .locked")) == 1
  expect tab.attribute("Cruz", "aria-description") == "Locked"
  expect tab.attribute("Ash", "aria-description") is none
  for target in [css("#stage"), "Lock Ash", "Ash's rope", "Ash's pull"] {
    box = tab.bounding_box(target)
    expect tab.is_visible(target) and box.y >= 0.0 and box.y + box.height <= 800.0
  }

  for button in ["Eli", "Lock Eli"] { tab.tap(button) }
  for width in [390, 320] {
    tab.resize(width, 800)
    expect not tab.overflows_horizontally(css("html"))
  }
}
