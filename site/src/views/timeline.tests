import test_tabs { css, open_tab, wait }
import ../testing {
  chosen_in, drawn_at, is_near, numbers_in, point_on_stage, swing_of, swings_in, untouched,
}

with test_tabs

// The first song has two bars of 32 ticks each, and its flash is between them.
test "the waves are the singers' sway, and the marker is on the flash" {
  tab = open_tab("/")
  ash = numbers_in(tab, ".wave[stroke='#5fd4ff']", "points")
  expect ash.size == 130 and ash[..2] == [0.0, 367.0] and ash[64..66] == [32.0, 114.0]
  expect tab.attribute(css(".marker"), "style") == "left: 50%;"
}

test "rehearsing moves the band, and takes no picture" {
  tab = open_tab("/")
  tab.type("Rehearse", "32")
  expect is_near(drawn_at(tab, :eli), 413.0, 426.0)
  expect tab.attribute(css(".playhead"), "style") == "left: 50%;"
  expect tab.attribute("Rehearse", "aria-valuetext") == "Bar 2, beat 1"
  tab.type("Eli's rope", "24")
  tab.type("Eli's pull", "31")
  expect is_near(drawn_at(tab, :eli), 349.0, 214.0)
  tab.type("Rehearse", "64")
  expect tab.count(css(".photo")) == 0
}

test "a pose's card goes to its beat, and back again" {
  tab = open_tab("/")
  tab.click(css(".shot"))
  expect tab.value("Rehearse") == "32" and tab.attribute(css(".shot"), "aria-pressed") == "true"
  tab.click(css(".shot"))
  expect tab.value("Rehearse") == "0"
}

test "Escape rewinds a rehearsal, and moves no swing" {
  tab = open_tab("/")
  tab.click(css(".shot"))
  expect tab.attribute("Rehearse", "aria-valuetext") == "Bar 2, beat 1"
  tab.press("escape")
  expect tab.attribute("Rehearse", "aria-valuetext") == "Bar 1, beat 1"
  expect tab.attribute(css(".shot"), "aria-pressed") == "false" and swings_in(tab) == untouched
}

test "pressing a singer in a rehearsal chooses him and rewinds, without moving his swing" {
  tab = open_tab("/")
  tab.type("Rehearse", "32")
  point_on_stage(tab, 413.0, 426.0)
  tab.pointer_down()
  point_on_stage(tab, 100.0, 300.0)
  tab.pointer_up()
  expect tab.value("Rehearse") == "0" and chosen_in(tab) == "Eli"
  expect swing_of(tab, :eli) == "4.6/25"
}

test "a drop from a rehearsal still begins at the first bar" {
  tab = open_tab("/")
  tab.type("Rehearse", "40")
  tab.click("Drop them!")
  wait(500ms)
  expect is_near(drawn_at(tab, :ash), -366.8, 271.9) and tab.count(css(".photo")) == 0
}

test "each flash has its own marker" {
  tab = open_tab("/?song=closer")
  expect tab.attribute(css(".marker:nth-of-type(1)"), "style") == "left: 40%;"
  expect tab.attribute(css(".marker:nth-of-type(2)"), "style") == "left: 80%;"
}

test "in a demonstration, the waves are the choreographer's" {
  tab = open_tab("/")
  tab.click("Show me")
  expect numbers_in(tab, ".wave[stroke='#5fd4ff']", "points")[..2] == [0.0, 528.0]
}

test "each singer has his own wave" {
  tab = open_tab("/")
  at_the_flash = List.filled_by(5, i => numbers_in(tab, ".wave:nth-of-type({i + 1})", "points")[65])
  expect at_the_flash == [114.0, -24.0, -157.0, -287.0, -413.0]
}
