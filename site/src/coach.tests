import test_tabs { BrowserTab, css, open_tab }
import ./testing {
  all_but_ash, another_way_to_the_top, drawn_at, is_helped, numbers_in, open_coached,
  open_on_touch_screen, pick_song, point_on_slider, point_on_stage, rig_all, status_in, swing_of,
  swings_in,
}

with test_tabs

const nothing_to_do = "Every mark is filled. Drop them!"

test "the coach picks out one ring for each flash, and says which way to go" {
  tab = open_coached("strings")
  expect status_in(tab) == "Ash needs a longer rope and more pull."
  expect tab.count(css(".ring.wanted .halo")) == 4 and tab.count(css(".ring.faded")) == 16
  expect tab.texts(css(".number:not(.faded)")) == ["1", "2", "3", "4"]
  expect tab.count(css(".wanted.filled, .wanted.faded")) == 0

  tab.click("Dex")
  expect status_in(tab) == "Dex needs a slightly shorter rope and more pull."
  tab.click("Hint: Dex's rope")
  expect swing_of(tab, :dex) == "3.9/25" and status_in(tab) == "Dex needs more pull."
  tab.click("Hint: Dex's pull")
  expect swing_of(tab, :dex) == "3.9/50" and status_in(tab) == "Dex is set. Try Ash."
  expect tab.is_disabled("Dex is set") and tab.count(css(".wanted.filled")) == 4

  tab.reload()
  expect not tab.is_checked("Coach") and tab.count(css(".wanted, .faded")) == 0
}

test "the coach speaks of whoever is chosen" {
  tab = open_coached("step_up")
  tab.click("Benji")
  expect status_in(tab) == "Benji needs a longer rope and slightly more pull."
  expect numbers_in(tab, ".ring.wanted", "transform") == [85.0, 378.0]
  tab.click("Cruz")
  expect status_in(tab) == "Cruz is set. Try Ash."
  tab.click("Eli")
  expect status_in(tab) == "Eli needs a shorter rope."
  tab.click("Hint: Eli's rope")
  expect swing_of(tab, :eli) == "2.5/25" and status_in(tab) == "Eli is set. Try Ash."
}

test "the rings that are picked out follow two singers who trade places" {
  tab = open_coached("encore-33")
  for (name, rings) in [
    ("Dex", [[421.0, 334.0], [-53.0, 415.0], [286.0, 407.0]]),
    ("Eli", [[529.0, 291.0], [19.0, 345.0], [338.0, 394.0]]),
  ] {
    tab.click(name)
    expect tab.count(css(".ring.wanted")) == 3
    for i, ring in rings {
      expect numbers_in(tab, "[data-flash='{i + 1}'] .wanted", "transform") == ring
    }
  }
}

test "the coach asks nothing of a perfect release, and fades no ring" {
  tab = open_tab("/?song=top")
  rig_all(tab, another_way_to_the_top)
  tab.click("Coach")
  expect status_in(tab) == nothing_to_do and tab.count(css(".faded")) == 0
}

test "turning Coach on is help, and a change of song turns it off" {
  (tab, other) = (open_tab("/"), open_tab("/"))
  expect tab.texts(css(".tools .price"))
    == ["Turning it on marks this song as helped for good, so no later show is solo."]
  tab.click("Coach")
  expect is_helped(tab) and is_helped(other) and not other.is_checked("Coach")
  tab.click("Coach")
  expect is_helped(tab) and status_in(tab).contains("Drag a singer")
  tab.click("Coach")
  pick_song(tab, "V for Valerie")
  expect not tab.is_checked("Coach") and not is_helped(tab)
  tab.back()
  expect not tab.is_checked("Coach") and is_helped(tab)
}

test "the coach talks through a rehearsal, is quiet in a show, and leaves the keys working" {
  tab = open_coached("step_up")
  tab.press_in("Coach", "3")
  tab.type("Rehearse", "8")
  expect status_in(tab) == "Cruz is set. Try Ash."
  tab.press_in("Coach", "d")
  expect status_in(tab) == "Hold tight, boys." and tab.count(css(".wanted, .faded")) == 0
  tab.press("d")
  expect status_in(tab) == "Cruz is set. Try Ash."
}

// Drags Ash to where a setting starts him, and doesn't let go.
fn pull_ash_to(tab: BrowserTab, rope: Int, pull: Int) {
  (length, angle) = (F64(rope) * 10.0, F64(pull).to_radians())
  point_on_stage(tab, -240.0 - length * angle.sin(), length * angle.cos())
}

fn grab_ash(tab: BrowserTab) {
  tab.click("Ash")
  (x, y) = drawn_at(tab, :ash)
  point_on_stage(tab, x, y)
  tab.pointer_down()
}

// The goal has Ash at 4.7/33. The same ring takes him at 4.9/36, but the others are still out.
test "the goal holds still during a drag, and moves when it ends" {
  tab = open_coached("step_up")
  grab_ash(tab)
  pull_ash_to(tab, 49, 36)
  expect status_in(tab) == "Ash needs a slightly shorter rope and slightly less pull."
  tab.pointer_up()
  expect status_in(tab) == "Ash is set. Try Benji."
}

test "the goal holds still during a slide, whatever another tab does" {
  (tab, other) = (open_coached("step_up"), open_tab("/"))
  point_on_slider(tab, "Eli's pull", 60)
  tab.pointer_down()
  expect status_in(tab) == "Eli needs a shorter rope and less pull."
  other.type("Eli's rope", "20")
  other.type("Ash's rope", "49")
  other.type("Ash's pull", "36")
  other.click("Ash")
  tab.press("1")
  expect status_in(tab) == "Ash needs a slightly shorter rope and slightly less pull."
  tab.pointer_up()
  expect status_in(tab).contains("Ash is set.")
}

test "the goal follows another tab while a slider is held but hasn't moved" {
  (tab, other) = (open_coached("step_up"), open_tab("/"))
  point_on_slider(tab, "Ash's pull", 25)
  tab.pointer_down()
  rig_all(other, all_but_ash)
  other.click("Ash")
  tab.press("2")
  expect status_in(tab) == "Benji is set. Try Ash." and tab.is_disabled("Lock Ash")
}

// The goal has Ash at 4.8/48.
test "a drag that comes upon another perfect release isn't asked to leave it" {
  tab = open_coached("step_up")
  rig_all(tab, all_but_ash)
  grab_ash(tab)
  pull_ash_to(tab, 49, 49)
  expect swings_in(tab) == "4.9/49 4.4/16 3.9/27 3.0/27 2.3/26"
  expect status_in(tab) == nothing_to_do and tab.count(css(".faded")) == 0
  expect tab.is_disabled("Ash is set")
  pull_ash_to(tab, 44, 48)
  expect status_in(tab) == "Ash needs a longer rope."
}

test "on a phone, the switch, its words and the stage fit the screen together" {
  tab = open_on_touch_screen("strings")
  tab.tap("Coach")
  for (width, height) in [(320, 568), (390, 664), (568, 320), (667, 375), (844, 390), (915, 412)] {
    tab.resize(width, height)
    (stage, tools) = (tab.bounding_box(css("#stage")), tab.bounding_box(css(".tools")))
    expect tools.y + tools.height - stage.y <= F64(height)
    expect tab.bounding_box("Best take").y == tab.bounding_box("Start over").y
    expect not tab.overflows_horizontally(css("html"))
  }
}

test "the hint stays under the pointer when the warning goes" {
  tab = open_tab("/?song=strings")
  before = tab.bounding_box(css("#hint"))
  tab.click(css("#hint"))
  expect is_helped(tab) and (tab.bounding_box(css("#hint")).y - before.y).abs() < 1.0
}
