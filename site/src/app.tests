import test_tabs { css, open_tab, wait }
import ./testing { drawn_at, is_near }

with test_tabs

// Ash opens on three meters of rope from a hook at -240, pulled back 25 degrees. His period is
// 3.516 seconds, and the first song's count-in takes 0.92.
test "the band is counted in, and then dropped together" {
  tab = open_tab("/")
  expect is_near(drawn_at(tab, "ash"), -366.8, 271.9)
  tab.click("Drop them!")
  for count in ["5", "6", "7", "8"] {
    wait(100ms)
    expect tab.texts(css(".count-in")) == [count]
    expect is_near(drawn_at(tab, "ash"), -366.8, 271.9)
    wait(130ms)
  }

  wait(1758ms)
  expect tab.count(css(".count-in")) == 0
  expect is_near(drawn_at(tab, "ash"), -113.2, 271.9)
  expect is_near(drawn_at(tab, "eli"), 402.0, 430.0, within: 8.0)
}

test "stopping puts the band back at the start" {
  tab = open_tab("/")
  tab.click("Drop them!")
  wait(2s)
  tab.click("Stop")
  wait(1s)
  expect is_near(drawn_at(tab, "ash"), -366.8, 271.9) and tab.is_visible("Drop them!")
}

test "the busiest song fits a laptop, and doesn't spill sideways on a phone" {
  tab = open_tab("/?song=strings")
  expect tab.bounding_box(css(".hall")).height <= 805.0
  hints = tab.bounding_box("Show me")
  expect hints.y + hints.height <= 800.0
  for width in [320, 390, 768, 900] {
    tab.resize(width, 800)
    expect not tab.overflows_horizontally(css("html"))
  }
}

test "on a phone, a face brings up that singer's controls" {
  tab = open_tab("/")
  tab.resize(390, 800)
  expect tab.is_visible("Ash's rope") and not tab.is_visible("Dex's rope")
  tab.tap("Dex")
  tab.tap("More rope for Dex")
  expect tab.value("Dex's rope") == "43" and not tab.is_visible("Ash's rope")
}

test "nothing that's pressed at random breaks the page" {
  set_time_limit(120s)
  open_tab("/?song=closer").run_random_steps(60)
}
