import test_tabs { BrowserTab, css, open_tab, wait }
import ./testing { drawn_at, is_near, open_on_touch_screen }

with test_tabs

// Ash opens on three meters of rope from a hook at -240, pulled back 25 degrees. His period is
// 3.516 seconds, and the first song's count-in takes 0.92.
test "the band is counted in, and then dropped together" {
  tab = open_tab("/")
  expect is_near(drawn_at(tab, :ash), -366.8, 271.9)
  tab.click("Drop them!")
  for count in ["5", "6", "7", "8"] {
    wait(100ms)
    expect tab.texts(css(".count-in")) == [count]
    expect is_near(drawn_at(tab, :ash), -366.8, 271.9)
    wait(130ms)
  }

  wait(1758ms)
  expect tab.count(css(".count-in")) == 0
  expect is_near(drawn_at(tab, :ash), -113.2, 271.9)
  expect is_near(drawn_at(tab, :eli), 402.0, 430.0, within: 8.0)
}

test "stopping puts the band back at the start" {
  tab = open_tab("/")
  tab.click("Drop them!")
  wait(2s)
  tab.click("Stop")
  wait(1s)
  expect is_near(drawn_at(tab, :ash), -366.8, 271.9) and tab.is_visible("Drop them!")
}

test "the busiest song fits a laptop, and doesn't spill sideways on a phone" {
  tab = open_tab("/?song=strings")
  expect tab.bounding_box(css(".hall")).height <= 805.0
  hints = tab.bounding_box("Show me")
  expect hints.y + hints.height <= 800.0
  for width in [320, 390, 768, 900] {
    tab.resize(width, 800)
    expect not tab.overflows_horizontally(css("html"))
  }
}

test "on a phone, a face brings up that singer's controls" {
  tab = open_tab("/")
  tab.resize(390, 800)
  expect tab.is_visible("Ash's rope") and not tab.is_visible("Dex's rope")
  tab.tap("Dex")
  tab.tap("More rope for Dex")
  expect tab.value("Dex's rope") == "43" and not tab.is_visible("Ash's rope")
}

// Scrolls just far enough to bring a control's foot to the foot of the window.
fn scroll_down_to(tab: BrowserTab, control: Str, height: Int) {
  tab.scroll_by(css("#stage"), 0.0, -2000.0)
  box = tab.bounding_box(control)
  tab.scroll_by(css("header"), 0.0, max((box.y + box.height - F64(height)).ceil(), 0.0))
}

// Layout is in fractions of a pixel, and scrolling is in whole ones.
fn is_stage_in_view(tab: BrowserTab, height: Int) -> Bool {
  stage = tab.bounding_box(css("#stage"))
  stage.y > -1.0 and stage.y + stage.height < F64(height) + 1.0
}

// This song's count-in takes a second.
test "on a phone that's on its side, a show brings the stage into view" {
  tab = open_on_touch_screen("strings")
  tab.set_frame_rate(4)
  for (width, height) in [(844, 340), (667, 331)] {
    tab.resize(width, height)
    for button in ["Drop them!", "Show me"] {
      scroll_down_to(tab, button, height)
      expect not is_stage_in_view(tab, height)
      tab.tap(button)
      wait(1s)
      expect is_stage_in_view(tab, height)
      tab.tap("Stop")
      wait(1s)
    }
  }
}

test "however a show starts, the whole stage is in view, and the page moves only if it has to" {
  set_time_limit(120s)
  tab = open_on_touch_screen("strings")
  tab.set_frame_rate(4)
  var scrolls = 0, stays = 0
  for (width, height) in [
    (390, 664), (320, 256), (568, 320), (932, 370), (1024, 500), (1366, 768),
  ] {
    tab.resize(width, height)
    for (start, seen) in [
      ("Drop them!", "Drop them!"),
      ("Show me", "Show me"),
      ("d", "Setlist"),
      ("d", "Undo"),
      ("d", css(".shots li:last-child")),
    ] {
      scroll_down_to(tab, seen, height)
      (was_in_view, page_before) = (is_stage_in_view(tab, height), tab.bounding_box(css(".hall")).y)
      if start == "d" { tab.press("d") } else { tab.tap(start) }
      wait(1s)
      expect (width, seen, is_stage_in_view(tab, height)) == (width, seen, true)
      if was_in_view { expect tab.bounding_box(css(".hall")).y == page_before }
      if was_in_view { stays += 1 } else { scrolls += 1 }
      tab.press("escape")
    }
  }

  expect scrolls >= 10 and stays >= 10
}

test "nothing that's pressed at random breaks the page" {
  set_time_limit(120s)
  open_tab("/?song=closer").run_random_steps(60)
}
