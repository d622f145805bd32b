import test_tabs { open_tab, wait }
import ./testing { swing_of }

with test_tabs

test "the whole game can be played from the keyboard" {
  tab = open_tab("/")
  for key in ["4", "down", "down", "up", "left", "left", "left", "right"] { tab.press(key) }
  expect swing_of(tab, :dex) == "4.3/27"
  tab.press("ctrl+z")
  expect swing_of(tab, :dex) == "4.3/28"
  tab.press("ctrl+shift+z")
  tab.press("d")
  for key in ["down", "ctrl+z"] { tab.press(key) }
  expect tab.is_visible("Stop") and swing_of(tab, :dex) == "4.3/27"
  tab.press("escape")
  expect tab.is_visible("Drop them!")
}

test "a slider that has the focus moves once, and only itself" {
  tab = open_tab("/")
  tab.press_in("Benji's rope", "right")
  tab.press_in("Rehearse", "right")
  expect swing_of(tab, :benji) == "3.5/25" and tab.value("Rehearse") == "1"
}

test "the keys still work when a show has disabled the control that had the focus" {
  tab = open_tab("/")
  tab.press_in("Benji's rope", "d")
  wait(500ms)
  expect tab.is_visible("Stop")
  tab.press("d")
  expect tab.is_visible("Drop them!")
  tab.click("Show me")
  wait(500ms)
  tab.press("escape")
  expect tab.is_visible("Drop them!")
}

test "holding a key repeats a nudge, but not the drop or the sound's switch" {
  tab = open_tab("/")
  for key in ["down", "m", "d"] {
    tab.key_down(key)
    tab.key_repeat(key)
    tab.key_up(key)
  }

  expect swing_of(tab, :ash) == "3.2/25" and tab.is_visible("Stop")
  expect tab.attribute("Sound", "aria-pressed") == "false"
}
