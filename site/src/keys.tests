import test_tabs { css, open_tab, wait }
import ./testing { point_on_stage, setting_of }

with test_tabs

test "the whole game can be played from the keyboard" {
  tab = open_tab("/")
  for key in ["4", "down", "down", "up", "left", "left", "left", "right"] { tab.press(key) }
  expect setting_of(tab, 4) == "4.3 m 27°"
  tab.press("ctrl+z")
  expect setting_of(tab, 4) == "4.3 m 28°"
  tab.press("ctrl+shift+z")
  tab.press("d")
  for key in ["down", "ctrl+z"] { tab.press(key) }
  expect tab.is_visible("Stop") and setting_of(tab, 4) == "4.3 m 27°"
  tab.press("escape")
  expect tab.is_visible("Drop them!")
}

test "a slider that has the focus moves once, and only itself" {
  tab = open_tab("/")
  tab.press_in("Benji's rope", "right")
  tab.press_in("Rehearse", "right")
  expect setting_of(tab, 2) == "3.5 m 25°" and tab.value("Rehearse") == "1"
}

test "Escape gives up a drag" {
  tab = open_tab("/")
  point_on_stage(tab, -161.0, 344.0)
  tab.pointer_down()
  point_on_stage(tab, -300.0, 400.0)
  expect setting_of(tab, 3) == "5.0 m 37°"
  tab.press("escape")
  point_on_stage(tab, -200.0, 400.0)
  tab.pointer_up()
  expect setting_of(tab, 3) == "3.8 m 25°" and tab.is_disabled("Undo")
}

test "a drop in the middle of a drag uses the swing as it's held, and ends the drag" {
  tab = open_tab("/")
  point_on_stage(tab, -161.0, 344.0)
  tab.pointer_down()
  point_on_stage(tab, -300.0, 400.0)
  tab.press("d")
  wait(200ms)
  tab.press("d")
  point_on_stage(tab, -100.0, 250.0)
  tab.pointer_up()
  expect setting_of(tab, 3) == "5.0 m 37°"
}

test "the help gives the discs and the keys, which do nothing behind it" {
  tab = open_tab("/")
  tab.click("How to play")
  expect tab.has_text(css(".help"), "silver at 65%, gold at 85%, platinum at 100%")
  expect tab.is_visible("Choose Eli")
  tab.press("d")
  tab.click("Close")
  expect tab.is_visible("Drop them!")
}

test "the keys still work when a show has disabled the control that had the focus" {
  tab = open_tab("/")
  tab.press_in("Benji's rope", "d")
  wait(500ms)
  expect tab.is_visible("Stop")
  tab.press("d")
  expect tab.is_visible("Drop them!")
  tab.click("Show me")
  wait(500ms)
  tab.press("escape")
  expect tab.is_visible("Drop them!")
}

test "Redo does nothing while the band is in the air" {
  tab = open_tab("/")
  for key in ["down", "ctrl+z", "d", "ctrl+shift+z", "d"] { tab.press(key) }
  expect setting_of(tab, 1) == "3.0 m 25°"
  tab.press("ctrl+shift+z")
  expect setting_of(tab, 1) == "3.1 m 25°"
}

test "holding a key repeats a nudge, but not the drop or the sound's switch" {
  tab = open_tab("/")
  for key in ["down", "m", "d"] {
    tab.key_down(key)
    tab.key_repeat(key)
    tab.key_up(key)
  }

  expect setting_of(tab, 1) == "3.2 m 25°" and tab.is_visible("Stop")
  expect tab.attribute("Sound", "aria-pressed") == "false"
}
