import test_tabs { BrowserTab, css, open_tab, wait }
import ./testing {
  chosen_in, drawn_at, locked_in, point_on_slider, point_on_stage, swing_of, swings_in,
}

with test_tabs

test "the whole game can be played from the keyboard" {
  tab = open_tab("/")
  for key in ["4", "down", "down", "up", "left", "left", "left", "right"] { tab.press(key) }
  expect swing_of(tab, :dex) == "4.3/27"
  tab.press("ctrl+z")
  expect swing_of(tab, :dex) == "4.3/28"
  tab.press("ctrl+shift+z")
  tab.press("d")
  for key in ["down", "ctrl+z"] { tab.press(key) }
  expect tab.is_visible("Stop") and swing_of(tab, :dex) == "4.3/27"
  tab.press("escape")
  expect tab.is_visible("Drop them!")
}

test "a slider that has the focus moves once, and only itself" {
  tab = open_tab("/")
  tab.press_in("Benji's rope", "right")
  tab.press_in("Rehearse", "right")
  expect swing_of(tab, :benji) == "3.5/25" and tab.value("Rehearse") == "1"
}

fn slide_ash_to_49(tab: BrowserTab) {
  point_on_slider(tab, "Ash's rope", 30)
  tab.pointer_down()
  point_on_slider(tab, "Ash's rope", 49)
  tab.pointer_up()
}

test "a singer's number takes the arrow keys from a slider, and from the waves" {
  tab = open_tab("/")
  slide_ash_to_49(tab)
  for key in ["2", "down"] { tab.press(key) }
  expect swings_in(tab) == "4.9/25 3.5/25 3.8/25 4.2/25 4.6/25" and chosen_in(tab) == "Benji"
  tab.click("Rehearse")
  for key in ["3", "down"] { tab.press(key) }
  expect swings_in(tab) == "4.9/25 3.5/25 3.9/25 4.2/25 4.6/25" and tab.value("Rehearse") == "32"
}

test "a slider keeps the arrow keys until a number is pressed, even its own singer's" {
  tab = open_tab("/")
  slide_ash_to_49(tab)
  tab.press("down")
  expect swing_of(tab, :ash) == "4.8/25"
  for key in ["1", "down"] { tab.press(key) }
  expect swing_of(tab, :ash) == "4.9/25"
}

type Way =
  | number
  | number_in_a_show
  | number_in_a_drag
  | number_in_a_slide
  | face
  | mouse_on_stage
  | finger_on_stage
  | finger_on_slider

fn choose_dex(tab: BrowserTab, way: Way) {
  (x, y) = drawn_at(tab, if way == :number_in_a_drag { :ash } else { :dex })
  match way {
    :number => tab.press("4")
    :number_in_a_show => for key in ["d", "4", "d"] { tab.press(key) }
    :face => tab.click("Dex")
    :number_in_a_drag | :mouse_on_stage => {
      point_on_stage(tab, x, y)
      tab.pointer_down()
      if way == :number_in_a_drag { tab.press("4") }
      point_on_stage(tab, x, y + 30.0)
      tab.pointer_up()
    }
    :number_in_a_slide => {
      tab.point_at("Ash's pull", 30.0, 12.0)
      tab.pointer_down()
      tab.press("4")
      tab.point_at("Ash's pull", 60.0, 12.0)
      tab.pointer_up()
    }
    :finger_on_stage => {
      tab.finger_down(css("#stage"), x, y)
      tab.finger_move(css("#stage"), x, y + 60.0)
      tab.finger_up()
    }
    :finger_on_slider => {
      tab.finger_down("Dex's pull", 30.0, 12.0)
      tab.finger_move("Dex's pull", 70.0, 12.0)
      tab.finger_up()
    }
  }
}

test "wherever the focus was, the arrows and L act on none but the singer who was last chosen" {
  set_time_limit(240s)
  tab = open_tab("/")
  tab.set_frame_rate(4)
  for control in ["Ash", "Ash's rope", "More pull for Ash", "Lock Ash", "Dex's pull", "Rehearse"] {
    for way in Way.all {
      tab.focus(control)
      choose_dex(tab, way)

      // On coming back from another tab, whatever has the focus hears that it has it again.
      focused = css(".strip:focus-within")
      if tab.count(focused) > 0 { tab.fire_event(focused, "focusin") }
      before = swings_in(tab).words().list()
      for key in ["down", "l"] { tab.press(key) }
      after = swings_in(tab).words().list()
      expect (control, way, locked_in(tab), chosen_in(tab)) == (control, way, "Dex", "Dex")
      expect after[..3] == before[..3] and after[4] == before[4]
      if way.name.starts_with("number") { expect swing_of(tab, :dex) == "4.3/25" }
      tab.press("l")
      if tab.is_enabled("Start over") { tab.click("Start over") }
      tab.press("escape")
    }
  }
}

test "How to play gives the discs and the keys, which do nothing behind it" {
  tab = open_tab("/")
  tab.click("How to play")
  expect tab.has_text(css(".how-to-play"), "silver at 65%, gold at 85%, platinum at 100%")
  expect tab.is_visible("Choose Eli")
  tab.press("d")
  tab.click("Close")
  expect tab.is_visible("Drop them!")
}

test "the keys still work when a show has disabled the control that had the focus" {
  tab = open_tab("/")
  tab.press_in("Benji's rope", "d")
  wait(500ms)
  expect tab.is_visible("Stop")
  tab.press("d")
  expect tab.is_visible("Drop them!")
  tab.click("Show me")
  wait(500ms)
  tab.press("escape")
  expect tab.is_visible("Drop them!")
}

test "Redo does nothing while the band is in the air" {
  tab = open_tab("/")
  for key in ["down", "ctrl+z", "d", "ctrl+shift+z", "d"] { tab.press(key) }
  expect swing_of(tab, :ash) == "3.0/25"
  tab.press("ctrl+shift+z")
  expect swing_of(tab, :ash) == "3.1/25"
}

test "holding a key repeats a nudge, but not the drop or the sound's switch" {
  tab = open_tab("/")
  for key in ["down", "m", "d"] {
    tab.key_down(key)
    tab.key_repeat(key)
    tab.key_up(key)
  }

  expect swing_of(tab, :ash) == "3.2/25" and tab.is_visible("Stop")
  expect tab.attribute("Sound", "aria-pressed") == "false"
}
