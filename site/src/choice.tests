import test_tabs { BrowserTab, css, open_tab }
import ./testing {
  chosen_in, drawn_at, locked_in, point_on_slider, point_on_stage, swing_of, swings_in,
}

with test_tabs

fn slide_ash_to_49(tab: BrowserTab) {
  point_on_slider(tab, "Ash's rope", 30)
  tab.pointer_down()
  point_on_slider(tab, "Ash's rope", 49)
  tab.pointer_up()
}

test "a singer's number takes the arrow keys from a slider, and from the waves" {
  tab = open_tab("/")
  slide_ash_to_49(tab)
  for key in ["2", "down"] { tab.press(key) }
  expect swings_in(tab) == "4.9/25 3.5/25 3.8/25 4.2/25 4.6/25" and chosen_in(tab) == "Benji"
  tab.click("Rehearse")
  for key in ["3", "down"] { tab.press(key) }
  expect swings_in(tab) == "4.9/25 3.5/25 3.9/25 4.2/25 4.6/25" and tab.value("Rehearse") == "32"
}

test "a slider keeps the arrow keys until a number is pressed, even its own singer's" {
  tab = open_tab("/")
  slide_ash_to_49(tab)
  tab.press("down")
  expect swing_of(tab, :ash) == "4.8/25"
  for key in ["1", "down"] { tab.press(key) }
  expect swing_of(tab, :ash) == "4.9/25"
}

type Way =
  | number
  | number_in_a_show
  | number_in_a_drag
  | number_in_a_slide
  | face
  | mouse_on_stage
  | finger_on_stage
  | finger_on_slider

fn choose_dex(tab: BrowserTab, way: Way) {
  (x, y) = drawn_at(tab, if way == :number_in_a_drag { :ash } else { :dex })
  match way {
    :number => tab.press("4")
    :number_in_a_show => for key in ["d", "4", "d"] { tab.press(key) }
    :face => tab.click("Dex")
    :number_in_a_drag | :mouse_on_stage => {
      point_on_stage(tab, x, y)
      tab.pointer_down()
      if way == :number_in_a_drag { tab.press("4") }
      point_on_stage(tab, x, y + 30.0)
      tab.pointer_up()
    }
    :number_in_a_slide => {
      tab.point_at("Ash's pull", 30.0, 12.0)
      tab.pointer_down()
      tab.press("4")
      tab.point_at("Ash's pull", 60.0, 12.0)
      tab.pointer_up()
    }
    :finger_on_stage => {
      tab.finger_down(css("#stage"), x, y)
      tab.finger_move(css("#stage"), x, y + 60.0)
      tab.finger_up()
    }
    :finger_on_slider => {
      tab.finger_down("Dex's pull", 30.0, 12.0)
      tab.finger_move("Dex's pull", 70.0, 12.0)
      tab.finger_up()
    }
  }
}

test "wherever the focus was, the arrows and L act on none but the singer who was last chosen" {
  set_time_limit(240s)
  tab = open_tab("/")
  tab.set_frame_rate(4)
  for control in ["Ash", "Ash's rope", "More pull for Ash", "Lock Ash", "Dex's pull", "Rehearse"] {
    for way in Way.all {
      tab.focus(control)
      choose_dex(tab, way)

      // On coming back from another tab, whatever has the focus hears that it has it again.
      focused = css(".strip:focus-within")
      if tab.count(focused) > 0 { tab.fire_event(focused, "focusin") }
      before = swings_in(tab).words().list()
      for key in ["down", "l"] { tab.press(key) }
      after = swings_in(tab).words().list()
      expect (control, way, locked_in(tab), chosen_in(tab)) == (control, way, "Dex", "Dex")
      expect after[..3] == before[..3] and after[4] == before[4]
      if way.name.starts_with("number") { expect swing_of(tab, :dex) == "4.3/25" }
      tab.press("l")
      if tab.is_enabled("Start over") { tab.click("Start over") }
      tab.press("escape")
    }
  }
}
