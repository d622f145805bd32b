import test_tabs { BrowserTab, css, open_tab, wait }
import ../testing { all_but_ash, is_helped, locked_in, rig_all, setting_of, swings_in, untouched }

with test_tabs

fn controls_of(name: Str) -> List<Text> {
  ["rope", "pull"].flat_map(part => [
    "{name}'s {part}",
    "Less {part} for {name}",
    "More {part} for {name}",
  ])
}

test "a locked singer's controls and arrow keys don't move him, but he can be chosen" {
  tab = open_tab("/")
  for key in ["2", "l"] { tab.press(key) }
  expect locked_in(tab) == "Benji"
  expect controls_of("Benji").all(control => tab.is_disabled(control))
  expect controls_of("Ash").all(control => tab.is_enabled(control))
  for key in ["up", "down", "left", "right"] {
    tab.press(key)
    expect swings_in(tab) == untouched
  }

  expect tab.is_disabled("Undo") and not is_helped(tab) and tab.stored_keys(:local).is_empty()
  for key in ["1", "2"] { tab.press(key) }
  expect tab.texts(css(".chosen .name b")) == ["Benji"]
  expect tab.attribute(css(".dot circle"), "fill") == "#ffd84d"
  for face in ["Ash", "Benji"] { tab.click(face) }
  for key in ["l", "down"] { tab.press(key) }
  expect locked_in(tab) == "" and setting_of(tab, 2) == "3.5 m 25°"
}

test "L works from a slider that it disables, and holding it switches the padlock once" {
  tab = open_tab("/")
  tab.press_in("Dex's rope", "l")
  expect locked_in(tab) == "Dex"
  tab.key_down("l")
  tab.key_repeat("l")
  tab.key_up("l")
  expect locked_in(tab) == ""
}

test "Start over resets only the others, and a show keeps the locks as they are" {
  tab = open_tab("/")
  rig_all(tab, all_but_ash)
  for padlock in ["Lock Benji", "Lock Eli"] { tab.click(padlock) }
  tab.click("Start over")
  expect swings_in(tab) == "3.0/25 4.4/16 3.8/25 4.2/25 2.3/26" and tab.is_disabled("Start over")
  tab.set_frame_rate(2)
  tab.click("Drop them!")
  tab.press("l")
  expect tab.count(css(".padlock:disabled")) == 5 and locked_in(tab) == "Benji Eli"
  wait(6s)
  expect tab.texts(css(".total")) == ["67%"] and tab.has_text(css(".paper"), "It was a solo show")
  tab.click("Back to the swings")
  tab.click("Undo")
  expect swings_in(tab) == "3.0/25 4.4/16 3.9/27 3.0/27 2.3/26" and locked_in(tab) == "Benji Eli"
}

test "Undo and Redo unlock just those whom they move" {
  tab = open_tab("/")
  for button in ["More rope for Ash", "Lock Ash", "More pull for Benji"] { tab.click(button) }
  expect swings_in(tab) == "3.1/25 3.4/26 3.8/25 4.2/25 4.6/25"
  tab.click("Undo")
  expect swings_in(tab) == "3.1/25 3.4/25 3.8/25 4.2/25 4.6/25" and locked_in(tab) == "Ash"
  tab.click("Undo")
  expect swings_in(tab) == untouched and locked_in(tab) == ""
  tab.click("Lock Ash")
  tab.click("Redo")
  expect setting_of(tab, 1) == "3.1 m 25°" and locked_in(tab) == ""
}

test "locks belong to their tab, and go with a reload or a change of song" {
  (first, second) = (open_tab("/"), open_tab("/"))
  first.click("Lock Ash")
  expect locked_in(second) == ""
  second.click("More rope for Ash")
  expect setting_of(first, 1) == "3.1 m 25°" and setting_of(second, 1) == "3.1 m 25°"
  expect locked_in(first) == "Ash"
  first.reload()
  expect locked_in(first) == ""
  first.click("Lock Ash")
  first.click("Setlist")
  first.click(css(".track b", text: "V for Valerie"))
  expect locked_in(first) == ""
  first.click("Lock Eli")
  first.back()
  expect first.address() == "/?song=step_up" and locked_in(first) == ""
}
