import test_tabs { open_tab }
import ../testing { all_but_ash, is_helped, locked_in, play, rig_all, swings_in }

with test_tabs

const best = "3.0/25 4.4/16 3.9/27 3.0/27 2.3/26"

test "Best take brings back the best score's swings after a reload, as one step for Undo" {
  tab = open_tab("/")
  rig_all(tab, all_but_ash)
  expect tab.is_disabled("Best take")
  expect play(tab).total == "81%"
  tab.click("Start over")
  expect play(tab).total == "37%"
  tab.visit("/?song=valerie")
  expect tab.is_disabled("Best take")
  tab.visit("/?song=step_up")
  tab.reload()
  tab.click("Best take")
  expect swings_in(tab) == best and tab.is_disabled("Best take")
  expect play(tab).total == "81%"
  tab.click("Undo")
  expect swings_in(tab) == "3.0/25 3.4/25 3.8/25 4.2/25 4.6/25" and tab.is_disabled("Undo")
  expect not is_helped(tab)
}

test "Best take is disabled while the band is in the air" {
  tab = open_tab("/")
  expect play(tab).total == "37%"
  tab.click("More rope for Ash")
  for start in ["Drop them!", "Show me"] {
    expect not tab.is_disabled("Best take")
    tab.click(start)
    expect tab.is_disabled("Best take")
    tab.click("Stop")
  }
}

test "Best take comes back whole, and unlocks just those whom it moves" {
  tab = open_tab("/")
  rig_all(tab, all_but_ash)
  expect play(tab).total == "81%"
  for button in ["Start over", "Lock Ash", "Lock Benji", "Best take"] { tab.click(button) }
  expect swings_in(tab) == best and locked_in(tab) == "Ash"
  expect play(tab).total == "81%" and not is_helped(tab)
}
