import test_tabs { css, open_blank_tab, open_tab, wait }
import ../testing {
  all_but_ash, close_paper, is_helped, play, rig_all, scores_in, swing_of, swings_in,
  wait_for_paper,
}

with test_tabs

test "a solo score stops rising once a hint is taken, even one that's undone" {
  tab = open_tab("/")
  expect play(tab).is_solo and scores_in(tab) == ["37%", "Solo 37%"]
  rig_all(tab, all_but_ash)
  expect play(tab).is_solo and scores_in(tab) == ["81%", "Solo 81%"]
  for button in ["Ash", "Hint for Ash", "Hint: Ash's pull", "Undo", "Undo"] { tab.click(button) }

  tab.reload()
  expect swing_of(tab, :ash) == "3.0/25" and is_helped(tab)
  tab.type("Ash's rope", "48")
  tab.type("Ash's pull", "48")
  expect not play(tab).is_solo and scores_in(tab) == ["100%", "Solo 81%"]
  expect tab.count(css(".song .platinum")) == 1

  tab.visit("/")
  expect tab.address() == "/?song=valerie" and not is_helped(tab) and scores_in(tab) == []
  tab.click("Setlist")
  expect tab.texts(css(".tracks li:first-child .best, .tracks .solo")) == ["100%", "Solo 81%"]
}

test "a worse solo show doesn't lower the solo score" {
  tab = open_tab("/")
  rig_all(tab, all_but_ash)
  expect play(tab).is_solo
  tab.click("Start over")
  expect play(tab).is_solo and scores_in(tab) == ["81%", "Solo 81%"]
}

test "Show me is help from the moment that it's pressed, in every tab" {
  (first, second) = (open_tab("/"), open_tab("/"))
  expect second.texts(css(".hints .price"))
    == ["A hint or Show me marks this song as helped for good, so no later show is solo."]
  first.click("Show me")
  first.click("Stop")
  expect is_helped(first) and is_helped(second)
  expect not play(second).is_solo and scores_in(first) == ["37%"]
}

test "a show that was dropped before another tab's hint is solo, and the next ones aren't" {
  (first, second) = (open_tab("/"), open_tab("/"))
  rig_all(first, all_but_ash)
  first.click("Drop them!")
  wait(1s)
  second.click("Hint for Ash")
  wait_for_paper(first)
  expect close_paper(first).is_solo and scores_in(first) == ["81%", "Solo 81%"]
  expect swing_of(first, :ash) == "4.8/25"
  first.click("Best take")
  expect swing_of(first, :ash) == "3.0/25"
  expect not play(first).is_solo and not play(second).is_solo
}

test "an old save keeps its best, and gets a take only when that's equaled" {
  tab = open_blank_tab()
  tab.store(:local, "five-singers.career", `{"releases":{},"scores":{"step_up":81}}`)
  tab.visit("/?song=step_up")
  expect tab.count(css(".toast")) == 0 and not is_helped(tab)
  expect scores_in(tab) == ["81%"] and tab.is_disabled("Best take")
  expect play(tab).is_solo
    and scores_in(tab) == ["81%", "Solo 37%"]
    and tab.is_disabled("Best take")
  rig_all(tab, all_but_ash)
  expect tab.is_disabled("Best take")
  expect play(tab).is_solo and scores_in(tab) == ["81%", "Solo 81%"]
  tab.click("Start over")
  tab.click("Best take")
  expect swings_in(tab) == "3.0/25 4.4/16 3.9/27 3.0/27 2.3/26"
}

test "help that couldn't be saved at the time still counts" {
  tab = open_tab("/")
  tab.click("More pull for Eli")
  tab.set_storage_full(true)
  tab.click("Hint for Eli")
  expect not play(tab).is_solo
  tab.set_storage_full(false)
  tab.click("More pull for Eli")
  tab.reload()
  expect is_helped(tab)
}
