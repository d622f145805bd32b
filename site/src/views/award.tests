import test_tabs { css, open_tab }
import ../testing { all_but_ash, is_helped, play, rig_all, scores_in, swing_of }

with test_tabs

test "a solo score stops rising once a hint is taken, even one that's undone" {
  tab = open_tab("/")
  expect play(tab).is_solo and scores_in(tab) == ["37%", "Solo 37%"]
  rig_all(tab, all_but_ash)
  expect play(tab).is_solo and scores_in(tab) == ["81%", "Solo 81%"]
  for button in ["Ash", "Hint for Ash", "Hint: Ash's pull", "Undo", "Undo"] { tab.click(button) }

  tab.reload()
  expect swing_of(tab, :ash) == "3.0/25" and is_helped(tab)
  tab.type("Ash's rope", "48")
  tab.type("Ash's pull", "48")
  expect not play(tab).is_solo and scores_in(tab) == ["100%", "Solo 81%"]
  expect tab.count(css(".song .platinum")) == 1

  tab.visit("/")
  expect tab.address() == "/?song=valerie" and not is_helped(tab) and scores_in(tab) == []
  tab.click("Setlist")
  expect tab.texts(css(".tracks li:first-child .best, .tracks .solo")) == ["100%", "Solo 81%"]
}

test "a worse solo show doesn't lower the solo score" {
  tab = open_tab("/")
  rig_all(tab, all_but_ash)
  expect play(tab).is_solo
  tab.click("Start over")
  expect play(tab).is_solo and scores_in(tab) == ["81%", "Solo 81%"]
}
