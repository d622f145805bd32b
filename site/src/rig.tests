import random
import test_tabs { BrowserTab, css, open_tab }
import ./rules/band { Singer }
import ./testing {
  all_but_ash, chosen_in, drawn_at, is_near, locked_in, play, point_on_stage, rig_all, swing_of,
  swings_in,
}

with test_tabs

test "the sliders move one singer, and show his period" {
  tab = open_tab("/")
  tab.type("Cruz's rope", "40")
  tab.type("Cruz's pull", "30")
  expect swings_in(tab) == "3.0/25 3.4/25 4.0/30 4.2/25 4.6/25"
  expect is_near(drawn_at(tab, :cruz), -200.0, 346.4)
  expect tab.texts(css(".chosen .period")) == ["Back in 4.08 s"]
  tab.type("Cruz's pull", "60")
  expect tab.texts(css(".chosen .period")) == ["Back in 4.31 s"]
}

test "the steppers go one notch, and stop at the limits" {
  tab = open_tab("/")
  tab.click("More rope for Ash")
  tab.click("Less pull for Ash")
  expect swing_of(tab, :ash) == "3.1/24"
  tab.type("Ash's rope", "55")
  tab.click("More rope for Ash")
  expect swing_of(tab, :ash) == "5.5/24"
}

// A routine may come from any setting, so one that can't be reached could make a song unplayable.
test "the sliders reach every rope and pull" {
  tab = open_tab("/")
  rig_all(tab, [(20, 0), (55, 60), (20, 60), (55, 0), (21, 1)])
  expect swings_in(tab) == "2.0/0 5.5/60 2.0/60 5.5/0 2.1/1"
}

test "Start over can be undone and redone" {
  tab = open_tab("/")
  expect tab.is_disabled("Undo") and tab.is_disabled("Start over")
  tab.click("More rope for Eli")
  tab.click("Start over")
  expect swing_of(tab, :eli) == "4.6/25"
  tab.click("Undo")
  expect swing_of(tab, :eli) == "4.7/25"
  tab.click("Redo")
  expect swing_of(tab, :eli) == "4.6/25" and tab.is_disabled("Redo")
}

// Reading the desk would move this test to Chromium, where its 2,000 keys take over a minute.
test "Undo goes back 1,000 steps, and no further" {
  set_time_limit(120s)
  tab = open_tab("/")
  for key in ["2", "down", "1"] { tab.press(key) }
  for _ in 0..500 {
    for key in ["left", "right"] { tab.press(key) }
  }

  for _ in 0..1000 {
    expect tab.count(css("[aria-label=Undo]:enabled")) == 1
    tab.press("ctrl+z")
  }

  expect tab.count(css("[aria-label=Undo]:disabled")) == 1

  // Ash is at 3.0/25, and Benji is still at 3.5/25.
  expect is_near(drawn_at(tab, :ash), -366.8, 271.9)
  expect is_near(drawn_at(tab, :benji), -267.9, 317.2)
}

fn drag_down_from(tab: BrowserTab, singer: Singer) {
  (x, y) = drawn_at(tab, singer)
  point_on_stage(tab, x, y)
  tab.pointer_down()
  point_on_stage(tab, x, y + 50.0)
  tab.pointer_up()
}

test "a press passes over a locked singer, to whoever is within reach behind him" {
  tab = open_tab("/?song=halo")
  rig_all(tab, [(44, 46), (24, 26), (43, 42), (21, 25), (26, 37)])
  tab.click("Dex")
  tab.click("Lock Dex")
  drag_down_from(tab, :dex)
  expect chosen_in(tab) == "Eli"
  expect swings_in(tab) == "4.4/46 2.4/26 4.3/42 2.1/25 3.0/31"
  tab.click("Undo")
  tab.click("Lock Eli")
  drag_down_from(tab, :dex)
  expect swings_in(tab) == "4.4/46 2.4/26 4.3/42 2.1/25 2.6/37" and tab.is_enabled("Redo")
}

test "nothing can be changed while the band is in the air" {
  tab = open_tab("/")
  tab.click("Drop them!")
  expect tab.is_disabled("Ash's rope") and tab.is_disabled("More pull for Eli")
  point_on_stage(tab, -161.0, 344.0)
  tab.pointer_down()
  point_on_stage(tab, -300.0, 400.0)
  tab.pointer_up()
  tab.click("Stop")
  expect swing_of(tab, :cruz) == "3.8/25"
}

type Move = lock | nudge | drag | start_over | undo | redo | hint | best_take | other_tab

table button_for(move: Move) -> Str {
  :start_over => "Start over"
  :undo       => "Undo"
  :redo       => "Redo"
  _           => "Best take"
}

test "whatever is done in a tab, a singer is either unlocked there or stays where he was" {
  set_time_limit(120s)
  var rng = random.new(1)
  (tab, other) = (open_tab("/"), open_tab("/"))
  rig_all(tab, all_but_ash)
  _ = play(tab)
  var unlockers = Set<Move>()
  for _ in 0..160 {
    (swings_before, locked_before) = (swings_in(tab).words().list(), locked_in(tab))
    singer = Singer.all[rng.below(5)]
    move = if rng.chance(0.3) { Move.lock } else { Move.all[rng.below(Move.all.size)] }
    tab.press("{Int(singer) + 1}")
    match move {
      :lock => tab.press("l")
      :nudge => tab.press(["up", "down", "left", "right"][rng.below(4)])
      :drag => drag_down_from(tab, singer)
      :other_tab => other.click("More pull for {singer.label}")
      else => {
        button: Text = if move == :hint { css("#hint") } else { button_for(move) }
        if tab.is_enabled(button) { tab.click(button) }
      }
    }

    (swings, locked) = (swings_in(tab).words().list(), locked_in(tab))
    for i, each in Singer.all {
      (was_locked, has_moved) = (locked_before.contains(each.label), swings[i] != swings_before[i])
      should_be_locked = match move {
        :lock => was_locked != (each == singer)
        :undo | :redo | :hint | :best_take => was_locked and not has_moved
        else => was_locked
      }

      expect locked.contains(each.label) == should_be_locked
      if move == :lock or (should_be_locked and move != :other_tab) { expect not has_moved }
      if was_locked and not should_be_locked { unlockers.add(move) }
    }

    expect swings_in(other) == swings_in(tab) and locked_in(other) == ""
  }

  expect [Move.undo, :hint, :best_take].all(move => unlockers.has(move))
}
