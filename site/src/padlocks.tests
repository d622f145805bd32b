import random
import test_tabs { BrowserTab, css, open_tab }
import ./rules/band { Singer }
import ./testing {
  Verdict, all_but_ash, chosen_in, close_paper, drawn_at, is_helped, locked_in, play,
  point_on_slider, point_on_stage, refuses_to_switch, rig_all, swing_of, swings_in, untouched,
  wait_for_paper,
}

with test_tabs

fn controls_of(name: Str) -> List<Text> {
  ["rope", "pull"].flat_map(part => [
    "{name}'s {part}",
    "Less {part} for {name}",
    "More {part} for {name}",
  ])
}

test "a locked singer's controls and arrow keys don't move him, but he can be chosen" {
  tab = open_tab("/")
  for key in ["2", "l"] { tab.press(key) }
  expect locked_in(tab) == "Benji"
  expect controls_of("Benji").all(control => tab.is_disabled(control))
  expect controls_of("Ash").all(control => tab.is_enabled(control))
  for key in ["up", "down", "left", "right"] {
    tab.press(key)
    expect swings_in(tab) == untouched
  }

  expect tab.is_disabled("Undo") and not is_helped(tab) and tab.stored_keys(:local).is_empty()
  for key in ["1", "2"] { tab.press(key) }
  expect chosen_in(tab) == "Benji"
  expect tab.attribute(css(".dot circle"), "fill") == "#ffd84d"
  for face in ["Ash", "Benji"] { tab.click(face) }
  for key in ["l", "down"] { tab.press(key) }
  expect locked_in(tab) == "" and swing_of(tab, :benji) == "3.5/25"
}

test "L works from a slider that it disables, and holding it switches the padlock once" {
  tab = open_tab("/")
  tab.press_in("Dex's rope", "l")
  expect locked_in(tab) == "Dex"
  tab.key_down("l")
  tab.key_repeat("l")
  tab.key_up("l")
  expect locked_in(tab) == ""
}

fn drag_down_from(tab: BrowserTab, singer: Singer) {
  (x, y) = drawn_at(tab, singer)
  point_on_stage(tab, x, y)
  tab.pointer_down()
  point_on_stage(tab, x, y + 50.0)
  tab.pointer_up()
}

test "a press passes over a locked singer, to whoever is within reach behind him" {
  tab = open_tab("/?song=halo")
  rig_all(tab, [(44, 46), (24, 26), (43, 42), (21, 25), (26, 37)])
  tab.click("Dex")
  tab.click("Lock Dex")
  drag_down_from(tab, :dex)
  expect chosen_in(tab) == "Eli"
  expect swings_in(tab) == "4.4/46 2.4/26 4.3/42 2.1/25 3.0/31"
  tab.click("Undo")
  tab.click("Lock Eli")
  drag_down_from(tab, :dex)
  expect swings_in(tab) == "4.4/46 2.4/26 4.3/42 2.1/25 2.6/37" and tab.is_enabled("Redo")
}

test "Start over resets only the others, and a show keeps the locks as they are" {
  tab = open_tab("/")
  rig_all(tab, all_but_ash)
  for padlock in ["Lock Benji", "Lock Eli"] { tab.click(padlock) }
  tab.click("Start over")
  expect swings_in(tab) == "3.0/25 4.4/16 3.8/25 4.2/25 2.3/26" and tab.is_disabled("Start over")
  tab.click("Drop them!")
  tab.press("l")
  expect tab.count(css(".padlock:disabled")) == 5 and locked_in(tab) == "Benji Eli"
  wait_for_paper(tab)
  expect close_paper(tab) == Verdict { total: "67%", is_solo: true }
  tab.click("Undo")
  expect swings_in(tab) == "3.0/25 4.4/16 3.9/27 3.0/27 2.3/26" and locked_in(tab) == "Benji Eli"
}

test "Undo and Redo unlock just those whom they move" {
  tab = open_tab("/")
  for button in ["More rope for Ash", "Lock Ash", "More pull for Benji"] { tab.click(button) }
  expect swings_in(tab) == "3.1/25 3.4/26 3.8/25 4.2/25 4.6/25"
  tab.click("Undo")
  expect swings_in(tab) == "3.1/25 3.4/25 3.8/25 4.2/25 4.6/25" and locked_in(tab) == "Ash"
  tab.click("Undo")
  expect swings_in(tab) == untouched and locked_in(tab) == ""
  tab.click("Lock Ash")
  tab.click("Redo")
  expect swing_of(tab, :ash) == "3.1/25" and locked_in(tab) == ""
}

test "Redo leaves a singer locked if it doesn't move him" {
  tab = open_tab("/")
  for button in ["More rope for Ash", "Undo", "Lock Benji", "Redo"] { tab.click(button) }
  expect swings_in(tab) == "3.1/25 3.4/25 3.8/25 4.2/25 4.6/25" and locked_in(tab) == "Benji"
}

test "no padlock can be switched during a drag" {
  tab = open_tab("/")
  tab.click("Lock Ash")
  point_on_stage(tab, -161.0, 344.0)
  tab.pointer_down()
  expect refuses_to_switch(tab)
  point_on_stage(tab, -300.0, 400.0)
  tab.press("1")
  expect refuses_to_switch(tab)
  tab.pointer_up()
  tab.click("Lock Cruz")
  expect locked_in(tab) == "Ash Cruz" and swing_of(tab, :cruz) == "5.0/37"
}

test "no padlock can be switched while a slider is held, even where it started" {
  tab = open_tab("/")
  point_on_slider(tab, "Ash's pull", 25)
  tab.pointer_down()
  for pull in [25, 60, 25] {
    point_on_slider(tab, "Ash's pull", pull)
    expect swing_of(tab, :ash) == "3.0/{pull}" and refuses_to_switch(tab)
  }

  // It's let go well below the slider, and sends no change.
  point_on_slider(tab, "Ash's pull", 25, below: 25.0)
  tab.pointer_up()
  tab.press("l")
  expect locked_in(tab) == "Ash" and tab.is_disabled("Undo")
}

test "a press on a disabled slider, or a show in mid-slide, doesn't jam the padlocks" {
  tab = open_tab("/")
  tab.click("Lock Ash")
  point_on_slider(tab, "Ash's pull", 60)
  tab.pointer_down()
  point_on_stage(tab, 700.0, 0.0)
  tab.pointer_up()
  tab.click("Lock Ash")
  point_on_slider(tab, "Ash's pull", 60)
  tab.pointer_down()
  tab.press("d")
  tab.pointer_up()
  point_on_slider(tab, "Ash's pull", 0)
  tab.pointer_down()
  point_on_stage(tab, 700.0, 0.0)
  tab.pointer_up()
  tab.press("d")
  tab.click("Lock Ash")
  expect locked_in(tab) == "Ash" and swing_of(tab, :ash) == "3.0/60"
}

type Move = lock | nudge | drag | start_over | undo | redo | hint | best_take | other_tab

table button_for(move: Move) -> Str {
  :start_over => "Start over"
  :undo       => "Undo"
  :redo       => "Redo"
  _           => "Best take"
}

test "whatever is done in a tab, a singer is either unlocked there or stays where he was" {
  set_time_limit(120s)
  var rng = random.new(1)
  (tab, other) = (open_tab("/"), open_tab("/"))
  rig_all(tab, all_but_ash)
  _ = play(tab)
  var unlockers = Set<Move>()
  for _ in 0..160 {
    (swings_before, locked_before) = (swings_in(tab).words().list(), locked_in(tab))
    singer = Singer.all[rng.below(5)]
    move = if rng.chance(0.3) { Move.lock } else { Move.all[rng.below(Move.all.size)] }
    tab.press("{Int(singer) + 1}")
    match move {
      :lock => tab.press("l")
      :nudge => tab.press(["up", "down", "left", "right"][rng.below(4)])
      :drag => drag_down_from(tab, singer)
      :other_tab => other.click("More pull for {singer.label}")
      else => {
        button: Text = if move == :hint { css("#hint") } else { button_for(move) }
        if tab.is_enabled(button) { tab.click(button) }
      }
    }

    (swings, locked) = (swings_in(tab).words().list(), locked_in(tab))
    for i, each in Singer.all {
      (was_locked, has_moved) = (locked_before.contains(each.label), swings[i] != swings_before[i])
      should_be_locked = match move {
        :lock => was_locked != (each == singer)
        :undo | :redo | :hint | :best_take => was_locked and not has_moved
        else => was_locked
      }

      expect locked.contains(each.label) == should_be_locked
      if move == :lock or (should_be_locked and move != :other_tab) { expect not has_moved }
      if was_locked and not should_be_locked { unlockers.add(move) }
    }

    expect swings_in(other) == swings_in(tab) and locked_in(other) == ""
  }

  expect [Move.undo, :hint, :best_take].all(move => unlockers.has(move))
}
