// What two tabs share, and what neither may do to the other's work.
import random
import test_tabs { BrowserTab, css, open_tab, wait }
import ./rules/band { Singer }
import ./testing {
  all_but_ash, close_paper, drawn_at, first_solution, is_helped, locked_in, pick_song, play,
  point_on_slider, point_on_stage, rig_all, scores_in, status_in, swing_of, swings_in, untouched,
  wait_for_paper,
}

with test_tabs

test "two tabs share the swings, and Undo in one can't erase the other's work" {
  (first, second) = (open_tab("/"), open_tab("/"))
  first.click("More rope for Ash")
  second.click("More rope for Eli")
  for tab in [first, second] {
    expect swing_of(tab, :ash) == "3.1/25" and swing_of(tab, :eli) == "4.7/25"
  }

  expect first.is_disabled("Undo") and not second.is_disabled("Undo")
}

test "Start over can still be undone after another tab has worked on another song" {
  (first, second) = (open_tab("/?song=step_up"), open_tab("/?song=closer"))
  rig_all(first, first_solution)
  first.click("Start over")
  second.click("More rope for Eli")
  expect not first.is_disabled("Undo")
  first.click("Undo")
  expect status_in(first) == "Every mark is filled. Drop them!"
}

type Move = step | start_over | undo | redo | other_song | other_score | same_song

test "Undo and Redo retrace this tab's changes, until another tab changes the same swings" {
  set_time_limit(120s)
  var rng = random.new(1)
  (tab, twin, stranger) = (open_tab("/"), open_tab("/"), open_tab("/?song=closer"))
  var past = List<Text>(), future = List<Text>()
  for _ in 0..80 {
    before = swings_in(tab)
    step = "More pull for {Singer.all[rng.below(5)].label}"
    move = if rng.chance(0.3) { Move.step } else { Move.all[rng.below(Move.all.size)] }
    match move {
      :step | :start_over => {
        button: Text = if move == :step { step } else { "Start over" }
        if tab.is_disabled(button) { continue }
        tab.click(button)
        past.push(before)
        future.clear()
      }
      :undo => {
        wanted = past.pop() else continue
        tab.click("Undo")
        expect swings_in(tab) == wanted
        future.push(before)
      }
      :redo => {
        wanted = future.pop() else continue
        tab.click("Redo")
        expect swings_in(tab) == wanted
        past.push(before)
      }
      :other_song => stranger.click(step)
      :other_score => _ = play(twin)
      :same_song => {
        twin.click(step)
        past.clear()
        future.clear()
      }
    }

    expect tab.is_disabled("Undo") == past.is_empty()
    expect tab.is_disabled("Redo") == future.is_empty()
  }
}

test "a slider that's slid away and back doesn't hide or erase another tab's work" {
  (first, second) = (open_tab("/"), open_tab("/"))
  point_on_slider(first, "Ash's pull", 25)
  first.pointer_down()
  point_on_slider(first, "Ash's pull", 60)
  expect swing_of(first, :ash) == "3.0/60"
  point_on_slider(first, "Ash's pull", 25)
  first.pointer_up()
  expect swing_of(first, :ash) == "3.0/25"

  second.click("More rope for Eli")
  first.click("More rope for Benji")
  for tab in [first, second] {
    expect swing_of(tab, :benji) == "3.5/25" and swing_of(tab, :eli) == "4.7/25"
  }
}

test "a drag doesn't hide or erase what another tab does to another singer" {
  (first, second) = (open_tab("/"), open_tab("/"))
  point_on_stage(first, -161.0, 344.0)
  first.pointer_down()
  point_on_stage(first, -300.0, 400.0)
  second.click("More rope for Eli")
  expect swing_of(first, :eli) == "4.7/25"
  first.pointer_up()
  for tab in [first, second] {
    expect swing_of(tab, :cruz) == "5.0/37" and swing_of(tab, :eli) == "4.7/25"
  }
}

type Hold = drag | rope_slider | pull_slider

// Moves a singer by a gesture that isn't finished. How far is from 0 to 1.
fn hold(tab: BrowserTab, singer: Singer, how: Hold, far: F64) {
  tab.click(singer.label)
  if how == :drag {
    (x, y) = drawn_at(tab, singer)
    point_on_stage(tab, x, y)
    tab.pointer_down()
    point_on_stage(tab, F64(singer.hook) - 250.0 * far, 200.0 + 250.0 * far)
  } else {
    slider = "{singer.label}'s {if how == :rope_slider { "rope" } else { "pull" }}"
    box = tab.bounding_box(slider)
    tab.point_at(slider, box.width * far, box.height / 2.0)
    tab.pointer_down()
  }
}

test "a gesture in one tab changes only its own singer, however it ends" {
  set_time_limit(120s)
  var rng = random.new(1)
  (holder, other) = (open_tab("/"), open_tab("/"))
  for how in Hold.all {
    for last_key in ["none", "d", "escape"] {
      held = rng.below(5)
      moved = Singer.all[(held + 1 + rng.below(4)) % 5]
      at_first = swing_of(holder, Singer.all[held])
      hold(holder, Singer.all[held], how, 0.1 + 0.8 * rng.float())
      as_held = swing_of(holder, Singer.all[held])
      hold(other, moved, Hold.all[rng.below(3)], 0.1 + 0.8 * rng.float())
      other.pointer_up()
      var wanted = swings_in(other).words().list()
      wanted[held] = if last_key == "escape" { at_first } else { as_held }

      if last_key != "none" { holder.press(last_key) }
      holder.pointer_up()
      if last_key == "d" { holder.click("Stop") }
      expect as_held != at_first
      expect swings_in(holder) == wanted.join(" ") and swings_in(other) == wanted.join(" ")
    }
  }
}

test "locks belong to their tab, and go with a reload or a change of song" {
  (first, second) = (open_tab("/"), open_tab("/"))
  first.click("Lock Ash")
  expect locked_in(second) == ""
  second.click("More rope for Ash")
  expect swing_of(first, :ash) == "3.1/25" and swing_of(second, :ash) == "3.1/25"
  expect locked_in(first) == "Ash"
  first.reload()
  expect locked_in(first) == ""
  first.click("Lock Ash")
  pick_song(first, "V for Valerie")
  expect locked_in(first) == ""
  first.click("Lock Eli")
  first.back()
  expect first.address() == "/?song=step_up" and locked_in(first) == ""
}

test "a locked singer isn't put back by a tab that hasn't yet heard of his move" {
  (tab, other) = (open_tab("/"), open_tab("/", browser: "other"))
  other.click("More rope for Ash")
  tab.click("Lock Ash")
  for key in other.stored_keys(:local) {
    tab.store(:local, key, other.stored(:local, key), is_heard: false)
  }

  tab.click("More rope for Eli")
  expect swings_in(tab) == "3.1/25 3.4/25 3.8/25 4.2/25 4.7/25" and locked_in(tab) == "Ash"
}

test "Show me is help from the moment that it's pressed, in every tab" {
  (first, second) = (open_tab("/"), open_tab("/"))
  expect second.texts(css(".hints .price"))
    == ["A hint or Show me marks this song as helped for good, so no later show is solo."]
  first.click("Show me")
  first.click("Stop")
  expect is_helped(first) and is_helped(second)
  expect not play(second).is_solo and scores_in(first) == ["37%"]
}

test "a show that was dropped before another tab's hint is solo, and the next ones aren't" {
  (first, second) = (open_tab("/"), open_tab("/"))
  rig_all(first, all_but_ash)
  first.click("Drop them!")
  wait(1s)
  second.click("Hint for Ash")
  wait_for_paper(first)
  expect close_paper(first).is_solo and scores_in(first) == ["81%", "Solo 81%"]
  expect swing_of(first, :ash) == "4.8/25"
  first.click("Best take")
  expect swing_of(first, :ash) == "3.0/25"
  expect not play(first).is_solo and not play(second).is_solo
}

test "a take is the swings that were dropped, though another tab has changed them since" {
  (first, second) = (open_tab("/"), open_tab("/"))
  rig_all(first, all_but_ash)
  first.click("Drop them!")
  second.click("Start over")
  wait_for_paper(first)
  second.click("Best take")
  expect swings_in(second) == "3.0/25 4.4/16 3.9/27 3.0/27 2.3/26"
}

test "two tabs that play at once each keep their own song's score" {
  (first, second) = (open_tab("/?song=step_up"), open_tab("/?song=closer"))
  for tab in [first, second] {
    tab.set_frame_rate(2)
    tab.click("Drop them!")
  }

  wait_for_paper(second)
  first.reload()
  first.click("Setlist")
  expect first.texts(css(".tracks .best")) == ["37%", "38%"]
  expect first.texts(css(".tracks li:nth-child(3) .best")) == ["38%"]
}

fn save_in(tab: BrowserTab) -> Map<Text, Text?> {
  Map.of(tab.stored_keys(:local), key => (key, tab.stored(:local, key)))
}

fn store_all(tab: BrowserTab, texts: Map<Text, Text?>) {
  for key, text in texts { tab.store(:local, key, text) }
}

test "a worse show doesn't replace a better one that its tab hasn't yet heard of" {
  (tab, other) = (open_tab("/"), open_tab("/", browser: "other"))
  rig_all(other, all_but_ash)
  expect play(other).total == "81%"
  for key, text in save_in(other) { tab.store(:local, key, text, is_heard: false) }
  expect play(tab).total == "37%"
  tab.reload()
  expect scores_in(tab) == ["81%", "Solo 81%"]
}

// A tab takes a few milliseconds to hear of another's save. So here each has a browser of its own,
// and what the second wrote lands afterward. slow/two_tabs.mjs has the real race.
test "a show keeps its score if it ends as another tab changes its swings" {
  (tab, other) = (open_tab("/?song=step_up"), open_tab("/?song=halo", browser: "other"))
  expect play(tab).total == "37%"
  other.press("left")
  store_all(tab, save_in(other))
  tab.reload()
  expect scores_in(tab) == ["37%", "Solo 37%"]
  for button in ["More rope for Ash", "Best take"] { tab.click(button) }
  expect swings_in(tab) == untouched
  tab.visit("/?song=halo")
  expect swings_in(tab) == "3.0/26 3.4/25 3.8/25 4.2/25 4.6/25"
}

type Act = arrow | start_over | undo | best_take | hint | coach | show_me | solo_show | helped_show

fn perform(tab: BrowserTab, act: Act) {
  match act {
    :arrow => tab.press("down")
    :start_over => tab.click("Start over")
    :undo => for key in ["up", "up", "ctrl+z"] { tab.press(key) }
    :best_take => tab.click("Best take")
    :hint => tab.click("Hint for Ash")
    :coach | :helped_show => tab.click("Coach")
    :show_me => for button in ["Show me", "Stop"] { tab.click(button) }
    :solo_show => {}
  }

  if act is :solo_show | :helped_show { _ = play(tab) }
}

// A song's swings, its mark, and its scores with their take.
fn parts_in(tab: BrowserTab) -> [Text; 3] {
  swings = swings_in(tab)
  if tab.is_enabled("Best take") { tab.click("Best take") }
  [swings, "helped: {is_helped(tab)}", "{scores_in(tab).join(" ")} by {swings_in(tab)}"]
}

// Makes a browser's save just this one.
fn replace_save(tab: BrowserTab, save: Map<Text, Text?>) {
  for key, text in save_in(tab) {
    if not save.has(key) { tab.store(:local, key, none) }
  }

  store_all(tab, save)
}

// What one tab wrote for a song, and how that left the song.
data Outcome { act: Act, song: Int, written: Map<Text, Text?>, parts: [Text; 3] }

test "whatever two tabs do at the same moment, each keeps all that the other didn't also change" {
  set_time_limit(240s)
  addresses = ["/?song=step_up", "/?song=valerie"]
  tab = open_tab("/")
  tab.click("Sound")
  for i, settings in [all_but_ash, [(44, 50), (47, 52), (52, 58), (44, 37), (36, 45)]] {
    tab.visit(addresses[i])
    _ = play(tab)
    rig_all(tab, settings)
    tab.click("Less pull for Ash")
  }

  start = save_in(tab)
  var at_start = List<[Text; 3]>(), outcomes = List<Outcome>()
  for song, address in addresses {
    tab.visit(address)
    at_start.push(parts_in(tab))
    for act in Act.all {
      replace_save(tab, start)
      tab.reload()
      perform(tab, act)
      written = save_in(tab).filter((key, text) => start.get(key) != some(text))
      outcomes.push(Outcome { act, song, written, parts: parts_in(tab) })
      expect outcomes.last()?.parts != at_start[song]
    }
  }

  // Our tab has the first song, and their save lands after ours.
  tab.visit(addresses[0])
  for ours in outcomes.filter(outcome => outcome.song == 0) {
    for theirs in outcomes {
      var save = copy start
      for outcome in [ours, theirs] {
        for key, text in outcome.written { save[key] = text }
      }

      replace_save(tab, save)
      for i, part in parts_in(tab) {
        if theirs.song == 0 and theirs.parts[i] != at_start[0][i] { continue }
        expect (ours.act, theirs.act, part) == (ours.act, theirs.act, ours.parts[i])
      }
    }
  }
}
