import json
import random
import test_tabs { BrowserTab, becomes_true, css, open_blank_tab, open_tab }
import ./rules/band { Singer }
import ./testing {
  Verdict, all_but_ash, drawn_at, first_solution, is_helped, play, point_on_stage, rig_all,
  scores_in, status_in, swing_of, swings_in, untouched,
}

with test_tabs

type Hold = drag | rope_slider | pull_slider

// Moves a singer by a gesture that isn't finished. How far is from 0 to 1.
fn hold(tab: BrowserTab, singer: Singer, how: Hold, far: F64) {
  tab.click(singer.label)
  if how == :drag {
    (x, y) = drawn_at(tab, singer)
    point_on_stage(tab, x, y)
    tab.pointer_down()
    point_on_stage(tab, F64(singer.hook) - 250.0 * far, 200.0 + 250.0 * far)
  } else {
    slider = "{singer.label}'s {if how == :rope_slider { "rope" } else { "pull" }}"
    box = tab.bounding_box(slider)
    tab.point_at(slider, box.width * far, box.height / 2.0)
    tab.pointer_down()
  }
}

test "a gesture in one tab changes only its own singer, however it ends" {
  set_time_limit(120s)
  var rng = random.new(1)
  (holder, other) = (open_tab("/"), open_tab("/"))
  for how in Hold.all {
    for last_key in ["none", "d", "escape"] {
      held = rng.below(5)
      moved = Singer.all[(held + 1 + rng.below(4)) % 5]
      at_first = swing_of(holder, Singer.all[held])
      hold(holder, Singer.all[held], how, 0.1 + 0.8 * rng.float())
      as_held = swing_of(holder, Singer.all[held])
      hold(other, moved, Hold.all[rng.below(3)], 0.1 + 0.8 * rng.float())
      other.pointer_up()
      var wanted = swings_in(other).words().list()
      wanted[held] = if last_key == "escape" { at_first } else { as_held }

      if last_key != "none" { holder.press(last_key) }
      holder.pointer_up()
      if last_key == "d" { holder.click("Stop") }
      expect as_held != at_first
      expect swings_in(holder) == wanted.join(" ") and swings_in(other) == wanted.join(" ")
    }
  }
}

test "Start over can still be undone after another tab has worked on another song" {
  (first, second) = (open_tab("/?song=step_up"), open_tab("/?song=closer"))
  rig_all(first, first_solution)
  first.click("Start over")
  second.click("More rope for Eli")
  expect not first.is_disabled("Undo")
  first.click("Undo")
  expect status_in(first) == "Every mark is filled. Drop them!"
}

type Move = step | start_over | undo | redo | other_song | other_score | same_song

test "Undo and Redo retrace this tab's changes, until another tab changes the same swings" {
  set_time_limit(120s)
  var rng = random.new(1)
  (tab, twin, stranger) = (open_tab("/"), open_tab("/"), open_tab("/?song=closer"))
  var past = List<Text>(), future = List<Text>()
  for _ in 0..80 {
    before = swings_in(tab)
    step = "More pull for {Singer.all[rng.below(5)].label}"
    move = if rng.chance(0.3) { Move.step } else { Move.all[rng.below(Move.all.size)] }
    match move {
      :step | :start_over => {
        button: Text = if move == :step { step } else { "Start over" }
        if tab.is_disabled(button) { continue }
        tab.click(button)
        past.push(before)
        future.clear()
      }
      :undo => {
        wanted = past.pop() else continue
        tab.click("Undo")
        expect swings_in(tab) == wanted
        future.push(before)
      }
      :redo => {
        wanted = future.pop() else continue
        tab.click("Redo")
        expect swings_in(tab) == wanted
        past.push(before)
      }
      :other_song => stranger.click(step)
      :other_score => _ = play(twin)
      :same_song => {
        twin.click(step)
        past.clear()
        future.clear()
      }
    }

    expect tab.is_disabled("Undo") == past.is_empty()
    expect tab.is_disabled("Redo") == future.is_empty()
  }
}

fn save_in(tab: BrowserTab) -> Map<Text, Text?> {
  Map.of(tab.stored_keys(:local), key => (key, tab.stored(:local, key)))
}

fn store_all(tab: BrowserTab, texts: Map<Text, Text?>) {
  for key, text in texts { tab.store(:local, key, text) }
}

// A tab takes a few milliseconds to hear of another's save. So here each has a browser of its own,
// and what the second wrote lands afterward. slow/two_tabs.mjs has the real race.
test "a show keeps its score if it ends as another tab changes its swings" {
  (tab, other) = (open_tab("/?song=step_up"), open_tab("/?song=halo", browser: "other"))
  expect play(tab).total == "37%"
  other.press("left")
  store_all(tab, save_in(other))
  tab.reload()
  expect scores_in(tab) == ["37%", "Solo 37%"]
  for button in ["More rope for Ash", "Best take"] { tab.click(button) }
  expect swings_in(tab) == untouched
  tab.visit("/?song=halo")
  expect swings_in(tab) == "3.0/26 3.4/25 3.8/25 4.2/25 4.6/25"
}

type Act = arrow | start_over | undo | best_take | hint | coach | show_me | solo_show | helped_show

fn perform(tab: BrowserTab, act: Act) {
  match act {
    :arrow => tab.press("down")
    :start_over => tab.click("Start over")
    :undo => for key in ["up", "up", "ctrl+z"] { tab.press(key) }
    :best_take => tab.click("Best take")
    :hint => tab.click("Hint for Ash")
    :coach | :helped_show => tab.click("Coach")
    :show_me => for button in ["Show me", "Stop"] { tab.click(button) }
    :solo_show => {}
  }

  if act is :solo_show | :helped_show { _ = play(tab) }
}

// A song's swings, its mark, and its scores with their take.
fn parts_in(tab: BrowserTab) -> [Text; 3] {
  swings = swings_in(tab)
  if tab.is_enabled("Best take") { tab.click("Best take") }
  [swings, "helped: {is_helped(tab)}", "{scores_in(tab).join(" ")} by {swings_in(tab)}"]
}

// Makes a browser's save just this one.
fn replace_save(tab: BrowserTab, save: Map<Text, Text?>) {
  for key, text in save_in(tab) {
    if not save.has(key) { tab.store(:local, key, none) }
  }

  store_all(tab, save)
}

// What one tab wrote for a song, and how that left the song.
data Outcome { act: Act, song: Int, written: Map<Text, Text?>, parts: [Text; 3] }

test "whatever two tabs do at the same moment, each keeps all that the other didn't also change" {
  set_time_limit(240s)
  addresses = ["/?song=step_up", "/?song=valerie"]
  tab = open_tab("/")
  tab.click("Sound")
  for i, settings in [all_but_ash, [(44, 50), (47, 52), (52, 58), (44, 37), (36, 45)]] {
    tab.visit(addresses[i])
    _ = play(tab)
    rig_all(tab, settings)
    tab.click("Less pull for Ash")
  }

  start = save_in(tab)
  var at_start = List<[Text; 3]>(), outcomes = List<Outcome>()
  for song, address in addresses {
    tab.visit(address)
    at_start.push(parts_in(tab))
    for act in Act.all {
      replace_save(tab, start)
      tab.reload()
      perform(tab, act)
      written = save_in(tab).filter((key, text) => start.get(key) != some(text))
      outcomes.push(Outcome { act, song, written, parts: parts_in(tab) })
      expect outcomes.last()?.parts != at_start[song]
    }
  }

  // Our tab has the first song, and their save lands after ours.
  tab.visit(addresses[0])
  for ours in outcomes.filter(outcome => outcome.song == 0) {
    for theirs in outcomes {
      var save = copy start
      for outcome in [ours, theirs] {
        for key, text in outcome.written { save[key] = text }
      }

      replace_save(tab, save)
      for i, part in parts_in(tab) {
        if theirs.song == 0 and theirs.parts[i] != at_start[0][i] { continue }
        expect (ours.act, theirs.act, part) == (ours.act, theirs.act, ours.parts[i])
      }
    }
  }
}

// This is the opening release as it's saved, but for Ash's rope.
fn saved_swings(ash_rope: Int) -> Text {
  "[" + [ash_rope, 34, 38, 42, 46].map(rope => "\{\"rope\":{rope},\"pull\":25}").join(",") + "]"
}

fn expect_the_saved_career(tab: BrowserTab) {
  tab.visit("/?song=strings")
  expect is_helped(tab) and swing_of(tab, :ash) == "4.6/25"
  tab.visit("/?song=step_up")
  expect tab.count(css(".toast")) == 0 and not is_helped(tab)
  expect swing_of(tab, :ash) == "3.1/25" and scores_in(tab) == ["37%", "Solo 37%"]
  tab.click("Best take")
  tab.reload()
  expect swings_in(tab) == untouched and scores_in(tab) == ["37%", "Solo 37%"]
}

test "a career that was saved under one key loads whole" {
  tab = open_blank_tab()
  text = `{"releases":{"step_up":`
    + saved_swings(31)
    + `,"strings":`
    + saved_swings(46)
    + `},"scores":{"step_up":37},"takes":{"step_up":`
    + saved_swings(30)
    + `},"solos":{"step_up":37},"helped":["strings"]}`
  tab.store(:local, "five-singers.career", text)
  expect_the_saved_career(tab)
  expect tab.stored(:local, "five-singers.career") == text
}

test "a song that was helped under one key gets no solo score, and keeps its better take" {
  tab = open_blank_tab()
  text = `{"scores":{"step_up":81},"takes":{"step_up":[{"rope":30,"pull":25},`
    + `{"rope":44,"pull":16},{"rope":39,"pull":27},{"rope":30,"pull":27},{"rope":23,"pull":26}]},`
    + `"releases":{},"solos":{},"helped":["step_up"]}`
  tab.store(:local, "five-singers.career", text)
  tab.visit("/?song=step_up")
  expect play(tab) == Verdict { total: "37%", is_solo: false }
  tab.reload()
  expect scores_in(tab) == ["81%"]
  tab.click("Best take")
  expect swings_in(tab) == "3.0/25 4.4/16 3.9/27 3.0/27 2.3/26"
}

test "so does one that was saved as entries, whatever an older page writes beside them" {
  tab = open_blank_tab()
  for (name, text) in [
    ("swings.step_up", `{"swings":` + saved_swings(31) + "}"),
    ("swings.strings", `{"swings":` + saved_swings(46) + "}"),
    ("solo_show.step_up", `{"show":[37,` + saved_swings(30) + ",true]}"),
    ("helped_show.step_up", `{"show":[36,` + saved_swings(29) + ",false]}"),
    ("help.strings", json.encode("help")),
  ] {
    tab.store(:local, "five-singers.ledger.{name}", text)
  }

  tab.store(:local, "five-singers.career", `{"releases":{"step_up":` + saved_swings(20) + "}}")
  expect_the_saved_career(tab)
}

test "a worse show doesn't replace a better one that its tab hasn't yet heard of" {
  (tab, other) = (open_tab("/"), open_tab("/", browser: "other"))
  rig_all(other, all_but_ash)
  expect play(other).total == "81%"
  for key, text in save_in(other) { tab.store(:local, key, text, is_heard: false) }
  expect play(tab).total == "37%"
  tab.reload()
  expect scores_in(tab) == ["81%", "Solo 81%"]
}

const unsaved_notice = "Your changes couldn't be saved on this device."

test "a player is warned for as long as a change is unsaved, and it's tried again" {
  tab = open_tab("/")
  for retry in ["More pull for Ash", "Try again"] {
    tab.set_storage_full(true)
    tab.click("More rope for Ash")
    tab.click("Try again")
    expect tab.is_visible(unsaved_notice)
    tab.set_storage_full(false)
    tab.click(retry)
    expect becomes_true(1s, () => not tab.is_visible(unsaved_notice))
  }

  tab.reload()
  expect swing_of(tab, :ash) == "3.2/26"
}

test "a score that couldn't be saved is shown meanwhile, and Try again saves it" {
  tab = open_tab("/")
  tab.set_storage_full(true)
  expect play(tab).total == "37%"
  expect scores_in(tab) == ["37%", "Solo 37%"] and tab.is_visible(unsaved_notice)
  tab.set_storage_full(false)
  tab.click("Try again")
  expect becomes_true(1s, () => not tab.is_visible(unsaved_notice))
  tab.reload()
  expect scores_in(tab) == ["37%", "Solo 37%"]
}

test "an entry that can't be read is reported once and set aside, and the rest are kept" {
  tab = open_tab("/")
  tab.click("Hint for Ash")
  key = "five-singers.ledger.swings.step_up"
  for text in [
    `{"swings":` + saved_swings(56) + "}",
    `{"show":[99,` + saved_swings(30) + ",true]}",
  ] {
    tab.store(:local, key, text, is_heard: false)
    tab.reload()
    expect tab.is_visible("Some of your saved swings or scores couldn't be read.")
    expect tab.stored(:local, "{key}.unread") == text
    tab.reload()
    expect tab.count(css(".toast")) == 0 and is_helped(tab)
    expect swings_in(tab) == untouched and scores_in(tab) == []
  }
}

const spoiled_notice = "Your saved swings and scores couldn't be read, so you're starting afresh."

test "a player whose save can't be read is told so" {
  tab = open_blank_tab()
  tab.store(:local, "five-singers.career", `{"scores":{"step_up":100,"halo":101}}`)
  tab.visit("/")
  expect tab.is_visible(spoiled_notice)
}

test "a spoiled older save stays where it is, and is reported, until something is saved" {
  tab = open_blank_tab()
  tab.store(:local, "five-singers.career", "spoiled")
  for _ in 0..2 {
    tab.visit("/")
    expect tab.is_visible(spoiled_notice) and tab.stored_keys(:local) == ["five-singers.career"]
  }

  tab.press("down")
  tab.reload()
  expect tab.count(css(".toast")) == 0 and tab.stored(:local, "five-singers.career") is none
  expect tab.stored(:local, "five-singers.career.unread") == "spoiled"
}

test "whatever is saved, a best score is either shown or said to be lost, and its text is kept" {
  set_time_limit(120s)
  good = `{"scores":{"step_up":99,"halo":70},"releases":{"top":[{"rope":20,"pull":0},`
    + `{"rope":34,"pull":25},{"rope":38,"pull":25},{"rope":42,"pull":25},{"rope":55,"pull":60}]}}`

  // Each of these has one character left out, or one digit added. The first song's score is spared.
  var texts: List<Text> = [good]
  for i in 24..good.size by 7 {
    texts += [good[..i] + good[i + 1..], good[..i] + "7" + good[i..]]
  }

  var lost = 0
  for i, text in texts {
    tab = open_blank_tab(browser: "{i}")
    tab.store(:local, "five-singers.career", text)
    tab.visit("/?song=step_up")
    is_lost = tab.texts(css(".song .best")) != ["99%"]
    expect tab.is_visible(spoiled_notice) == is_lost
    if is_lost {
      lost += 1
      tab.click("More rope for Ash")
      expect tab.stored(:local, "five-singers.career.unread") == text
      expect tab.is_enabled("Undo")
    }

    tab.close()
  }

  expect 0 < lost < texts.size
}
