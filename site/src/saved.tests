// What the browser keeps, in each layout, and what happens when it's full or spoiled. Two tabs that
// share it are in tabs.tests.
import json
import test_tabs { BrowserTab, becomes_true, css, open_blank_tab, open_tab }
import ./testing {
  Verdict, all_but_ash, first_solution, is_helped, open_coached, pick_song, play, play_to_paper,
  rig_all, scores_in, status_in, swing_of, swings_in, untouched,
}

with test_tabs

test "each song has its own poses and swings, which outlast a reload" {
  tab = open_tab("/")
  tab.click("More rope for Ash")
  pick_song(tab, "Come a Little Closer")
  expect tab.texts(css(".shot .pose")) == ["Rising diagonal", "Huddle"]
  expect tab.texts(css(".shot .beat")) == ["Bar 3", "Bar 5"]
  expect swing_of(tab, :ash) == "3.0/25" and tab.is_disabled("Undo")
  tab.click("Less pull for Ash")
  tab.reload()
  expect tab.address() == "/?song=closer" and swing_of(tab, :ash) == "3.0/24"
  tab.back()
  expect tab.texts(css(".song .title")) == ["Step Up to Me"] and swing_of(tab, :ash) == "3.1/25"
}

test "a later visit picks up after the last disc" {
  tab = open_tab("/")
  rig_all(tab, first_solution)
  play_to_paper(tab)
  tab.visit("/")
  expect tab.address() == "/?song=valerie"
  tab.click("Setlist")
  expect tab.texts(css(".tracks li:first-child .best")) == ["100%"]
  expect tab.count(css(".best")) == 1 and tab.count(css(".platinum")) == 1
}

// This is the opening release as it's saved, but for Ash's rope.
fn saved_swings(ash_rope: Int) -> Text {
  "[" + [ash_rope, 34, 38, 42, 46].map(rope => "\{\"rope\":{rope},\"pull\":25}").join(",") + "]"
}

fn expect_the_saved_career(tab: BrowserTab) {
  tab.visit("/?song=strings")
  expect is_helped(tab) and swing_of(tab, :ash) == "4.6/25"
  tab.visit("/?song=step_up")
  expect tab.count(css(".toast")) == 0 and not is_helped(tab)
  expect swing_of(tab, :ash) == "3.1/25" and scores_in(tab) == ["37%", "Solo 37%"]
  tab.click("Best take")
  tab.reload()
  expect swings_in(tab) == untouched and scores_in(tab) == ["37%", "Solo 37%"]
}

test "a career that was saved as entries loads whole, whatever an older page writes beside them" {
  tab = open_blank_tab()
  for (name, text) in [
    ("swings.step_up", `{"swings":` + saved_swings(31) + "}"),
    ("swings.strings", `{"swings":` + saved_swings(46) + "}"),
    ("solo_show.step_up", `{"show":[37,` + saved_swings(30) + ",true]}"),
    ("helped_show.step_up", `{"show":[36,` + saved_swings(29) + ",false]}"),
    ("help.strings", json.encode("help")),
  ] {
    tab.store(:local, "five-singers.ledger.{name}", text)
  }

  tab.store(:local, "five-singers.career", `{"releases":{"step_up":` + saved_swings(20) + "}}")
  expect_the_saved_career(tab)
}

test "a career that was saved under one key loads whole" {
  tab = open_blank_tab()
  text = `{"releases":{"step_up":`
    + saved_swings(31)
    + `,"strings":`
    + saved_swings(46)
    + `},"scores":{"step_up":37},"takes":{"step_up":`
    + saved_swings(30)
    + `},"solos":{"step_up":37},"helped":["strings"]}`
  tab.store(:local, "five-singers.career", text)
  expect_the_saved_career(tab)
  expect tab.stored(:local, "five-singers.career") == text
}

test "a song that was helped under one key gets no solo score, and keeps its better take" {
  tab = open_blank_tab()
  text = `{"scores":{"step_up":81},"takes":{"step_up":[{"rope":30,"pull":25},`
    + `{"rope":44,"pull":16},{"rope":39,"pull":27},{"rope":30,"pull":27},{"rope":23,"pull":26}]},`
    + `"releases":{},"solos":{},"helped":["step_up"]}`
  tab.store(:local, "five-singers.career", text)
  tab.visit("/?song=step_up")
  expect play(tab) == Verdict { total: "37%", is_solo: false }
  tab.reload()
  expect scores_in(tab) == ["81%"]
  tab.click("Best take")
  expect swings_in(tab) == "3.0/25 4.4/16 3.9/27 3.0/27 2.3/26"
}

test "a career that the first version saved still means the same" {
  swings = [(20, 0), (34, 25), (38, 25), (42, 25), (55, 60)]
    .map(((rope, pull)) => "\{\"rope\":{rope},\"pull\":{pull}}")
    .join(",")
  scores = `{"step_up":100,"valerie":84,"closer":85,"encore-42":64}`
  tab = open_blank_tab()
  tab.store(
    :local,
    "five-singers.career",
    "\{\"releases\":\{\"encore-42\":[{swings}]},\"scores\":{scores}}",
  )
  tab.visit("/?song=encore-42")
  expect swing_of(tab, :ash) == "2.0/0" and swing_of(tab, :eli) == "5.5/60"
  expect tab.texts(css(".song .best")) == ["64%"] and tab.count(css(".record")) == 0
  tab.click("Setlist")
  expect tab.texts(css(".tracks .best")) == ["100%", "84%", "85%"]
  for i, disc in ["platinum", "silver", "gold"] {
    expect tab.count(css(".tracks li:nth-child({i + 1}) .{disc}")) == 1
  }
}

test "an old save keeps its best, and gets a take only when that's equaled" {
  tab = open_blank_tab()
  tab.store(:local, "five-singers.career", `{"releases":{},"scores":{"step_up":81}}`)
  tab.visit("/?song=step_up")
  expect tab.count(css(".toast")) == 0 and not is_helped(tab)
  expect scores_in(tab) == ["81%"] and tab.is_disabled("Best take")
  expect play(tab).is_solo
    and scores_in(tab) == ["81%", "Solo 37%"]
    and tab.is_disabled("Best take")
  rig_all(tab, all_but_ash)
  expect tab.is_disabled("Best take")
  expect play(tab).is_solo and scores_in(tab) == ["81%", "Solo 81%"]
  tab.click("Start over")
  tab.click("Best take")
  expect swings_in(tab) == "3.0/25 4.4/16 3.9/27 3.0/27 2.3/26"
}

const unsaved_notice = "Your changes couldn't be saved on this device."

test "a player is warned for as long as a change is unsaved, and it's tried again" {
  tab = open_tab("/")
  for retry in ["More pull for Ash", "Try again"] {
    tab.set_storage_full(true)
    tab.click("More rope for Ash")
    tab.click("Try again")
    expect tab.is_visible(unsaved_notice)
    tab.set_storage_full(false)
    tab.click(retry)
    expect becomes_true(1s, () => not tab.is_visible(unsaved_notice))
  }

  tab.reload()
  expect swing_of(tab, :ash) == "3.2/26"
}

test "a score that couldn't be saved is shown meanwhile, and Try again saves it" {
  tab = open_tab("/")
  tab.set_storage_full(true)
  expect play(tab).total == "37%"
  expect scores_in(tab) == ["37%", "Solo 37%"] and tab.is_visible(unsaved_notice)
  tab.set_storage_full(false)
  tab.click("Try again")
  expect becomes_true(1s, () => not tab.is_visible(unsaved_notice))
  tab.reload()
  expect scores_in(tab) == ["37%", "Solo 37%"]
}

test "help that couldn't be saved at the time still counts" {
  tab = open_tab("/")
  tab.click("More pull for Eli")
  tab.set_storage_full(true)
  tab.click("Hint for Eli")
  expect not play(tab).is_solo
  tab.set_storage_full(false)
  tab.click("More pull for Eli")
  tab.reload()
  expect is_helped(tab)
}

test "the game can be played when nothing can be saved, or the save is spoiled" {
  tab = open_tab("/")
  tab.store(:local, "five-singers.career", `{"releases": {"step_up": [{"rope": 900}]}}`)
  tab.reload()
  tab.set_storage_full(true)
  tab.click("More rope for Ash")
  tab.click("More rope for Ash")
  expect swing_of(tab, :ash) == "3.2/25"
}

test "an entry that can't be read is reported once and set aside, and the rest are kept" {
  tab = open_tab("/")
  tab.click("Hint for Ash")
  key = "five-singers.ledger.swings.step_up"
  for text in [
    `{"swings":` + saved_swings(56) + "}",
    `{"show":[99,` + saved_swings(30) + ",true]}",
  ] {
    tab.store(:local, key, text, is_heard: false)
    tab.reload()
    expect tab.is_visible("Some of your saved swings or scores couldn't be read.")
    expect tab.stored(:local, "{key}.unread") == text
    tab.reload()
    expect tab.count(css(".toast")) == 0 and is_helped(tab)
    expect swings_in(tab) == untouched and scores_in(tab) == []
  }
}

const spoiled_notice = "Your saved swings and scores couldn't be read, so you're starting afresh."

test "a player whose save can't be read is told so" {
  tab = open_blank_tab()
  tab.store(:local, "five-singers.career", `{"scores":{"step_up":100,"halo":101}}`)
  tab.visit("/")
  expect tab.is_visible(spoiled_notice)
}

test "a spoiled older save stays where it is, and is reported, until something is saved" {
  tab = open_blank_tab()
  tab.store(:local, "five-singers.career", "spoiled")
  for _ in 0..2 {
    tab.visit("/")
    expect tab.is_visible(spoiled_notice) and tab.stored_keys(:local) == ["five-singers.career"]
  }

  tab.press("down")
  tab.reload()
  expect tab.count(css(".toast")) == 0 and tab.stored(:local, "five-singers.career") is none
  expect tab.stored(:local, "five-singers.career.unread") == "spoiled"
}

test "whatever is saved, a best score is either shown or said to be lost, and its text is kept" {
  set_time_limit(120s)
  good = `{"scores":{"step_up":99,"halo":70},"releases":{"top":[{"rope":20,"pull":0},`
    + `{"rope":34,"pull":25},{"rope":38,"pull":25},{"rope":42,"pull":25},{"rope":55,"pull":60}]}}`

  // Each of these has one character left out, or one digit added. The first song's score is spared.
  var texts: List<Text> = [good]
  for i in 24..good.size by 7 {
    texts += [good[..i] + good[i + 1..], good[..i] + "7" + good[i..]]
  }

  var lost = 0
  for i, text in texts {
    tab = open_blank_tab(browser: "{i}")
    tab.store(:local, "five-singers.career", text)
    tab.visit("/?song=step_up")
    is_lost = tab.texts(css(".song .best")) != ["99%"]
    expect tab.is_visible(spoiled_notice) == is_lost
    if is_lost {
      lost += 1
      tab.click("More rope for Ash")
      expect tab.stored(:local, "five-singers.career.unread") == text
      expect tab.is_enabled("Undo")
    }

    tab.close()
  }

  expect 0 < lost < texts.size
}

const mark_key = "five-singers.ledger.help.step_up"

test "a coached show isn't solo, even if the save has been spoiled meanwhile" {
  tab = open_coached("step_up")
  for key in ["five-singers.career", mark_key] { tab.store(:local, key, "spoiled") }
  expect play(tab).total == "37%" and tab.count(css(".solo")) == 0
}

test "a song that loses its mark while Coach is on gets it back, and stays lost otherwise" {
  tab = open_coached("step_up")
  tab.store(:local, "five-singers.career", `{"releases":{},"scores":{"step_up":81}}`)
  tab.store(:local, mark_key, none)
  expect status_in(tab) == "Ash needs a longer rope and more pull." and is_helped(tab)
  tab.reload()
  expect is_helped(tab) and tab.texts(css(".song .best")) == ["81%"]
  tab.store(:local, mark_key, none)
  expect not is_helped(tab) and tab.is_enabled("Hint for Ash")
}

test "Coach leaves a spoiled save alone, and marks the song again in one that's cleared" {
  tab = open_coached("step_up")
  tab.store(:local, "five-singers.career", "spoiled")
  expect is_helped(tab) and tab.has_text(css(".toast"), "couldn't be read")
  expect tab.stored(:local, "five-singers.career") == "spoiled"
  for key in tab.stored_keys(:local) { tab.store(:local, key, none) }
  tab.reload()
  expect is_helped(tab)
}
