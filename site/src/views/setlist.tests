import test_tabs { BrowserTab, css, open_blank_tab, open_tab, wait }
import ../rules/songs { Song }
import ../testing {
  first_solution, play_to_paper, point_on_stage, rig_all, swing_of, wait_for_paper,
}

with test_tabs

fn pick(tab: BrowserTab, title: Str) {
  tab.click("Setlist")
  tab.click(css(".track b", text: title))
}

test "each song has its own poses and swings, which outlast a reload" {
  tab = open_tab("/")
  tab.click("More rope for Ash")
  pick(tab, "Come a Little Closer")
  expect tab.texts(css(".shot .pose")) == ["Rising diagonal", "Huddle"]
  expect tab.texts(css(".shot .beat")) == ["Bar 3", "Bar 5"]
  expect swing_of(tab, :ash) == "3.0/25" and tab.is_disabled("Undo")
  tab.click("Less pull for Ash")
  tab.reload()
  expect tab.address() == "/?song=closer" and swing_of(tab, :ash) == "3.0/24"
  tab.back()
  expect tab.texts(css(".song .title")) == ["Step Up to Me"] and swing_of(tab, :ash) == "3.1/25"
}

test "changing songs in the middle of a show ends it, with no score" {
  tab = open_tab("/")
  tab.click("Drop them!")
  wait(3s)
  pick(tab, "V for Valerie")
  wait(10s)
  expect tab.is_visible("Drop them!") and tab.count(css(".photo")) == 0
  tab.click("Setlist")
  expect tab.count(css(".best")) == 0
}

test "a drag or a rehearsal isn't carried over to another song" {
  tab = open_tab("/?song=closer")
  tab.type("Rehearse", "40")
  pick(tab, "V for Valerie")
  expect tab.value("Rehearse") == "0"
  point_on_stage(tab, -161.0, 344.0)
  tab.pointer_down()
  point_on_stage(tab, -300.0, 400.0)
  expect swing_of(tab, :cruz) == "5.0/37"
  tab.back()
  tab.pointer_up()
  expect tab.address() == "/?song=closer" and swing_of(tab, :cruz) == "3.8/25"
}

test "the setlist names each song's own poses, and Surprise me picks different encores" {
  tab = open_tab("/")
  tab.click("Setlist")
  expect tab.texts(css(".track small"))[..3]
    == ["Rising diagonal", "The V", "Rising diagonal · Huddle"]
  tab.click("Surprise me")
  first = tab.address()
  tab.click("Setlist")
  tab.click("Surprise me")
  expect first.starts_with("/?song=encore-") and tab.address() != first
}

test "a later visit picks up after the last disc" {
  tab = open_tab("/")
  rig_all(tab, first_solution)
  play_to_paper(tab)
  tab.visit("/")
  expect tab.address() == "/?song=valerie"
  tab.click("Setlist")
  expect tab.texts(css(".tracks li:first-child .best")) == ["100%"]
  expect tab.count(css(".best")) == 1 and tab.count(css(".platinum")) == 1
}

test "an encore's number gives a friend the same routine" {
  tab = open_tab("/")
  tab.click("Setlist")
  tab.type("Encore number", "10000")
  expect tab.is_disabled("Play it")
  tab.type("Encore number", "42")
  tab.click("Play it")
  expect tab.texts(css(".song .title")) == ["Encore No. 42"]
    and tab.count(css("#stage .ring")) == 10
  friend = open_tab(tab.address(), browser: "friend")
  outline = css("#stage [data-flash='2'] .outline")
  expect friend.attribute(outline, "points") == tab.attribute(outline, "points")

  // The browser composes what songs.tests pins, though those tests run as native code.
  expect tab.attribute(outline, "points") == "-289,296 -234,245 -135,222 -70,163 45,140"
  expect tab.texts(css(".shot .pose")) == ["Chorus line", "Rising diagonal"]
  expect tab.texts(css(".shot .beat")) == ["Bar 3", "Bar 4"]
}

test "the setlist doesn't promise that all the encores differ, since two don't" {
  expect Song.encore(1228).routine() == Song.encore(8384).routine()
  tab = open_tab("/")
  tab.click("Setlist")
  expect tab.has_text(css(".encores"), "Each number up to 9,999 composes a routine. Send")
}

test "a link to a song that doesn't exist says so" {
  tab = open_tab("/?song=encore-0")
  expect tab.is_visible("That song isn't in the setlist, so here's another.")
  expect tab.address() == "/?song=step_up"
}

test "two tabs share the swings, and Undo in one can't erase the other's work" {
  (first, second) = (open_tab("/"), open_tab("/"))
  first.click("More rope for Ash")
  second.click("More rope for Eli")
  for tab in [first, second] {
    expect swing_of(tab, :ash) == "3.1/25" and swing_of(tab, :eli) == "4.7/25"
  }

  expect first.is_disabled("Undo") and not second.is_disabled("Undo")
}

test "two tabs that play at once each keep their own song's score" {
  (first, second) = (open_tab("/?song=step_up"), open_tab("/?song=closer"))
  for tab in [first, second] {
    tab.set_frame_rate(2)
    tab.click("Drop them!")
  }

  wait_for_paper(second)
  first.reload()
  first.click("Setlist")
  expect first.texts(css(".tracks .best")) == ["37%", "38%"]
  expect first.texts(css(".tracks li:nth-child(3) .best")) == ["38%"]
}

test "a career that the first version saved still means the same" {
  swings = [(20, 0), (34, 25), (38, 25), (42, 25), (55, 60)]
    .map(((rope, pull)) => "\{\"rope\":{rope},\"pull\":{pull}}")
    .join(",")
  scores = `{"step_up":100,"valerie":84,"closer":85,"encore-42":64}`
  tab = open_blank_tab()
  tab.store(
    :local,
    "five-singers.career",
    "\{\"releases\":\{\"encore-42\":[{swings}]},\"scores\":{scores}}",
  )
  tab.visit("/?song=encore-42")
  expect swing_of(tab, :ash) == "2.0/0" and swing_of(tab, :eli) == "5.5/60"
  expect tab.texts(css(".song .best")) == ["64%"] and tab.count(css(".record")) == 0
  tab.click("Setlist")
  expect tab.texts(css(".tracks .best")) == ["100%", "84%", "85%"]
  for i, disc in ["platinum", "silver", "gold"] {
    expect tab.count(css(".tracks li:nth-child({i + 1}) .{disc}")) == 1
  }
}

test "the game can be played when nothing can be saved, or the save is spoiled" {
  tab = open_tab("/")
  tab.store(:local, "five-singers.career", `{"releases": {"step_up": [{"rope": 900}]}}`)
  tab.reload()
  tab.set_storage_full(true)
  tab.click("More rope for Ash")
  tab.click("More rope for Ash")
  expect swing_of(tab, :ash) == "3.2/25"
}
