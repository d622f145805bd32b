import test_tabs { css, open_tab, wait }
import ../rules/songs { Song }
import ../testing { pick_song }

with test_tabs

test "changing songs in the middle of a show ends it, with no score" {
  tab = open_tab("/")
  tab.click("Drop them!")
  wait(3s)
  pick_song(tab, "V for Valerie")
  wait(10s)
  expect tab.is_visible("Drop them!") and tab.count(css(".photo")) == 0
  tab.click("Setlist")
  expect tab.count(css(".best")) == 0
}

test "the setlist names each song's own poses, and Surprise me picks different encores" {
  tab = open_tab("/")
  tab.click("Setlist")
  expect tab.texts(css(".track small"))[..3]
    == ["Rising diagonal", "The V", "Rising diagonal · Huddle"]
  tab.click("Surprise me")
  first = tab.address()
  tab.click("Setlist")
  tab.click("Surprise me")
  expect first.starts_with("/?song=encore-") and tab.address() != first
}

test "an encore's number gives a friend the same routine" {
  tab = open_tab("/")
  tab.click("Setlist")
  tab.type("Encore number", "10000")
  expect tab.is_disabled("Play it")
  tab.type("Encore number", "42")
  tab.click("Play it")
  expect tab.texts(css(".song .title")) == ["Encore No. 42"]
    and tab.count(css("#stage .ring")) == 10
  friend = open_tab(tab.address(), browser: "friend")
  outline = css("#stage [data-flash='2'] .outline")
  expect friend.attribute(outline, "points") == tab.attribute(outline, "points")

  // The browser composes what songs.tests pins, though those tests run as native code.
  expect tab.attribute(outline, "points") == "-289,296 -234,245 -135,222 -70,163 45,140"
  expect tab.texts(css(".shot .pose")) == ["Chorus line", "Rising diagonal"]
  expect tab.texts(css(".shot .beat")) == ["Bar 3", "Bar 4"]
}

test "the setlist doesn't promise that all the encores differ, since two don't" {
  expect Song.encore(1228).routine() == Song.encore(8384).routine()
  tab = open_tab("/")
  tab.click("Setlist")
  expect tab.has_text(css(".encores"), "Each number up to 9,999 composes a routine. Send")
}

test "a link to a song that doesn't exist says so" {
  tab = open_tab("/?song=encore-0")
  expect tab.is_visible("That song isn't in the setlist, so here's another.")
  expect tab.address() == "/?song=step_up"
}
