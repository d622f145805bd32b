// The expected scores and distances come from a separate program, which steps Newton's law.
import test_tabs { css, open_tab, wait }
import ../testing { first_solution, play_to_paper, rig_all }

with test_tabs

test "a poor show is reported picture by picture" {
  tab = open_tab("/?song=closer")
  play_to_paper(tab)
  expect tab.texts(css("figcaption")) == [
    "Rising diagonal, 34%. 0 of 5 on their marks. Eli was 4.9 m out.",
    "Huddle, 42%. 1 of 5 on their marks. Ash was 3.4 m out.",
  ]
  expect tab.texts(css(".total")) == ["38%"] and tab.texts(css(".verdict")) == ["Silver takes 65%."]
  expect tab.is_visible("Split rumors as band drifts apart") and tab.count(css(".record")) == 0
  expect tab.is_focused("Back to the swings")
  tab.press("escape")
  expect tab.count(css(".paper")) == 0 and tab.texts(css(".shot .score")) == ["34%", "42%"]
}

test "a middling show goes silver, and one that falls short is told so" {
  tab = open_tab("/?song=closer")
  rig_all(tab, [(55, 53), (34, 25), (38, 25), (42, 25), (46, 25)])
  play_to_paper(tab)
  expect tab.texts(css(".total")) == ["52%"] and tab.is_visible("Fans left hanging")
  tab.click("Back to the swings")

  // The pictures score 75 and 84, and the half point is dropped.
  rig_all(tab, [(55, 53), (52, 47), (49, 37), (42, 25), (46, 25)])
  play_to_paper(tab)
  expect tab.texts(css(".total")) == ["79%"] and tab.is_visible("Band gets into the swing of it")
  expect tab.texts(css(".verdict")) == ["“Come a Little Closer” goes silver. Gold takes 85%."]
}

test "a near miss goes gold" {
  tab = open_tab("/?song=closer")
  rig_all(tab, [(55, 53), (52, 47), (49, 37), (44, 37), (40, 41)])
  play_to_paper(tab)
  expect tab.texts(css(".total")) == ["97%"] and tab.count(css(".paper .gold")) == 1
  expect tab.texts(css(".verdict")) == ["“Come a Little Closer” goes gold. Platinum takes 100%."]
}

test "a perfect show goes platinum, and leads to the next song" {
  tab = open_tab("/")
  rig_all(tab, first_solution)
  play_to_paper(tab)
  expect tab.texts(css("figcaption")) == ["Rising diagonal, 100%. All five on their marks."]
  expect tab.count(css(".paper .platinum")) == 1
  tab.press("enter")
  expect tab.texts(css(".song .title")) == ["V for Valerie"] and tab.count(css(".paper")) == 0
}

test "a worse show doesn't lower the best score" {
  tab = open_tab("/")
  rig_all(tab, [(49, 36), (43, 31), (37, 28), (31, 29), (24, 10)])
  play_to_paper(tab)
  tab.click("Back to the swings")
  tab.click("Start over")
  play_to_paper(tab)
  expect tab.texts(css(".total")) == ["37%"]
  tab.click("Back to the swings")
  expect tab.texts(css(".song .best")) == ["89%"]
}

test "a show that's stopped isn't scored, even after its last flash" {
  tab = open_tab("/")
  tab.set_frame_rate(4)
  tab.click("Drop them!")
  wait(4s)
  expect tab.texts(css(".shot .score")) == ["37%"]
  tab.click("Stop")
  wait(5s)
  expect tab.count(css(".paper, .best")) == 0
  play_to_paper(tab)
  expect tab.count(css(".paper")) == 1 and tab.texts(css(".song .best")) == ["37%"]
}

test "a show that plays out in a hidden tab still has one picture for each marked beat" {
  tab = open_tab("/?song=closer")
  tab.click("Drop them!")
  wait(2s)
  tab.hide()
  wait(5m)
  tab.show()
  wait(1s)
  expect tab.count(css(".paper .photo")) == 2 and tab.texts(css(".total")) == ["38%"]
}

test "a show that plays out in a hidden tab is scored, even if that tab is never seen again" {
  tab = open_tab("/?song=closer")
  tab.click("Drop them!")
  wait(2s)
  tab.hide()
  wait(5m)
  tab.close()
  expect open_tab("/?song=closer").texts(css(".song .best")) == ["38%"]
}

// The first song takes 4.6 seconds, with its count-in. Its flash comes at 2.76.
test "a show is scored as its song ends, however few frames it gets, and whenever they stop" {
  set_time_limit(120s)
  for frame_rate in [1, 30] {
    for hidden_at in [0ms, 500ms, 2s, 3500ms] {
      browser = "{frame_rate} {hidden_at}"
      (tab, watcher) = (open_tab("/", browser: browser), open_tab("/", browser: browser))
      tab.set_frame_rate(frame_rate)
      tab.click("Drop them!")
      wait(hidden_at)
      tab.hide()
      wait(4400ms - hidden_at)
      expect watcher.texts(css(".song .best")) == []
      wait(1500ms)
      expect watcher.texts(css(".song .best")) == ["37%"]
      for each_tab in [tab, watcher] { each_tab.close() }
    }
  }
}
