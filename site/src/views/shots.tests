// The expected spots and scores come from a separate program, which steps Newton's law.
import test_tabs { css, open_tab, wait }
import ../testing { numbers_in, rig_all }

with test_tabs

// The first song's flash is 1.84 seconds after the drop, and so 2.76 after the button.
test "the picture is taken on its beat, and shows where the band was" {
  tab = open_tab("/")
  expect tab.texts(css(".shot .pose")) == ["Rising diagonal"] and tab.is_visible("Bar 2")
  tab.click("Drop them!")
  wait(2700ms)
  expect tab.count(css(".shot .photo")) == 0 and tab.count(css(".camera-flash")) == 0
  wait(150ms)
  expect tab.count(css(".shot .photo")) == 1 and tab.count(css(".camera-flash")) == 1
  expect tab.texts(css(".shot .score")) == ["37%"]

  // Ash is at (-114, 272), which is 24.9 degrees in front of his hook.
  expect numbers_in(tab, ".shot [data-singer=ash]", "transform")[2].is_near(-24.9, 0.1)
  expect tab.count(css(".shot .miss")) == 4
}

test "a place goes to whoever fits it best, even from another swing" {
  tab = open_tab("/")
  rig_all(tab, [(49, 36), (43, 31), (37, 28), (31, 5), (24, 5)])
  tab.click("Drop them!")
  wait(3s)
  expect tab.texts(css(".shot .score")) == ["79%"]

  // Eli, at (258, 239), takes the fourth place, and leaves Dex the fifth.
  eli_line = css(".shot .miss[x1='270'][y1='271'][x2='258'][y2='239']")
  expect tab.count(eli_line) == 1 and tab.count(css(".shot .miss[x1='349'][x2='147']")) == 1
}

test "slow frames give the same picture" {
  tab = open_tab("/")
  tab.set_frame_rate(1)
  tab.click("Drop them!")
  wait(8s)
  expect tab.texts(css(".shot .score")) == ["37%"]
}

test "a new drop starts with an empty camera" {
  tab = open_tab("/")
  tab.click("Drop them!")
  wait(3s)
  tab.click("Stop")
  expect tab.count(css(".shot .photo")) == 1
  tab.click("Drop them!")
  expect tab.count(css(".shot .photo")) == 0
}

// This song's flashes are 4 and 8 seconds after the drop, which is a second after the button.
test "during a show, the stage has the rings of the pose that's coming" {
  tab = open_tab("/?song=closer")
  tab.set_frame_rate(10)
  tab.click("Drop them!")
  wait(4s)
  expect numbers_in(tab, ".next-pose .outline", "points")[..2] == [-412.0, 522.0]
  wait(3s)
  expect numbers_in(tab, ".next-pose .outline", "points")[..2] == [-46.0, 407.0]
  wait(3s)
  expect tab.count(css(".next-pose")) == 0 and tab.texts(css(".shot .score")) == ["34%", "42%"]
}

// This song's flashes are 2, 4, 8 and 12 seconds after the drop, which is a second after the
// button.
test "the camera flashes once on every marked beat, and on no other" {
  tab = open_tab("/?song=strings")
  tab.set_frame_rate(10)
  tab.click("Drop them!")
  wait(1250ms)
  for beat in 0..28 {
    taken = [4, 8, 16, 24].count(marked => marked <= beat)
    expect tab.count(css(".camera-flash")) == taken and tab.count(css(".shot .photo")) == taken
    wait(500ms)
  }

  expect tab.is_visible("The Daily Scream") and tab.count(css(".camera-flash")) == 0
}
