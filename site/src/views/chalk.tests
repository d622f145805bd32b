// The expected spots come from a separate program, which steps Newton's law.
import test_tabs { BrowserTab, css, open_tab }
import ../rules/songs { Song, Track }
import ../testing { first_solution, numbers_in, rig_all, status_in }

with test_tabs

test "the rings are the pose, and the dot is where the chosen singer will be" {
  tab = open_tab("/")
  expect tab.attribute(css("#stage .outline"), "points") == "3,425 85,378 171,328 270,271 349,214"
  expect tab.count(css("#stage .ring")) == 5
  expect numbers_in(tab, ".ring:nth-of-type(2)", "transform") == [85.0, 378.0]
  expect numbers_in(tab, ".dot", "transform") == [-114.0, 272.0]
  tab.click("Eli")
  expect numbers_in(tab, ".dot", "transform") == [413.0, 426.0]
  expect tab.attribute(css(".sweep"), "d") == "M -194 417 A 460 460 0 0 0 194 417"
}

test "a ring lights up when a dot lands in it, and the status line keeps count" {
  tab = open_tab("/")
  expect status_in(tab).contains("Drag a singer")

  // Cruz happens to open 23 centimeters from the middle mark.
  expect numbers_in(tab, ".ring.filled", "transform") == [171.0, 328.0]
  tab.type("Ash's rope", "49")
  tab.type("Ash's pull", "36")
  expect tab.count(css(".ring.filled")) == 2
  expect status_in(tab) == "2 of 5 marks filled. Any singer can take any ring."
  rig_all(tab, first_solution)
  expect status_in(tab) == "Every mark is filled. Drop them!"
}

test "each flash has its own rings and dot, and rehearsing one fades the others" {
  tab = open_tab("/?song=closer")
  expect tab.texts(css(".dot")) == ["1", "2"]
  expect numbers_in(tab, ".dot:last-child", "transform") == [-219.0, 299.0]
  expect numbers_in(tab, "[data-flash='2'] .filled", "transform") == [-46.0, 407.0]
  tab.click(css(".shots li:last-child .shot"))
  expect tab.texts(css(".dot.faint")) == ["1"] and tab.count(css("[data-flash='1'].faint")) == 1
  expect tab.texts(css(".faint .number")) == ["1"; 5]
}

test "the status line counts every flash's marks" {
  tab = open_tab("/?song=closer")

  // Eli is 23 centimeters out at the first flash, and 51 at the second.
  rig_all(tab, [(55, 53), (52, 47), (49, 37), (44, 37), (40, 41)])
  expect status_in(tab) == "9 of 10 marks filled. Any singer can take any ring."
}

test "a ring has the color of whoever fills it" {
  tab = open_tab("/")

  // This puts Eli in the fourth place, which the choreographer gave to Dex.
  tab.type("Eli's rope", "27")
  tab.type("Eli's pull", "7")
  fourth = css(".ring.filled[transform='translate(270 271)']")
  expect tab.attribute(fourth, "style") == "--singer: #6ff0a8;"
  expect tab.attribute(css(".lit[transform='translate(270 271)']"), "style") == "--singer: #6ff0a8;"
}

test "a ring has the mark's true size, and a dot has its singer's color" {
  tab = open_tab("/?song=closer")
  expect tab.count(css(".ring circle[r='25']")) == 10
  tab.click("Eli")
  expect tab.count(css(".dot circle[fill='#6ff0a8']")) == 2
}

// What's drawn later covers what's drawn earlier, and a circle has no text.
fn has_numbers_on_top(tab: BrowserTab) -> Bool {
  is_number = tab.texts(css(".ring circle, .chalk .number")).map(text => text != "")
  rings = tab.count(css(".ring"))
  rings > 0 and is_number == List.filled_by(2 * rings, i => i >= rings)
}

test "a ring's number shows even where another ring is only 18 centimeters away" {
  expect has_numbers_on_top(open_tab("/?song=encore-4350"))
}

test "in any song, each ring has its flash's number at its center, above all the rings" {
  for song in Track.all.map(track => Song.tour(track)) + [Song.encore(2), Song.encore(9999)] {
    tab = open_tab("/?song={song.id()}")
    expect has_numbers_on_top(tab)
    for i, pose in song.routine().poses {
      for place in pose.places {
        at_place = "[transform='translate({place.x} {place.y})']"
        expect tab.count(css("[data-flash='{i + 1}'] .ring{at_place}")) == 1
        expect tab.texts(css(".number{at_place}")) == ["{i + 1}"]
      }
    }
  }
}

// Ash and Eli are both just where the choreographer put them. But the picture scores more with one
// of them matched to a neighboring ring.
test "a ring may stay dark with a singer in it, and How to play says why" {
  tab = open_tab("/")
  rig_all(tab, [first_solution[0], (51, 44), (23, 11), (29, 51), first_solution[4]])
  expect tab.count(css(".ring.filled")) == 1
  tab.click("How to play")
  expect tab.has_text(
    css(".how-to-play"),
    "within 25 cm of the ring that he's matched to gets full marks",
  )
  expect tab.has_text(css(".how-to-play"), "a ring may stay dark with a dot in it")
}
