// The expected spots come from a separate program, which steps Newton's law.
import test_tabs { BrowserTab, css, open_tab, wait }
import ../testing { band_in, has_rings, numbers_in, posing_in }

with test_tabs

// Returns at the drop. This song has two beats a second, and its flashes are on beats 8 and 16.
fn drop_the_band() -> BrowserTab {
  tab = open_tab("/?song=closer")
  tab.set_frame_rate(2)
  tab.click("Drop them!")
  wait(1s)
  tab
}

test "all five leave together, and at each flash they're where the photograph has them" {
  tab = drop_the_band()
  expect band_in(tab, "#stage") == "-367,272 -264,308 -161,344 -57,381 46,417"
  wait(500ms)
  expect band_in(tab, "#stage") == "-321,289 -218,326 -115,362 -11,399 92,435"
  wait(3500ms)
  expect band_in(tab, "#stage") == band_in(tab, ".shots li:nth-child(1)")
  wait(4s)
  expect band_in(tab, "#stage") == band_in(tab, ".shots li:nth-child(2)")
}

test "the band strikes a pose for the beat after each flash, and at no other time" {
  tab = drop_the_band()
  for beat in 0..20 {
    expect posing_in(tab, "#stage") == if beat is 8 | 16 { "ash benji cruz dex eli" } else { "" }
    wait(500ms)
  }
}

test "the rings, the trails and the playhead follow the song" {
  tab = drop_the_band()
  wait(4s)
  expect has_rings(tab, ".next-pose", "-412,522 -339,472 -220,438 -120,369 -21,329")
  expect tab.attribute(css(".playhead"), "style") == "left: 40%;"

  // Eli's trail goes back to where he was 0.33 seconds ago.
  trail = numbers_in(tab, ".trail[stroke='#6ff0a8']", "points")
  expect trail[..2] == [69.0, 427.0] and trail[10..] == [130.0, 447.0]
  wait(500ms)
  expect has_rings(tab, ".next-pose", "-46,407 26,361 122,414 70,484 -9,490")
}
