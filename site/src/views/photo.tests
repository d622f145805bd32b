// The expected spots come from a separate program, which steps Newton's law.
import test_tabs { css, open_tab }
import ../testing { band_in, has_rings, numbers_in, outline_in, play_to_paper, posing_in, rig_all }

with test_tabs

// These are the outlines of the two poses in "Come a Little Closer".
const diagonal = "-412,522 -339,472 -220,438 -120,369 -21,329"
const huddle = "-46,407 26,361 122,414 70,484 -9,490 -46,407"

test "each card asks for its own pose" {
  tab = open_tab("/?song=closer")
  for i, pose in [diagonal, huddle] {
    sketch = ".shots li:nth-child({i + 1}) .sketch"
    expect outline_in(tab, sketch) == pose and has_rings(tab, sketch, pose)
  }
}

test "each card, and each place in the paper, has the photograph of its own beat" {
  tab = open_tab("/?song=closer")
  play_to_paper(tab)
  for frame in [".shots li", ".paper figure"] {
    (first, second) = ("{frame}:nth-child(1) .photo", "{frame}:nth-child(2) .photo")
    expect band_in(tab, first) == "-324,288 -251,314 -160,345 -53,383 69,427"
    expect outline_in(tab, first) == diagonal and has_rings(tab, first, diagonal)
    expect posing_in(tab, first) == ""
    expect tab.attribute(css(first), "aria-label") == "Rising diagonal, 0 of 5 on their marks"

    // Dex has filled the place at (-46, 407).
    expect band_in(tab, second) == "-219,299 -216,326 -159,345 -38,389 136,448"
    expect outline_in(tab, second) == huddle
    expect has_rings(tab, second, "26,361 122,414 70,484 -9,490")
    expect posing_in(tab, second) == "dex"
    expect tab.attribute(css(second), "aria-label") == "Huddle, 1 of 5 on their marks"
  }
}

test "whoever is on a mark strikes the pose, even if he took it from another swing" {
  tab = open_tab("/")

  // Eli is on the fourth place, which the choreographer gave to Dex, so Dex is left the fifth.
  rig_all(tab, [(49, 36), (43, 31), (37, 28), (31, 5), (27, 7)])
  play_to_paper(tab)
  expect band_in(tab, ".paper") == "3,425 85,378 171,328 147,309 271,268"
  expect posing_in(tab, ".paper") == "ash benji cruz eli"
  expect has_rings(tab, ".paper", "349,214")
  expect tab.attribute(css(".paper .miss"), "stroke") == "#b79bff"
  expect tab.texts(css("figcaption"))
    == ["Rising diagonal, 81%. 4 of 5 on their marks. Dex was 2.2 m out."]
}

test "a photograph has room for every place and every singer, however far out he is" {
  tab = open_tab("/?song=closer")
  play_to_paper(tab)

  // The places reach from -46 to 122 across and 361 to 490 down, and the singers from -219 to 136
  // and 299 to 448. A singer takes up 80 centimeters each way.
  [left, top, width, height] =
    numbers_in(tab, ".paper figure:nth-child(2) .photo", "viewBox") else panic("there's no frame")
  expect left <= -219.0 - 80.0 and left + width >= 136.0 + 80.0
  expect top <= 299.0 - 80.0 and top + height >= 490.0 + 80.0
}
