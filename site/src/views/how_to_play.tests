import test_tabs { css, open_tab }

with test_tabs

test "How to play gives the discs and the keys, which do nothing behind it" {
  tab = open_tab("/")
  tab.click("How to play")
  expect tab.has_text(css(".how-to-play"), "silver at 65%, gold at 85%, platinum at 100%")
  expect tab.is_visible("Choose Eli")
  tab.press("d")
  tab.click("Close")
  expect tab.is_visible("Drop them!")
}

test "How to play explains locks, and lists their key" {
  tab = open_tab("/")
  tab.click("How to play")
  for words in ["lock him with his padlock", "unlock anyone they move", "Lock or unlock"] {
    expect tab.has_text(css(".how-to-play"), words)
  }
}

test "How to play explains the coach, solo scores and Best take" {
  tab = open_tab("/")
  tab.click("How to play")
  for words in [
    "Coach picks out",
    "marks the song as helped",
    "best solo score",
    "Best take puts back",
  ] {
    expect tab.has_text(css(".how-to-play"), words)
  }
}
