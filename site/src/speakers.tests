import test_tabs { open_tab, wait }

with test_tabs

test "the sound can be turned off and on during a show, and the choice is kept" {
  tab = open_tab("/")
  expect tab.attribute("Sound", "aria-pressed") == "true"
  tab.click("Drop them!")
  for _ in 0..3 {
    wait(1s)
    tab.click("Sound")
  }

  wait(3s)
  expect tab.is_visible("The Daily Scream")
  tab.reload()
  expect tab.attribute("Sound", "aria-pressed") == "false"
}
