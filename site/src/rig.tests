import test_tabs { open_tab }
import ./testing { point_on_stage, swing_of }

with test_tabs

test "nothing can be changed while the band is in the air" {
  tab = open_tab("/")
  tab.click("Drop them!")
  expect tab.is_disabled("Ash's rope") and tab.is_disabled("More pull for Eli")
  point_on_stage(tab, -161.0, 344.0)
  tab.pointer_down()
  point_on_stage(tab, -300.0, 400.0)
  tab.pointer_up()
  tab.click("Stop")
  expect swing_of(tab, :cruz) == "3.8/25"
}
