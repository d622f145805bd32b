// Drags on the stage, and then slides on the desk.
import random
import test_tabs { BrowserTab, css, open_tab, wait }
import ./rules/band { Singer }
import ./testing {
  another_way_to_the_top, chosen_in, drawn_at, locked_in, open_on_touch_screen, pick_song,
  point_on_slider, point_on_stage, refuses_to_switch, rig_all, swing_of, swings_in, thumb_at,
  untouched,
}

with test_tabs

// Cruz opens at (-161, 344).
test "dragging a singer by his head sets his rope and pull, as one step" {
  tab = open_tab("/")
  point_on_stage(tab, -161.0, 304.0)
  tab.pointer_down()
  point_on_stage(tab, -100.0, 200.0)
  point_on_stage(tab, -300.0, 360.0)
  tab.pointer_up()
  point_on_stage(tab, -50.0, 250.0)
  expect swing_of(tab, :cruz) == "5.0/37" and chosen_in(tab) == "Cruz"
  tab.click("Undo")
  expect swing_of(tab, :cruz) == "3.8/25" and tab.is_disabled("Undo")
}

test "a right click doesn't pick a singer up" {
  tab = open_tab("/")
  point_on_stage(tab, -161.0, 344.0)
  tab.right_click(css("#stage"))
  expect chosen_in(tab) == "Ash"
  point_on_stage(tab, -161.0, 344.0)
  tab.pointer_down()
  expect chosen_in(tab) == "Cruz"
}

test "a second finger can't steal a drag, or end it" {
  tab = open_tab("/")
  stage = css("#stage")
  tab.finger_down(stage, -161.0, 344.0)
  tab.finger_down(stage, 46.0, 417.0, finger: 2)
  tab.finger_move(stage, 46.0, 500.0, finger: 2)
  tab.finger_up(finger: 2)
  tab.finger_move(stage, -300.0, 400.0)
  tab.finger_up()
  expect swing_of(tab, :cruz) == "5.0/37" and swing_of(tab, :eli) == "4.6/25"
}

test "an interrupted touch gives up the drag, and the next touch starts afresh" {
  tab = open_tab("/")
  stage = css("#stage")
  tab.finger_down(stage, -161.0, 344.0)
  tab.finger_move(stage, -300.0, 400.0)
  expect swing_of(tab, :cruz) == "5.0/37"
  tab.cancel_touch()
  expect swing_of(tab, :cruz) == "3.8/25" and tab.is_disabled("Undo")
  tab.finger_down(stage, -161.0, 344.0, finger: 2)
  tab.finger_move(stage, -200.0, 346.0, finger: 2)
  tab.finger_up(finger: 2)
  tab.reload()
  expect swing_of(tab, :cruz) == "4.0/30"
}

test "Escape gives up a drag" {
  tab = open_tab("/")
  point_on_stage(tab, -161.0, 344.0)
  tab.pointer_down()
  point_on_stage(tab, -300.0, 400.0)
  expect swing_of(tab, :cruz) == "5.0/37"
  tab.press("escape")
  point_on_stage(tab, -200.0, 400.0)
  tab.pointer_up()
  expect swing_of(tab, :cruz) == "3.8/25" and tab.is_disabled("Undo")
}

test "a drop in the middle of a drag uses the swing as it's held, and ends the drag" {
  tab = open_tab("/")
  point_on_stage(tab, -161.0, 344.0)
  tab.pointer_down()
  point_on_stage(tab, -300.0, 400.0)
  tab.press("d")
  wait(200ms)
  tab.press("d")
  point_on_stage(tab, -100.0, 250.0)
  tab.pointer_up()
  expect swing_of(tab, :cruz) == "5.0/37"
}

test "a drag or a rehearsal isn't carried over to another song" {
  tab = open_tab("/?song=closer")
  tab.type("Rehearse", "40")
  pick_song(tab, "V for Valerie")
  expect tab.value("Rehearse") == "0"
  point_on_stage(tab, -161.0, 344.0)
  tab.pointer_down()
  point_on_stage(tab, -300.0, 400.0)
  expect swing_of(tab, :cruz) == "5.0/37"
  tab.back()
  tab.pointer_up()
  expect tab.address() == "/?song=closer" and swing_of(tab, :cruz) == "3.8/25"
}

// Top of the Pile on a phone, scoring 100%, with Ash chosen and nothing to undo. It's set on a wide
// screen, which shows everyone's sliders.
fn open_solved_top() -> BrowserTab {
  tab = open_on_touch_screen("top")
  rig_all(tab, another_way_to_the_top)
  tab.resize(390, 800)
  tab.reload()
  tab
}

// Lands a finger on a singer's chest, and lifts it after a path that's in pixels from there.
fn touch(tab: BrowserTab, singer: Singer, path: [(F64, F64)]) {
  (x, y) = drawn_at(tab, singer)
  scale = 1600.0 / tab.bounding_box(css("#stage")).width
  tab.finger_down(css("#stage"), x, y)
  for (right, down) in path {
    tab.finger_move(css("#stage"), x + right * scale, y + down * scale)
  }

  tab.finger_up()
}

test "a finger that slips only chooses a singer, and one that goes further drags him" {
  tab = open_solved_top()
  for slip in [2.0, 7.0, 8.0] {
    tab.press("1")
    touch(tab, :eli, [(slip, 0.0)])
    expect chosen_in(tab) == "Eli"
    expect swing_of(tab, :eli) == "3.1/52" and tab.is_disabled("Undo")
  }

  touch(tab, :eli, [(20.0, 0.0)])
  expect swing_of(tab, :eli) == "2.5/40"
  tab.tap("Undo")
  touch(tab, :eli, [(20.0, 0.0), (2.0, 0.0)])
  expect swing_of(tab, :eli) == "3.0/51"
}

test "a touch changes no swing unless it goes over 8 px, and then it does what a mouse would" {
  set_time_limit(240s)
  var rng = random.new(1)
  tab = open_solved_top()
  for (width, height) in [(390, 800), (844, 390), (1280, 800)] {
    tab.resize(width, height)
    scale = 1600.0 / tab.bounding_box(css("#stage")).width
    for i, singer in Singer.all {
      // The finger's furthest point is the second of three, and it may be in any direction.
      for furthest in [7.7, 8.3 + 10.0 * rng.float()] {
        path = [7.7 * rng.float(), furthest, 3.0 + 4.0 * rng.float()].map(distance => {
          angle = (360.0 * rng.float()).to_radians()
          (distance * angle.cos(), distance * angle.sin())
        })

        tab.press("{i + 1}")
        before = swings_in(tab)
        touch(tab, singer, path)
        by_finger = swings_in(tab)
        if furthest < 8.0 {
          expect by_finger == before and tab.is_disabled("Undo")
          continue
        }

        tab.press("ctrl+z")
        (x, y) = drawn_at(tab, singer)
        point_on_stage(tab, x, y)
        tab.pointer_down()
        point_on_stage(tab, x + path[2].0 * scale, y + path[2].1 * scale)
        tab.pointer_up()
        expect swings_in(tab) == by_finger
        tab.press("ctrl+z")
      }
    }
  }
}

test "a number in mid-slide leaves the slide whole, as one step" {
  tab = open_tab("/")
  tab.point_at("Ash's pull", 30.0, 12.0)
  tab.pointer_down()
  tab.press("4")
  expect tab.is_disabled("Lock Dex")
  tab.point_at("Ash's pull", 900.0, 12.0)
  tab.pointer_up()
  expect swing_of(tab, :ash) == "3.0/60"
  tab.click("Undo")
  expect swing_of(tab, :ash) == "3.0/25" and tab.is_disabled("Undo")
}

test "a slide still ends, and is saved, if a number has hidden its slider" {
  tab = open_tab("/")
  tab.resize(600, 900)
  tab.point_at("Ash's pull", 1.0, 12.0)
  tab.pointer_down()
  tab.press("4")
  point_on_stage(tab, 700.0, 0.0)
  tab.pointer_up()
  expect tab.is_enabled("Lock Dex")
  tab.reload()
  expect swing_of(tab, :ash) == "3.0/0"
}

// README.md has this among its known faults.
test "Escape puts a slide's singer back and frees the padlocks, but the slide can go on" {
  tab = open_tab("/")
  point_on_slider(tab, "Ash's pull", 40)
  tab.pointer_down()
  tab.press("escape")
  expect swings_in(tab) == untouched and tab.is_enabled("Lock Ash")
  for pull in [50, 60] { point_on_slider(tab, "Ash's pull", pull) }
  expect swing_of(tab, :ash) == "3.0/60" and tab.is_disabled("Undo") and refuses_to_switch(tab)
  tab.pointer_up()
  tab.click("Undo")
  expect swings_in(tab) == untouched and tab.is_disabled("Undo")
}

test "a drag and a slide at once are one step, which ends as the first of them is let go" {
  tab = open_tab("/")
  point_on_slider(tab, "Ash's pull", 40)
  tab.pointer_down()
  tab.finger_down(css("#stage"), -161.0, 344.0)
  tab.finger_move(css("#stage"), -300.0, 400.0)
  expect tab.is_disabled("Undo")
  tab.finger_up()
  expect swings_in(tab) == "3.0/40 3.4/25 5.0/37 4.2/25 4.6/25" and tab.is_enabled("Lock Ash")
  tab.pointer_up()
  tab.click("Undo")
  expect swings_in(tab) == untouched and tab.is_disabled("Undo")
}

test "a finger's slide holds the padlocks until it ends or is interrupted, and is one step" {
  tab = open_on_touch_screen("step_up")
  slider = tab.bounding_box("Ash's pull")
  (start, middle) = thumb_at(tab, "Ash's pull", 25)
  tab.finger_down("Ash's pull", start, middle)
  expect refuses_to_switch(tab)
  tab.cancel_touch()
  expect tab.is_enabled("Lock Ash")
  tab.finger_down("Ash's pull", start, middle)
  for x in [start + 40.0, slider.width - 1.0] { tab.finger_move("Ash's pull", x, middle) }
  expect swing_of(tab, :ash) == "3.0/60" and refuses_to_switch(tab)
  tab.finger_up()
  tab.tap("Lock Ash")
  expect locked_in(tab) == "Ash"
  tab.tap("Undo")
  expect swings_in(tab) == untouched and tab.is_disabled("Undo")
}

fn scroll_of(tab: BrowserTab) -> F64 { -tab.bounding_box(css(".hall")).y }

test "a swipe from a slider only scrolls, but a slide or a tap sets it" {
  tab = open_on_touch_screen("strings", width: 390, height: 664)
  for button in ["More rope for Ash", "Undo"] { tab.tap(button) }
  slider = tab.bounding_box("Ash's pull")
  (right, middle) = (slider.width - 12.0, slider.height / 2.0)
  tab.finger_down("Ash's pull", right, middle)
  tab.finger_move("Ash's pull", right, middle - 130.0)
  tab.finger_up()
  expect scroll_of(tab) > 0.0 and swing_of(tab, :ash) == "3.0/25"
  expect tab.value("Ash's pull") == "25" and tab.is_disabled("Undo") and tab.is_enabled("Redo")

  tab.finger_down("Ash's pull", right, middle)
  tab.finger_move("Ash's pull", 1.0, middle)
  tab.finger_up()
  expect swing_of(tab, :ash) == "3.0/0"
  tab.tap("Undo")
  expect swing_of(tab, :ash) == "3.0/25" and tab.is_disabled("Undo")
  tab.tap("Ash's pull")
  tab.reload()
  expect swing_of(tab, :ash) == "3.0/30"
}

// All that a touch which only scrolls has to leave alone.
fn rigging_in(tab: BrowserTab) -> Text {
  save = tab.stored_keys(:local).map(key => tab.stored(:local, key) else "").join(" ")
  history = "{tab.is_enabled("Undo")} {tab.is_enabled("Redo")}"
  desk = "{chosen_in(tab)} {locked_in(tab)} {swings_in(tab)}"
  "{desk} {tab.value("Ash's pull")} {tab.is_enabled(css(".chosen .padlock"))} {history} {save}"
}

test "a touch that scrolls changes no swing, whichever control it starts on and however it slants" {
  set_time_limit(240s)
  for (width, height) in [(390, 664), (850, 560)] {
    tab = open_on_touch_screen("strings", width: width, height: height)
    for button in ["More rope for Ash", "More pull for Ash", "Undo"] {
      tab.tap(button)
      wait(1s)
    }

    before = rigging_in(tab)
    controls = [
      "Ash's rope", "Ash's pull", "Less rope for Ash", "Lock Ash", "Dex", "Rehearse", "Undo",
    ]
    for control in controls[..] + if width > 800 { ["Dex's pull"][..] } else { [] } {
      for (share, slant) in [(0.1, 0.0), (0.75, 60.0), (0.1, 110.0), (0.75, 130.0)] {
        tab.scroll_by(css("#stage"), 0.0, 100.0 - scroll_of(tab))
        box = tab.bounding_box(control)
        (x, y) = (box.width * share, box.height / 2.0)
        inward = if box.x + x < F64(width) / 2.0 { slant } else { -slant }
        tab.finger_down(control, x, y)
        scroll_at_touch = scroll_of(tab)
        tab.finger_move(control, x + inward, y - 130.0)
        tab.finger_up()
        expect scroll_of(tab) > scroll_at_touch
        expect (control, slant, rigging_in(tab)) == (control, slant, before)
      }
    }
  }
}
