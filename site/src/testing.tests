// Helpers for the page tests.
import test_tabs { BrowserTab, css, open_blank_tab, open_tab, wait }
import ./rules/band { Singer }
import ./rules/songs { Song }

// Each width has a browser of its own, and so starts with nothing saved.
pub fn open_on_touch_screen(song: Str, width: Int = 1280, height: Int = 800) -> BrowserTab {
  tab = open_blank_tab(browser: "{width}")
  tab.add_touch_screen()
  tab.resize(width, height)
  tab.visit("/?song={song}")
  tab
}

// Where a singer is drawn, in centimeters, worked out from his swing's transforms.
pub fn drawn_at(tab: BrowserTab, singer: Singer, inside: Str = "#stage") -> (F64, F64) {
  swing = "{inside} [data-singer={singer.name}]"
  [hook, _, degrees] = numbers_in(tab, swing, "transform") else panic("no swing is drawn")
  [_, length] = numbers_in(tab, "{swing} .rider", "transform") else panic("no rider is drawn")
  (hook - length * degrees.to_radians().sin(), length * degrees.to_radians().cos())
}

// Where the whole band is drawn, to the nearest centimeter, as in "-324,288 -251,314 …".
pub fn band_in(tab: BrowserTab, selector: Str) -> Text {
  Singer.all
    .map(singer => drawn_at(tab, singer, inside: selector))
    .map(((x, y)) => "{x.round().to_int_clamped()},{y.round().to_int_clamped()}")
    .join(" ")
}

// Who's striking the pose, with his fingers in the air.
pub fn posing_in(tab: BrowserTab, selector: Str) -> Text {
  Singer.all
    .filter(singer => tab.count(css("{selector} [data-singer={singer.name}] .finger")) > 0)
    .map(singer => singer.name)
    .join(" ")
}

pub fn outline_in(tab: BrowserTab, selector: Str) -> Text? {
  tab.attribute(css("{selector} .outline"), "points")
}

// Whether a drawing has just these empty rings, which are given as an outline's points are.
pub fn has_rings(tab: BrowserTab, selector: Str, points: Str) -> Bool {
  places = Set.of(points.words().list())
  tab.count(css("{selector} .empty-ring")) == places.size and places.all(place => {
    (x, y) = place.cut(',')
    tab.count(css("{selector} .empty-ring[cx='{x}'][cy='{y else ""}'][r='25']")) == 1
  })
}

pub fn is_near(point: (F64, F64), x: F64, y: F64, within: F64 = 1.0) -> Bool {
  (point.0 - x).hypot(point.1 - y) <= within
}

pub fn numbers_in(tab: BrowserTab, selector: Str, attribute: Str) -> List<F64> {
  text = tab.attribute(css(selector), attribute) else panic("there's no such attribute")
  text
    .replace("(", " ")
    .replace(")", " ")
    .replace(",", " ")
    .words()
    .list()
    .filter_map(word => word.to_float())
}

pub fn point_on_stage(tab: BrowserTab, x: F64, y: F64) { tab.point_at(css("#stage"), x, y) }

// Chromium keeps the whole of a slider's thumb on its track, so the thumb's middle stops half of
// this many pixels short of each end.
const thumb_width = 16.0

// Where the middle of a slider's thumb is at a setting, in pixels from the slider's corner.
pub fn thumb_at(tab: BrowserTab, slider: Str, setting: Int) -> (F64, F64) {
  [low, high] = ["min", "max"].filter_map(end => tab.attribute(slider, end)?.to_float())
    else panic("that isn't a slider")
  box = tab.bounding_box(slider)
  share = (F64(setting) - low) / (high - low)
  (thumb_width / 2.0 + (box.width - thumb_width) * share, box.height / 2.0)
}

// It aims from the corner of the page, since a disabled slider can't be a target.
pub fn point_on_slider(tab: BrowserTab, slider: Str, setting: Int, below: F64 = 0.0) {
  (x, y) = thumb_at(tab, slider, setting)
  (box, page) = (tab.bounding_box(slider), tab.bounding_box(css(".hall")))
  tab.point_at(css(".hall"), box.x + x - page.x, box.y + y + below - page.y)
}

// The desk's readings for a singer, as rope/pull. So "3.0 m" and "25°" are "3.0/25". A narrow desk
// shows only the chosen singer's.
pub fn swing_of(tab: BrowserTab, singer: Singer) -> Text {
  [rope, pull] = tab.texts(css(".strip:nth-child({Int(singer) + 1}) .reading")) else return "hidden"
  (some(meters), some(degrees)) =
    (rope.strip_suffix(" m"), pull.strip_suffix("°")) else panic("a reading has lost its unit")
  "{meters}/{degrees}"
}

// The same for the whole band, as in "3.0/25 3.4/25 …".
pub fn swings_in(tab: BrowserTab) -> Text {
  Singer.all.map(singer => swing_of(tab, singer)).join(" ")
}

// Sets every slider, from each singer's rope in tenths of a meter and his pull.
pub fn rig_all(tab: BrowserTab, settings: [(Int, Int)]) {
  for i, name in ["Ash", "Benji", "Cruz", "Dex", "Eli"] {
    tab.type("{name}'s rope", "{settings[i].0}")
    tab.type("{name}'s pull", "{settings[i].1}")
  }
}

// Lets a show that has been dropped play to its end. That takes a count-in of two beats and then
// the song, and a second more allows for the slow frames that keep a test quick.
pub fn wait_for_paper(tab: BrowserTab) {
  song = Song.from_id(tab.address().cut('=').1 else "") else panic("the address names no song")
  routine = song.routine()
  tab.set_frame_rate(2)
  wait(Duration.from_ms(2 * routine.tempo + routine.length_ms()) + 1s)
}

// Plays a whole show, and leaves its paper open.
pub fn play_to_paper(tab: BrowserTab) {
  tab.click("Drop them!")
  wait_for_paper(tab)
}

pub data Verdict { total: Text, is_solo: Bool }

pub fn close_paper(tab: BrowserTab) -> Verdict {
  total = tab.texts(css(".total")).join("")
  is_solo = tab.has_text(css(".paper"), "It was a solo show")
  tab.click("Back to the swings")
  Verdict { total, is_solo }
}

// Plays a whole show, and goes back to the swings.
pub fn play(tab: BrowserTab) -> Verdict {
  play_to_paper(tab)
  close_paper(tab)
}

// The page warns of help just until the song has had some.
pub fn is_helped(tab: BrowserTab) -> Bool { tab.count(css(".price")) == 0 }

// The line under the waves, which has Coach's words when that's on.
pub fn status_in(tab: BrowserTab) -> Text { tab.texts(css(".status-line")).join("") }

pub fn chosen_in(tab: BrowserTab) -> Text { tab.texts(css(".chosen .name b")).join(" ") }

// The open song's best score and solo score, as in ["81%", "Solo 37%"].
pub fn scores_in(tab: BrowserTab) -> List<Text> { tab.texts(css(".song .best, .song .solo")) }

// Whose padlocks are on, as in "Benji Eli".
pub fn locked_in(tab: BrowserTab) -> Text {
  ["Ash", "Benji", "Cruz", "Dex", "Eli"]
    .filter(name => tab.count(css("[aria-label='Lock {name}'][aria-pressed=true]")) == 1)
    .join(" ")
}

pub const untouched = "3.0/25 3.4/25 3.8/25 4.2/25 4.6/25"

// These score 81% in the first song, and only Ash has to move.
pub const all_but_ash = [(30, 25), (44, 16), (39, 27), (30, 27), (23, 26)]

// These score 100% in Top of the Pile, though it was made from others.
pub const another_way_to_the_top = [(34, 53), (25, 25), (38, 55), (25, 47), (31, 52)]

// The release that the first song was made from.
pub const first_solution = [(49, 36), (43, 31), (37, 28), (31, 29), (24, 31)]

pub fn open_coached(song: Str) -> BrowserTab {
  tab = open_tab("/?song={song}")
  tab.click("Coach")
  tab
}

pub fn pick_song(tab: BrowserTab, title: Str) {
  tab.click("Setlist")
  tab.click(css(".track b", text: title))
}

pub fn refuses_to_switch(tab: BrowserTab) -> Bool {
  before = locked_in(tab)
  tab.press("l")
  locked_in(tab) == before and tab.count(css(".padlock:disabled")) == 5
}
