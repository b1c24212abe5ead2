// Opening the page, diving in it and reading it. A helper that only one subject needs is at the top
// of that subject's file, and those that read the picture are in colors.tests.
import shading { Vec2 }
import test_tabs { BrowserTab, css, open_blank_tab, wait }
import ../life/staging { far_left_site, middle_site }

// The window opens in the lagoon's own shape, at this many pixels to a unit.
pub const zoom = 4.0

pub const first_shelters: List<Text> = [
  "Old Thicket", "Cathedral", "Rose Garden", "Lone Rock", "Far Rock",
]

// Drawing in software is slow, so frames are few, and are only drawn by `colors.look`.
pub fn open_lagoon(has_touch_screen: Bool = false) -> BrowserTab {
  tab = open_blank_tab()
  if has_touch_screen { tab.add_touch_screen() }
  tab.add_gpu()
  tab.resize(800, 450)
  tab.visit("/")
  tab.set_frame_rate(4)
  pass_time(tab, 500ms)
  tab
}

pub fn open_paused_lagoon(has_touch_screen: Bool = false) -> BrowserTab {
  tab = open_lagoon(has_touch_screen: has_touch_screen)
  tab.click("Pause")
  tab
}

// Time is paused, and the diver is left where C builds Lantern Cairn again.
pub fn open_with_two_cairns(has_touch_screen: Bool = false) -> BrowserTab {
  tab = open_paused_lagoon(has_touch_screen: has_touch_screen)
  for site in [middle_site, far_left_site] { _ = build_at(tab, site) }
  tab
}

pub fn pass_time(tab: BrowserTab, time: Duration) {
  tab.set_gpu_drawing(false)
  wait(time)
}

// The diver sets off, and no time passes.
pub fn press_at(tab: BrowserTab, at: Vec2) {
  tab.point_at(css("canvas"), F64(at.x) * zoom, F64(at.y) * zoom)
  tab.pointer_down()
  tab.pointer_up()
}

// The usual time is enough for any swim here. A test whose lagoon isn't paused may allow less, so
// that the hour is still right.
pub fn swim_to(tab: BrowserTab, at: Vec2, time: Duration = 12s) {
  press_at(tab, at)
  pass_time(tab, time)
}

// Returns what the page says.
pub fn build_at(tab: BrowserTab, site: Vec2) -> Text {
  swim_to(tab, site)
  answer_to(tab, "c")
}

// The newest comes first.
pub fn messages(tab: BrowserTab) -> List<Text> {
  tab.texts(css(".toast")).map(text => text.replace(" ×", ""))
}

pub fn let_messages_go(tab: BrowserTab) {
  while not messages(tab).is_empty() { pass_time(tab, 1s) }
}

// Presses a key, and returns all that the page says to that.
pub fn answer_to(tab: BrowserTab, key: Str) -> Text {
  let_messages_go(tab)
  tab.press(key)
  pass_time(tab, 500ms)
  messages(tab).join("")
}

// The target for a shelter's label in the picture.
pub fn label_of(shelter: Str) -> Text { css(".labels li", showing: shelter) }

pub fn labeled_shelters(tab: BrowserTab) -> List<Text> { tab.texts(css(".labels strong")) }

fn to_figure(text: Str) -> Int { text.replace(",", "").to_int() else panic("not a number") }

pub fn figures_in(tab: BrowserTab, selector: Str) -> List<Int> {
  tab.texts(css(selector)).map(to_figure)
}

// The figure under this name in the nutrients' panel.
pub fn units_in(tab: BrowserTab, pool: Str) -> Int {
  index = tab.texts(css(".nutrients dt")).find(pool) else panic("no such pool")
  figures_in(tab, ".nutrients dd")[index]
}

// The open logbook's column that has this heading, from top to bottom.
pub fn texts_under(tab: BrowserTab, heading: Str) -> List<Text> {
  index = tab.texts(css("th")).find(heading) else panic("no such column")
  tab.texts(css("td:nth-child({index + 1})"))
}

pub fn figures_under(tab: BrowserTab, heading: Str) -> List<Int> {
  texts_under(tab, heading).map(to_figure)
}
