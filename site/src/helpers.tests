// What the page's tests share: opening the page, pressing it, passing time, reading it, and its
// save. The layouts that they share are in rules/samples.tests.
import json
import test_tabs { BrowserTab, css, open_blank_tab }
import ./rules/layout { Layout }
import ./rules/plan { Plan }
import ./rules/tanks { Tank }

// The window and the pointer that the page is used with.
pub table Device       | width: Int | height: Int | has_touch: Bool {
  desktop              | 1400       | 1000        | false
  narrow_window        | 390        | 844         | false
  phone                | 390        | 844         | true
  tablet               | 820        | 1180        | true
  sideways_phone       | 844        | 390         | true
  small_sideways_phone | 667        | 375         | true
}

// Opens the page in a tank that's been arranged already, after the days in `past`.
pub fn open_tank(tank: Tank, layout: Layout, past: List<Layout> = []) -> BrowserTab {
  tab = open_blank_tab()
  load(tab, tank, layout, past)
  tab
}

pub fn open_on(device: Device, tank: Tank, layout: Layout, past: List<Layout> = []) -> BrowserTab {
  tab = open_blank_tab()
  if device.has_touch { tab.add_touch_screen() }
  tab.resize(device.width, device.height)
  load(tab, tank, layout, past)
  tab
}

pub fn load(tab: BrowserTab, tank: Tank, layout: Layout, past: List<Layout>) {
  saved =
    json.fill(`{"tank": ?, "progress": [[?, {"plan": ?}]]}`, tank, tank, Plan { past, layout })
  write_save(tab, saved)
  tab.visit("/")
}

// Moves the mouse to a place in the tank, given in the tank's own millimeters.
pub fn point(tab: BrowserTab, x: Int, y: Int) { tab.point_at(css("#tank"), F64(x), F64(y)) }

// Presses a place in the tank, given in millimeters. Before it lets go, it slides to each of
// `slips` in turn, which are in pixels from that place.
pub fn press_at(
  tab: BrowserTab,
  x: Int,
  y: Int,
  device: Device = :desktop,
  slips: [(F64, F64)] = [],
) {
  slides = slips.map(((right, down)) => {
    scale = millimeters_a_pixel(tab)
    (F64(x) + scale * right, F64(y) + scale * down)
  })

  press(tab, device, css("#tank"), (F64(x), F64(y)), slides)
}

// Presses whatever is now at a spot of the window, given in pixels.
pub fn press_spot(tab: BrowserTab, spot: (F64, F64), device: Device = :desktop) {
  front = css(if tab.count(css("dialog")) == 0 { "html" } else { "dialog" })
  box = tab.bounding_box(front)
  press(tab, device, front, (spot.0 - box.x, spot.1 - box.y), [])
}

// A press is by finger where there's a touch screen, and otherwise by mouse.
fn press(tab: BrowserTab, device: Device, target: Str, at: (F64, F64), slides: [(F64, F64)]) {
  if device.has_touch {
    tab.finger_down(target, at.0, at.1)
    for (x, y) in slides { tab.finger_move(target, x, y) }
    tab.finger_up()
  } else {
    tab.point_at(target, at.0, at.1)
    tab.pointer_down()
    for (x, y) in slides { tab.point_at(target, x, y) }
    tab.pointer_up()
  }
}

pub fn millimeters_a_pixel(tab: BrowserTab) -> F64 { 1000.0 / tab.bounding_box(css("#tank")).width }

// Moves the piece with this id by a centimeter.
pub fn nudge(tab: BrowserTab, id: Int, arrow: Str) { tab.press_in(css("#piece-{id}"), arrow) }

pub fn skip_days(tab: BrowserTab, count: Int) {
  for _ in 0..count { tab.click("Skip a day") }
}

pub fn skip_weeks(tab: BrowserTab, count: Int) {
  for _ in 0..count { tab.click("Skip a week") }
}

// Skips a week at a time to the end of the season, which is never more than four weeks away.
pub fn play_out(tab: BrowserTab) {
  for _ in 0..4 {
    if tab.is_enabled("Skip a week") { tab.click("Skip a week") }
  }

  expect date(tab) == "The season is over"
}

// These two are the heading beside the buttons that pass time, and the line under it.
pub fn date(tab: BrowserTab) -> Text { tab.texts(css(".controls .date h2"))[0] }
pub fn tide(tab: BrowserTab) -> Text { tab.texts(css(".controls .date p"))[0] }

// What's said beside the goal: how the season would end, and its first trouble.
pub fn outlook_of(tab: BrowserTab) -> List<Text> { tab.texts(css(".prospect, .trouble")) }

// Just how the season would end.
pub fn prospect(tab: BrowserTab) -> Text { outlook_of(tab)[0] }

// Where each piece is, as a screen reader hears it.
pub fn pieces(tab: BrowserTab) -> List<Text> {
  List.filled_by(tab.count(css(".handle")), i => {
    tab.name_of(css(".handle:nth-child({i + 1} of .handle)"))
  })
}

// Where each seahorse is drawn. Its transform begins "translate(X Y)".
pub fn places(tab: BrowserTab) -> List<Text> {
  List.filled_by(tab.count(css(".creature")), i => {
    transform = tab.attribute(css(".creature:nth-child({i + 1} of .creature)"), "transform") else ""
    transform.cut(')').0.replace("translate(", "")
  })
}

// This isn't taken from state/keeper.stet, so that tests fail if the page changes its key, which
// would lose everyone's seasons.
const save_key = "seahorses"

pub fn save_of(tab: BrowserTab) -> Text? { tab.stored(:local, save_key) }

// The text of a save that the page couldn't read, and has set aside.
pub fn unread_save_of(tab: BrowserTab) -> Text? { tab.stored(:local, "{save_key}.unread") }

// An open page takes this for another tab's save, unless it isn't heard.
pub fn write_save(tab: BrowserTab, text: Str?, is_heard: Bool = true) {
  tab.store(:local, save_key, text, is_heard: is_heard)
}
