// How the page is laid out in windows of each size, and most of all on a phone that's on its side.
import test_tabs { BrowserTab, css }
import ./helpers { Device, open_on, open_tank, pieces, press_at }
import ./rules/samples { arranged, solution }

with test_tabs

test "the page fits any window, and selecting a piece never shifts the tank" {
  tab = open_tank(:lagoon, arranged([], [], [(500, 300)]))
  tab.resize(each(340, 520, 760, 1100), 900)
  before = tab.bounding_box(css("#tank"))
  press_at(tab, 500, 300)
  expect tab.is_visible("Turn around") and tab.bounding_box(css("#tank")) == before
  tab.click("Skip a week")
  expect not tab.overflows_horizontally(css("html"))
}

const essentials = ["#tank", "#tool-grass", "#tool-current", "#tool-feeder", ".watch"]

// Scrolls the highest of these to the top of the window, and expects them all to be inside it.
fn expect_to_fit(tab: BrowserTab, width: Int, height: Int, selectors: [Str]) {
  selector = css(selectors.join(", "))
  top = tab.bounding_boxes(selector).min_by(box => box.y.to_int_clamped()) else panic("it's drawn")
  tab.scroll_by(css("#tool-grass"), 0.0, top.y.floor())
  for box in tab.bounding_boxes(selector) {
    expect 0.0 <= box.x and box.x + box.width <= F64(width)
    expect 0.0 <= box.y and box.y + box.height <= F64(height)
  }

  tank = tab.bounding_box(css("#tank"))
  expect tank.width >= 370.0 and max(tank.x, F64(width) - tank.x - tank.width) >= 44.0
  expect not tab.overflows_horizontally(css("html"))
}

test "the tank, its tools and Watch the dawn are in sight together, and a tuft can be tapped" {
  device = each(Device.sideways_phone, :small_sideways_phone)
  tab = open_on(device, :first_light, solution(:first_light))
  expect_to_fit(tab, device.width, device.height, essentials)
  press_at(tab, 680, 320, device: device)
  expect tab.name_of(css(".handle.selected")) == "Grass, 68 cm across and 32 cm down"
}

test "a swipe beside the tank scrolls the page, and plants nothing" {
  device = each(Device.sideways_phone, :small_sideways_phone)
  tab = open_on(device, :first_light, solution(:first_light))
  expect_to_fit(tab, device.width, device.height, essentials)
  (tank, page) = (tab.bounding_box(css("#tank")), tab.bounding_box(css("html")))
  gap = each(4.0, 10.0, 54.0)
  (x, y) = (tank.x + tank.width + gap, tank.y + 150.0 - page.y)
  tab.finger_down(css("html"), x, y)
  tab.finger_move(css("html"), x, y - 100.0)
  tab.finger_up()
  expect pieces(tab).size == 4 and tab.is_disabled("Undo")

  // Chromium doesn't scroll for a finger that's near enough to overlap the tank.
  if gap >= 10.0 { expect tab.bounding_box(css("#tank")).y < tank.y - 50.0 }
}

// These are phones old and new, with and without the browser's bars.
const windows = [(568, 320), (640, 304), (667, 331), (760, 360), (844, 340), (932, 430)]

test "on any phone and whatever is going on, it all fits, and nothing shifts under a finger" {
  set_time_limit(120s)
  (width, height) = windows[each(0..windows.size)]
  tab = open_on(:sideways_phone, :spring_tides, arranged([], [], [(500, 300)]))
  tab.resize(width, height)
  tab.set_reduced_motion(true)
  controls = essentials[..] + [".toolbar button", ".controls button"]
  expect_to_fit(tab, width, height, controls)
  fixed = css("#tank, .tool, .toolbar .icon, .controls button")
  before = tab.bounding_boxes(fixed)
  steps = [css("#piece-1"), "Day 20", "Watch the dawn"] + List.filled(4, Text("Skip a week"))
  for step in steps {
    tab.press_in(step, "enter")
    expect_to_fit(tab, width, height, controls)
    expect (step, tab.bounding_boxes(fixed)) == (step, before)
  }

  expect tab.is_visible("Try again")
}
