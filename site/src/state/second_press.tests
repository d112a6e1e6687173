// A double-click on a button does only what that button says.
import test_tabs { BrowserTab, css, wait }
import ../helpers { Device, open_on, outlook_of, pieces, press_at }
import ../rules/samples { solution }

with test_tabs

// Brings the target into sight, and gives its middle in the window.
fn aim(tab: BrowserTab, target: Str) -> (F64, F64) {
  tab.hover(target)
  box = tab.bounding_box(target)
  (box.x + box.width / 2.0, box.y + box.height / 2.0)
}

// Presses whatever is now at that spot of the window.
fn press(tab: BrowserTab, device: Device, spot: (F64, F64)) {
  page = tab.bounding_box(css("html"))
  (x, y) = (spot.0 - page.x, spot.1 - page.y)
  if device.has_touch {
    tab.finger_down(css("html"), x, y)
    tab.finger_up()
  } else {
    tab.point_at(css("html"), x, y)
    tab.pointer_down()
    tab.pointer_up()
  }
}

fn press_twice(tab: BrowserTab, device: Device, target: Str) {
  spot = aim(tab, target)
  press(tab, device, spot)
  wait(120ms)
  press(tab, device, spot)
}

fn first_light_after(days: Size, device: Device) -> BrowserTab {
  layout = solution(:first_light)
  open_on(device, :first_light, layout, past: List.filled(days, layout))
}

fn date(tab: BrowserTab) -> Text { tab.texts(css(".date h2"))[0] }

test "a double-click on Try again only starts the season again" {
  device = each(Device.desktop, :narrow_window, :phone, :tablet)
  tab = first_light_after(28, device)
  before = pieces(tab)
  tab.click("Current, 1 left")
  press_twice(tab, device, "Try again")
  expect date(tab) == "Day 1 of 28" and pieces(tab) == before
  expect outlook_of(tab)[0] == "Outlook: 300 young and 3 stars"
}

test "a double-click on the way to the next tank leaves that tank empty" {
  device = each(Device.desktop, :narrow_window)
  tab = first_light_after(28, device)
  press_twice(tab, device, "On to The Outflow")
  expect tab.texts(css(".home text"))[0] == "Iris"
  expect date(tab) == "Day 1 of 28" and pieces(tab).is_empty()
}

test "a double-click ends a preview, goes back one morning, or skips two days" {
  device = each(Device.desktop, :tablet)
  tab = first_light_after(8, device)
  before = pieces(tab)
  tab.click("Day 15")
  press_twice(tab, device, "Back to today")
  expect date(tab) == "Day 9 of 28" and pieces(tab) == before
  tab.click("Day 5")
  press_twice(tab, device, "Go back to this morning")
  expect date(tab) == "Day 5 of 28"
  tab.click("Undo")
  expect date(tab) == "Day 9 of 28"
  press_twice(tab, device, "Skip a day")
  expect date(tab) == "Day 11 of 28"
}

test "a double-click on Remove plants nothing, but a click there a second later does" {
  tab = first_light_after(0, :desktop)
  tufts = pieces(tab)[..3]
  press_at(tab, 500, 220)
  spot = aim(tab, "Remove")
  press_twice(tab, :desktop, "Remove")
  expect pieces(tab) == tufts and outlook_of(tab)[0] == "Outlook: 30 young and no stars"
  wait(1s)
  press(tab, :desktop, spot)
  expect pieces(tab) == tufts + ["Grass, 88 cm across and 17 cm down"]
}
