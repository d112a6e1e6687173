// A double-click on a button does only what that button says.
import test_tabs { BrowserTab, css, wait }
import ../helpers {
  Device, date, load, nudge, open_on, pieces, press_at, press_spot, prospect, save_of,
}
import ../rules/samples { almost, solution }
import ../rules/tanks { Tank }

with test_tabs

// Brings the target into sight, and gives its middle in the window.
fn aim(tab: BrowserTab, target: Str) -> (F64, F64) {
  tab.hover(target)
  box = tab.bounding_box(target)
  (box.x + box.width / 2.0, box.y + box.height / 2.0)
}

fn press_twice(tab: BrowserTab, device: Device, target: Str) {
  spot = aim(tab, target)
  press_spot(tab, spot, device: device)
  wait(120ms)
  press_spot(tab, spot, device: device)
}

fn first_light_after(days: Size, device: Device) -> BrowserTab {
  layout = solution(:first_light)
  open_on(device, :first_light, layout, past: List.filled(days, layout))
}

test "a double-click on Try again only starts the season again" {
  device = each(Device.desktop, :narrow_window, :phone, :tablet)
  tab = first_light_after(28, device)
  before = pieces(tab)
  tab.click("Current, 1 left")
  press_twice(tab, device, "Try again")
  expect date(tab) == "Day 1 of 28" and pieces(tab) == before
  expect prospect(tab) == "Outlook: 300 young and 3 stars"
}

test "a double-click on the way to the next tank leaves that tank empty" {
  device = each(Device.desktop, :narrow_window)
  tab = first_light_after(28, device)
  press_twice(tab, device, "On to The Outflow")
  expect tab.texts(css(".home text"))[0] == "Iris"
  expect date(tab) == "Day 1 of 28" and pieces(tab).is_empty()
}

test "a double-click ends a preview, goes back one morning, or skips two days" {
  device = each(Device.desktop, :tablet)
  tab = first_light_after(8, device)
  before = pieces(tab)
  tab.click("Day 15")
  press_twice(tab, device, "Back to today")
  expect date(tab) == "Day 9 of 28" and pieces(tab) == before
  tab.click("Day 5")
  press_twice(tab, device, "Go back to this morning")
  expect date(tab) == "Day 5 of 28"
  tab.click("Undo")
  expect date(tab) == "Day 9 of 28"
  press_twice(tab, device, "Skip a day")
  expect date(tab) == "Day 11 of 28"
}

test "a double-click on Remove plants nothing, but a click there a second later does" {
  tab = first_light_after(0, :desktop)
  tufts = pieces(tab)[..3]
  press_at(tab, 500, 220)
  spot = aim(tab, "Remove")
  press_twice(tab, :desktop, "Remove")
  expect pieces(tab) == tufts and prospect(tab) == "Outlook: 30 young and no stars"
  wait(1s)
  press_spot(tab, spot)
  expect pieces(tab) == tufts + ["Grass, 88 cm across and 17 cm down"]
}

test "the spot is dead for just half a second, however often it's pressed" {
  device = each(Device.desktop, :tablet)
  tab = first_light_after(8, device)
  spot = aim(tab, "Go back to this morning")
  for pause in [0ms, 250ms, 240ms] {
    wait(pause)
    press_spot(tab, spot, device: device)
    expect date(tab) == "Day 8 of 28"
  }

  wait(20ms)
  press_spot(tab, aim(tab, "Go back to this morning"), device: device)
  expect date(tab) == "Day 7 of 28"
}

test "a second press does nothing if it's a little to one side, or is held for a long time" {
  tab = first_light_after(8, :desktop)
  spot = aim(tab, "Go back to this morning")
  press_spot(tab, spot)
  tab.point_at(css("html"), spot.0 + 20.0, spot.1)
  tab.pointer_down()
  wait(1s)
  tab.pointer_up()
  expect date(tab) == "Day 8 of 28"
}

test "a key, or a press somewhere else, counts straight after a button has gone" {
  tab = first_light_after(0, :desktop)
  before = pieces(tab)
  press_at(tab, 500, 220)
  press_twice(tab, :desktop, "Remove")
  if each(true, false) { tab.click("Undo") } else { tab.press_in("Undo", "enter") }
  expect pieces(tab) == before
}

test "a quick press just across the edge of a button that stays put counts" {
  tab = first_light_after(8, :desktop)
  (x, y) = aim(tab, "Day 5")
  half = tab.bounding_box("Day 5").width / 2.0
  for across in [x + half - 3.0, x + half + 3.0] { press_spot(tab, (across, y)) }
  expect tab.texts(css(".diary h3")) == ["Day 6"]
}

test "on a phone, a double tap that ends the season doesn't reach the ending's buttons" {
  tab = first_light_after(27, :phone)
  press_twice(tab, :phone, each("Skip a day", "Skip a week", "Skip to trouble"))
  expect date(tab) == "The season is over" and tab.is_visible("On to The Outflow")
}

// Between them, these show every button that the page has.
type Scene = arranging | previewing | refused | watching | finished | reading_help

// This uses the keys, so that no press has come before.
fn set_scene(tab: BrowserTab, scene: Scene) {
  (tank, layout, days) = match scene {
    :arranging | :refused => (Tank.outflow, solution(:outflow), 12)
    :finished => (Tank.first_light, solution(:first_light), 28)
    else => (Tank.spring_tides, almost(:spring_tides), 8)
  }

  load(tab, tank, layout, List.filled(days, layout))
  match scene {
    :arranging => {
      for _ in 0..4 { nudge(tab, 6, "up") }
      for _ in 0..2 { tab.press("ctrl+z") }
    }
    :previewing => tab.press_in("Day 20", "enter")
    :refused => tab.press_in(css("#tank"), "enter")
    :watching => tab.press("w")
    :finished => {}
    :reading_help => tab.press_in("How it works", "enter")
  }
}

// Each control that can be pressed, apart from the pieces and all but one of the calendar's days.
// The screen gives one as "[Name]", "[Name, on]" or "[Name: text]".
fn controls(tab: BrowserTab) -> List<Text> {
  var names = List<Text>()
  for part in tab.screen().split('[').list()[1..] {
    shown = part.cut(']').0.replace(", on:", ":").replace(", on", "")
    name = if shown.starts_with("First trouble") { part.cut(']').0 } else { shown.cut(':').0 }
    is_other_day = name.starts_with("Day ") and name != "Day 10"
    if not (is_other_day or shown.contains(", disabled") or name.contains(" cm ")) {
      names.push(name)
    }
  }

  names
}

// These stay put, and have more to do at each press.
const repeating: List<Text> = [
  "Skip a day", "Skip a week", "Turn around", "Undo", "Redo", "Keep going", "Fast",
]

fn state_of(tab: BrowserTab) -> (Text, Text?) { (tab.screen(), save_of(tab)) }

test "a second press on any button changes nothing, unless that button stays put and repeats" {
  set_time_limit(240s)
  device = each(Device.desktop, :phone)
  tab = first_light_after(0, device)
  tab.set_frame_rate(2)
  tab.set_reduced_motion(true)
  var tried = Set<Text>(), faulty = List<Text>()
  for scene in Scene.all {
    set_scene(tab, scene)
    names = controls(tab).filter(name => not tried.has(name))
    expect not names.is_empty()
    for name in names {
      tried.add(name)
      set_scene(tab, scene)
      spot = aim(tab, name)
      press_spot(tab, spot, device: device)
      wait(120ms)
      counts = repeating.has(name) and tab.is_enabled(name)
      once = state_of(tab)
      press_spot(tab, spot, device: device)
      if (state_of(tab) != once) != counts { faulty.push(name) }
    }
  }

  expect faulty == []
}
