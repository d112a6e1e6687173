import test_tabs { css, open_blank_tab, open_tab }
import ../helpers { Device, open_on, pieces, point, press_at }
import ../rules/layout { Layout }
import ../rules/samples { arranged, solution }

with test_tabs

test "a press plants grass, and a drag moves it as one step of Undo" {
  tab = open_tab("/")
  press_at(tab, 305, 305)
  expect pieces(tab) == ["Grass, 30 cm across and 30 cm down"] and tab.is_visible("Grass, 4 left")

  // It's taken by its stem, and keeps its distance from the pointer.
  point(tab, 305, 405)
  tab.pointer_down()
  point(tab, 400, 400)
  point(tab, 505, 355)
  tab.pointer_up()
  expect pieces(tab) == ["Grass, 50 cm across and 25 cm down"]

  tab.click("Undo")
  expect pieces(tab) == ["Grass, 30 cm across and 30 cm down"]
  tab.click("Redo")
  tab.reload()
  expect pieces(tab) == ["Grass, 50 cm across and 25 cm down"]
}

test "a piece can't be dragged out of the tank" {
  tab = open_tab("/")
  point(tab, 300, 300)
  tab.pointer_down()
  point(tab, -10, -20)
  tab.pointer_up()
  expect pieces(tab) == ["Grass, 4 cm across and 17 cm down"]
  for _ in 0..20 {
    for key in ["shift+right", "shift+down"] { tab.press(key) }
  }

  expect pieces(tab) == ["Grass, 96 cm across and 42 cm down"]
}

test "the last piece of a kind is followed by an explanation, and removing one frees it" {
  tab = open_tab("/")
  tab.click("Feeder, 1 left")
  press_at(tab, 305, 305)
  press_at(tab, 600, 300)
  expect pieces(tab) == ["Feeder, 30 cm across and 30 cm down"]
  expect tab.is_visible("There's no feeder left to place. Move what's in the tank instead.")
  press_at(tab, 310, 300)
  tab.click("Remove")
  expect pieces(tab).is_empty() and tab.is_visible("Feeder, 1 left")
}

test "a second finger is ignored, and a touch that's canceled leaves nothing behind" {
  tab = open_blank_tab()
  tab.add_touch_screen()
  tab.visit("/")
  tab.finger_down(css("#tank"), 200.0, 250.0)
  held = pieces(tab)
  tab.finger_down(css("#tank"), 500.0, 250.0, finger: 2)
  tab.finger_move(css("#tank"), 550.0, 250.0, finger: 2)
  tab.finger_up(finger: 2)
  expect held.size == 1 and pieces(tab) == held
  tab.cancel_touch()
  expect pieces(tab).is_empty() and tab.is_disabled("Undo")
}

test "two tabs share a tank, and neither can undo the other's work" {
  (first, second) = (open_tab("/"), open_tab("/"))
  first.press_in(css("#tank"), "enter")
  second.press_in(css("#tank"), "enter")
  expect pieces(first).size == 2 and pieces(first) == pieces(second)
  expect first.is_disabled("Undo") and second.is_enabled("Undo")
}

test "a drag ends if another tab changes the tank under it" {
  (first, second) = (open_tab("/"), open_tab("/"))
  point(first, 300, 300)
  first.pointer_down()
  second.click("Skip a day")
  first.pointer_up()
  expect pieces(first).is_empty() and first.is_visible("Day 2 of 28")
}

test "a stem is taken while grass is chosen, and another kind of piece is placed over it" {
  tab = open_on(:desktop, :first_light, solution(:first_light))
  before = pieces(tab)
  press_at(tab, 520, 380)
  expect tab.name_of(css(".handle.selected")) == "Grass, 52 cm across and 30 cm down"
  expect pieces(tab) == before and tab.is_disabled("Undo")
  tab.click("Current, 1 left")
  press_at(tab, 520, 380)
  expect pieces(tab) == before + ["Current to the right, 52 cm across and 38 cm down"]
}

test "a press that's close to a piece selects it, and a finger may be further off than a mouse" {
  (device, near, far) = each((Device.desktop, 524, 528), (Device.phone, 547, 553))
  tab = open_on(device, :first_light, arranged([(500, 300)]))
  tuft = "Grass, 50 cm across and 30 cm down"
  press_at(tab, near, 300, device: device)
  expect pieces(tab) == [tuft] and tab.name_of(css(".handle.selected")) == tuft
  press_at(tab, far, 300, device: device)
  expect pieces(tab) == [tuft, "Grass, {far / 10} cm across and 30 cm down"]
}

test "opening another tank chooses grass again" {
  tab = open_on(:desktop, :first_light, Layout())
  chosen = css(".tool[aria-pressed=true]")
  tab.click("Feeder, 1 left")
  expect tab.name_of(chosen) == "Feeder, 1 left"
  tab.click("The Outflow")
  expect tab.name_of(chosen) == "Grass, 4 left"
  tab.press_in(css("#tank"), "enter")
  expect pieces(tab) == ["Grass, 50 cm across and 30 cm down"]
}
