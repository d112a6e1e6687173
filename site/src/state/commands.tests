import test_tabs { css, open_tab }
import ../helpers { pieces, point }

with test_tabs

test "the shortcuts choose, turn, remove, undo and watch" {
  tab = open_tab("/")
  tab.press("2")
  tab.press_in(css("#tank"), "enter")
  tab.press("t")
  tab.press(each("delete", "backspace"))
  expect pieces(tab).is_empty() and tab.is_focused(css("#tank"))
  tab.press("ctrl+z")
  expect pieces(tab) == ["Current to the left, 50 cm across and 30 cm down"]
  tab.press("w")
  expect tab.is_visible("Stop watching")
}

test "the number keys choose each kind of piece" {
  tab = open_tab("/")
  for key in ["3", "2", "1"] {
    tab.press(key)
    tab.press_in(css("#tank"), "enter")
  }

  expect pieces(tab).map(name => name.cut(',').0) == ["Feeder", "Current to the right", "Grass"]
}

test "Escape, or Delete, in the middle of placing a piece leaves nothing behind" {
  tab = open_tab("/")
  point(tab, 300, 300)
  tab.pointer_down()
  tab.press(each("escape", "delete"))
  tab.pointer_up()
  expect pieces(tab).is_empty() and tab.is_disabled("Undo")
}

test "keys do nothing to the tank while the help is open" {
  tab = open_tab("/")
  tab.click("How it works")
  expect tab.has_text(css("dialog"), "one of your currents is worth 4.5 cm")
  tab.press("w")
  tab.click("Close")
  expect tab.count(css("dialog")) == 0 and tab.is_visible("Watch the dawn")
}
