import test_tabs { css, open_tab }
import ../helpers { open_on, open_tank, pieces, save_of, write_save }
import ../rules/layout { Layout }
import ../rules/samples { arranged }

with test_tabs

test "a piece can be placed, moved and turned without a pointer" {
  tab = open_tab("/")
  tab.click("Current, 1 left")
  tab.press_in(css("#tank"), "enter")
  tab.press("left")
  tab.press("shift+up")
  expect pieces(tab) == ["Current to the right, 49 cm across and 25 cm down"]
  tab.click("Turn around")
  expect pieces(tab) == ["Current to the left, 49 cm across and 25 cm down"]
  tab.click("Turn around")
  for key in ["shift+right", "down"] { tab.press_in(css(".handle"), key) }
  expect pieces(tab) == ["Current to the right, 54 cm across and 26 cm down"]
}

test "Enter places each piece at the next clear spot, working out from the middle" {
  tab = open_on(:desktop, :first_light, Layout())
  for _ in 0..5 { tab.press_in(css("#tank"), "enter") }
  expect pieces(tab) == [50, 58, 42, 66, 34].map(x => "Grass, {x} cm across and 30 cm down")
}

test "a piece that has the focus still takes the keys after Escape" {
  tab = open_tab("/")
  tab.press("2")
  tab.press_in(css("#tank"), "enter")
  for key in ["escape", "left", "escape", "t"] { tab.press(key) }
  expect pieces(tab) == ["Current to the left, 49 cm across and 30 cm down"]
  for key in ["escape", "delete"] { tab.press(key) }
  expect pieces(tab).is_empty()
}

const keys = ["escape", "enter", "left", "t", "delete", "1", "w", "ctrl+z", "ctrl+shift+z"]

test "whichever two keys came before, an arrow moves the piece that has the focus, and no other" {
  tab = open_tank(:outflow, arranged([(300, 300)], [], [(400, 300)]))
  saved = save_of(tab)
  for first in keys {
    for second in keys {
      write_save(tab, saved)
      tab.focus(css("#tank"))
      tab.press_in(css("#piece-2"), first)
      tab.press(second)
      focused = if tab.count(css(".handle:focus")) == 1 { tab.name_of(css(":focus")) } else { "" }
      expected = pieces(tab).map(name => {
        if name == focused { name.replace("30 cm down", "31 cm down") } else { name }
      })

      tab.press("down")
      expect (first, second, pieces(tab)) == (first, second, expected)
    }
  }
}

test "the keys can't move or remove grass from under a sleeper either" {
  tufts = arranged([(300, 340), (520, 340)])
  tab = open_tank(:outflow, tufts, past: [tufts])
  before = pieces(tab)
  tab.press_in(css("#piece-2"), each("left", "delete"))
  expect tab.is_visible("Iris is sleeping on that grass, so it has to stay for now.")
  expect pieces(tab) == before and tab.is_disabled("Undo")
}

test "the arrows can take a spare tuft past the one that a seahorse is sleeping on" {
  tufts = arranged([(300, 340), (520, 340)])
  tab = open_tank(:outflow, arranged([(300, 340), (520, 340), (540, 340)]), past: [tufts])
  for _ in 0..4 { tab.press_in(css("#piece-3"), "left") }
  expect pieces(tab)[1..]
    == ["Grass, 52 cm across and 34 cm down", "Grass, 50 cm across and 34 cm down"]
}
