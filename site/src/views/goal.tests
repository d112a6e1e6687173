import test_tabs { css, open_tab }
import ../helpers { nudge, open_tank, outlook_of, point }
import ../rules/samples { almost, solution }

with test_tabs

const bleak: List<Text> = ["Outlook: 43 young and no stars", "First trouble: Juno & Pip, on day 4"]
const bright: List<Text> = ["Outlook: 300 young and 3 stars", "No trouble ahead"]

test "the outlook warns of day 4, and all is ready only once that's mended" {
  tab = open_tank(:first_light, almost(:first_light))
  expect outlook_of(tab) == bleak and tab.texts(css(".young b")) == ["0"]
  expect tab.texts(css(".caption")) == ["There's trouble for Juno & Pip, on day 4."]
  nudge(tab, 3, "right")
  expect outlook_of(tab) == bright and tab.is_visible("All is ready. Watch the dawn.")
  expect tab.texts(css(".young b")) == ["0"] and tab.count(css(".earned, .reached")) == 0
}

test "the outlook follows a drag, and goes back if that's canceled" {
  tab = open_tank(:first_light, almost(:first_light))
  point(tab, 670, 320)
  tab.pointer_down()
  point(tab, 680, 320)
  expect outlook_of(tab) == bright
  tab.press("escape")
  expect outlook_of(tab) == bleak
}

test "an empty tank has trouble today" {
  expect outlook_of(open_tab("/"))
    == ["Outlook: 30 young and no stars", "First trouble: Juno & Pip, today, day 1"]
}

test "mending the tank after day 4 is too late" {
  tab = open_tank(:first_light, almost(:first_light), past: List.filled(4, almost(:first_light)))
  nudge(tab, 3, "right")
  expect outlook_of(tab)
    == ["Outlook: 43 young and no stars", "First trouble: Juno & Pip, today, day 5"]
}

test "all isn't ready while a couple who aren't followed have trouble" {
  tab = open_tank(:lagoon, almost(:lagoon))
  expect outlook_of(tab)
    == ["Outlook: 871 young and 2 stars", "First trouble: Opal & Sol, on day 4"]
  expect tab.texts(css(".caption")) == ["There's trouble for Opal & Sol, on day 4."]
}

test "the outlook counts the young born already, and a finished season has none" {
  tab = open_tank(
    :first_light,
    solution(:first_light),
    past: List.filled(27, solution(:first_light)),
  )
  expect outlook_of(tab) == bright and tab.screen().contains("Outlook")
  tab.click("Skip a day")
  expect outlook_of(tab).is_empty() and not tab.screen().contains("Outlook")
}
