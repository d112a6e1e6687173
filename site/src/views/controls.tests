import test_tabs { css, open_tab }
import ../helpers { nudge, open_tank, pieces, point, prospect, skip_weeks }
import ../rules/samples { almost, solution }

with test_tabs

test "Skip to trouble stops before the trouble, or at the season's end, as one step of Undo" {
  tab = open_tank(:first_light, almost(:first_light))
  tab.click("Skip to trouble")
  expect tab.is_visible("Day 4 of 28") and tab.is_disabled("Skip to trouble")
  nudge(tab, 3, "right")
  expect prospect(tab) == "Outlook: 300 young and 3 stars"
  tab.click("Skip to trouble")
  expect tab.is_visible("The season is over") and tab.is_disabled("Skip to trouble")
  expect tab.texts(css(".young b")) == ["300"] and tab.count(css(".won")) == 3
  expect tab.texts(css(".losses"))
    == ["0 young were lost from pouches, and 0 clutches were let go."]
  tab.click("Undo")
  expect tab.is_visible("Day 4 of 28")
}

test "with trouble today, only the other skips can be used" {
  tab = open_tab("/")
  expect tab.is_disabled("Skip to trouble")
  tab.click("Skip a week")
  expect tab.is_visible("Day 8 of 28")
}

test "in the middle of a drag, it skips to the trouble of the tank that's then played" {
  tab = open_tank(:first_light, almost(:first_light))
  point(tab, 670, 320)
  tab.pointer_down()
  point(tab, 680, 320)
  tab.press_in("Skip to trouble", "enter")
  expect tab.is_visible("Day 4 of 28")
}

test "days pass until the season is over, and starting again keeps the tank and its stars" {
  tab = open_tank(:spring_tides, solution(:spring_tides))
  tab.click("Skip a day")
  expect tab.is_visible("Day 2 of 28") and tab.is_visible("Tide: 1.8 cm to the right")
  tab.click("Skip a week")
  expect tab.is_visible("Day 9 of 28") and tab.is_visible("Tide: 1.8 cm to the left")
  skip_weeks(tab, 3)
  expect tab.is_visible("The season is over") and tab.is_disabled("Skip a day")
  tab.click("Start the season again")
  expect tab.is_visible("Day 1 of 28") and pieces(tab).size == 7
  expect tab.texts(css(".earned")) == ["★★★"]
}
