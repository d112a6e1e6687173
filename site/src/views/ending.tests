import test_tabs { css, open_tab }
import ../helpers { open_tank, play_out }
import ../rules/samples { almost, solution }

with test_tabs

test "the season ends with its totals, and a way on" {
  tab = open_tank(:spring_tides, solution(:spring_tides))
  play_out(tab)
  expect tab.texts(css(".summary")) == ["600 young were born, after 56 of 56 possible dances."]
  expect tab.count(css(".won")) == 3 and tab.texts(css(".reached")) == ["200", "400", "600"]
  tab.click("On to The Lagoon")
  expect tab.count(css(".creature")) == 6 and tab.count(css(".ending")) == 0
}

test "a season with no dances says what a star would take" {
  tab = open_tab("/")
  play_out(tab)
  expect tab.texts(css(".summary"))
    == ["30 young were born, after 0 of 28 possible dances. The next star takes 100."]
  expect tab.count(css(".won")) == 0
  tab.click("Try again")
  expect tab.is_visible("Day 1 of 28")
}

test "the ending says how many young were lost, and how many clutches were let go" {
  late = open_tank(:first_light, solution(:first_light), past: List.filled(4, almost(:first_light)))
  play_out(late)
  expect late.texts(css(".young b")) == ["43"]
  expect late.texts(css(".losses"))
    == ["17 young were lost from pouches, and 3 clutches were let go."]

  tab = open_tank(:spring_tides, almost(:spring_tides))
  play_out(tab)
  expect tab.texts(css(".summary, .losses")) == [
    "547 young were born, after 56 of 56 possible dances. The next star takes 600.",
    "33 young were lost from pouches, and 0 clutches were let go.",
  ]
}
