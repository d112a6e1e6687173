import test_tabs { css, open_tab }
import ../helpers {
  open_on, open_tank, pieces, play_out, press_at, prospect, skip_days, skip_weeks,
}
import ../rules/layout { Layout }
import ../rules/samples { almost, solution }

with test_tabs

test "the season ends with its totals, and a way on" {
  tab = open_tank(:spring_tides, solution(:spring_tides))
  play_out(tab)
  expect tab.texts(css(".summary")) == ["600 young were born, after 56 of 56 possible dances."]
  expect tab.count(css(".won")) == 3 and tab.texts(css(".reached")) == ["200", "400", "600"]
  tab.click("On to The Lagoon")
  expect tab.count(css(".creature")) == 6 and tab.count(css(".ending")) == 0
}

test "a season with no dances says what a star would take" {
  tab = open_tab("/")
  play_out(tab)
  expect tab.texts(css(".summary"))
    == ["30 young were born, after 0 of 28 possible dances. The next star takes 100."]
  expect tab.count(css(".won")) == 0
  tab.click("Try again")
  expect tab.is_visible("Day 1 of 28")
}

test "the ending says how many young were lost, and how many clutches were let go" {
  late = open_tank(:first_light, solution(:first_light), past: List.filled(4, almost(:first_light)))
  play_out(late)
  expect late.texts(css(".young b")) == ["43"]
  expect late.texts(css(".losses"))
    == ["17 young were lost from pouches, and 3 clutches were let go."]

  tab = open_tank(:spring_tides, almost(:spring_tides))
  play_out(tab)
  expect tab.texts(css(".summary, .losses")) == [
    "547 young were born, after 56 of 56 possible dances. The next star takes 600.",
    "33 young were lost from pouches, and 0 clutches were let go.",
  ]
}

test "the Lagoon, emptied after eight days, is a promising season with no tank to go on to" {
  tab = open_on(:desktop, :lagoon, solution(:lagoon))
  skip_days(tab, 8)
  for id in 1..=9 { tab.press_in(css("#piece-{id}"), "delete") }
  expect pieces(tab).is_empty() and prospect(tab) == "Outlook: 342 young and 1 star"
  play_out(tab)
  tab.click("Day 17")
  expect tab.texts(css(".diary li")).filter(line => line.contains("lets them go")) == [
    "Marina's eggs can't wait any longer, and she lets them go.",
    "Rosa's eggs can't wait any longer, and she lets them go.",
  ]

  expect tab.texts(css(".ending h2, .losses"))
    == ["A promising season", "198 young were lost from pouches, and 5 clutches were let go."]
  expect tab.texts(css(".ending button")) == ["Try again"]
}

test "two stars are a happy season, and one lost clutch is told in the singular" {
  tab = open_on(:desktop, :first_light, solution(:first_light))
  skip_weeks(tab, 2)
  press_at(tab, 500, 220)
  tab.click("Remove")
  play_out(tab)
  expect tab.texts(css(".ending h2, .summary, .losses")) == [
    "A happy season",
    "225 young were born, after 16 of 28 possible dances. The next star takes 300.",
    "75 young were lost from pouches, and 1 clutch was let go.",
  ]
}

test "a bare tank has a quiet season" {
  tab = open_on(:desktop, :first_light, Layout())
  play_out(tab)
  expect tab.texts(css(".ending h2")) == ["A quiet season"]
}
