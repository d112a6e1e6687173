import test_tabs { BrowserTab, becomes_true, css, wait }
import ../helpers { open_tank, pieces, places, press_at, skip_weeks }
import ../rules/layout { Layout }
import ../rules/samples { solution }

with test_tabs

fn watching(layout: Layout = solution(:first_light)) -> BrowserTab {
  tab = open_tank(:first_light, layout)
  tab.set_frame_rate(5)
  tab.click("Watch the dawn")
  tab
}

fn caption(tab: BrowserTab) -> Text { tab.texts(css(".caption")).join("") }

// The first day's acts end at 0.7, 3.0, 5.8, 6.3, 7.8 and 9.5 seconds.
test "a watched day takes them to the perch that was forecast, and home again" {
  tab = watching()
  wait(2s)
  expect caption(tab) == "They set out to find each other." and tab.count(css(".tag")) == 0
  wait(2s)
  expect caption(tab) == "Brightening. They flush with color."
  wait(3s)
  expect caption(tab) == "Juno slows by 2 hours, and Pip hurries by 2 hours."
  expect places(tab) == ["520.0 300.0", "520.0 300.0"] and tab.is_visible("Day 1 of 28")
  wait(4s)
  expect places(tab) == ["160.0 350.0", "840.0 330.0"] and tab.is_visible("Day 2 of 28")
}

test "a couple who don't meet don't dance" {
  tab = watching(Layout())
  wait(2s)
  expect caption(tab) == "They are kept apart by 69 cm."
  wait(2s)
  expect caption(tab) == "Their clocks run on unchanged."
  expect becomes_true(3s, () => caption(tab) == "Juno and Pip can't reach food. Pip loses 6 young.")
}

test "a day counts once, however its show is cut short" {
  tab = watching()
  wait(1s)
  match each(0..3) {
    0 => tab.click("Stop watching")
    1 => tab.reload()
    else => press_at(tab, 400, 200)
  }

  expect tab.is_visible("Watch the dawn")
    and tab.is_visible("Day 2 of 28")
    and pieces(tab).size == 4
}

test "undoing the day, or leaving the tank, ends its show" {
  tab = watching()
  wait(1s)
  tab.click(each("Undo", "The Lagoon"))
  expect tab.is_visible("Watch the dawn") and tab.is_visible("Day 1 of 28")
}

test "a show that keeps going stops at the end of the season" {
  tab = open_tank(:first_light, Layout())
  tab.set_frame_rate(5)
  skip_weeks(tab, 3)
  tab.click("Keep going")
  tab.click("Fast")
  tab.click("Watch the dawn")
  wait(3s)
  expect tab.is_visible("Day 23 of 28")
  wait(20s)
  expect tab.is_visible("The season is over") and not tab.is_visible("Stop watching")
}

test "watching a day again shows its own tank, and lets no time pass" {
  tab = open_tank(:first_light, Layout())
  tab.set_frame_rate(5)
  tab.click("Skip a day")
  tab.press_in(css("#tank"), "enter")
  tab.click("Keep going")
  tab.click("Watch again")
  expect tab.count(css(".grass")) == 0 and tab.is_visible("Day 1 of 28")
  wait(10s)
  expect tab.count(css(".grass")) == 1 and tab.is_visible("Day 2 of 28")
  expect tab.is_visible("Watch the dawn")

  // The days that are watched after it do keep going.
  tab.click("Watch the dawn")
  wait(10s)
  expect tab.is_visible("Stop watching") and tab.is_visible("Day 3 of 28")
}

test "newborns are seen at a birth, and eggs when they pass" {
  tab = open_tank(:first_light, solution(:first_light))
  tab.set_frame_rate(5)
  expect tab.count(css(".fry")) == 0
  tab.click("Skip a week")
  tab.click("Watch again")
  wait(2s)
  expect caption(tab) == "Pip gives birth to 60 young, from 60 eggs."
  expect tab.count(css(".speck .fry")) == 15 and tab.count(css(".nursery .fry")) == 4
  expect tab.count(css(".speck .egg")) == 0
  wait(13s)
  expect caption(tab) == "Juno passes 120 eggs to Pip." and tab.count(css(".speck .egg")) == 16
}

test "the camera closes in on a dance, and draws back after it" {
  tab = watching()
  wait(4s)
  expect tab.attribute(css(".camera"), "style") == "--view: translate(-280px, -50px) scale(1.5);"
  wait(3s)
  expect tab.attribute(css(".camera"), "style") == "--view: translate(0px, 0px) scale(1);"
}
