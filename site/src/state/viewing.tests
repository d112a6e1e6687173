import test_tabs { BrowserTab, css, open_tab, wait }
import ../helpers {
  date, nudge, open_tank, outlook_of, pieces, places, point, prospect, save_of, tide,
}
import ../rules/samples { almost, solution }

with test_tabs

test "a preview tells its own day, and stays on it as today's tank is changed" {
  tab = open_tank(:first_light, almost(:first_light))
  tab.press_in("Day 4", each("enter", "space"))
  expect date(tab) == "Preview of day 4" and tide(tab) == "No tide"
  expect tab.texts(css(".clock p"))
    == ["Her eggs ripen in 2 d 7 h", "His 60 young are due in 3 d 17 h"]
  expect tab.texts(css(".known")) == ["Brightening", "Bow"]
    and tab.texts(css(".tag"))[0] == "18 cm apart"
  for teller in [".forecast", ".diary"] {
    expect tab.texts(css("{teller} li"))
      == ["They just miss each other, by 18 cm.", "Pip can't reach food.", "Pip loses 6 young."]
  }

  nudge(tab, 3, "right")
  expect tab.texts(css(".caption")) == ["Looking ahead to day 4. Today is day 1."]
  expect tab.texts(css(".diary li"))[0] == "They dance for 3 minutes."
  expect outlook_of(tab) == ["Outlook: 300 young and 3 stars", "No trouble ahead"]
  expect tab.count(css(".earned")) == 0
  tab.click("Undo")
  expect pieces(tab)[2] == "Grass, 67 cm across and 32 cm down" and tab.is_disabled("Undo")
  expect prospect(tab) == "Outlook: 43 young and no stars" and date(tab) == "Preview of day 4"
}

test "a preview has its own day's tide" {
  tab = open_tank(:spring_tides, almost(:spring_tides))
  expect prospect(tab) == "Outlook: 547 young and 2 stars"
  tab.click("First trouble: Pearl & Finn, on day 12")
  expect date(tab) == "Preview of day 12" and tide(tab) == "Tide: 4.8 cm to the left"
  streak = tab.attribute(css("#tank .tide path:first-child"), "d") else ""
  expect streak.starts_with("M 1000 90 q -50")
}

test "only today's sleepers hold grass in place" {
  tab = open_tank(:spring_tides, almost(:spring_tides))
  tab.click("Day 13")
  expect places(tab)[1] == "450.0 310.0"
  nudge(tab, 6, "right")
  expect prospect(tab) == "Outlook: 600 young and 3 stars" and places(tab)[1] == "760.0 390.0"
  nudge(tab, 6, "left")
  for step in ["Skip to trouble", "Skip a day", "Day 20"] { tab.click(step) }
  expect tab.is_visible("Looking ahead to day 20. Today is day 13.")
    and places(tab)[1] == "760.0 390.0"
  nudge(tab, 6, "right")
  expect tab.is_visible("Finn is sleeping on that grass, so it has to stay for now.")
  expect pieces(tab)[5] == "Grass, 45 cm across and 31 cm down"
}

test "picking the first trouble follows its couple, and a reload ends the preview" {
  tab = open_tank(:lagoon, almost(:lagoon))
  tab.click("Marina & Ember")
  tab.click("First trouble: Opal & Sol, on day 4")
  expect date(tab) == "Preview of day 4" and tab.texts(css(".followed h3")) == ["Opal & Sol"]
  expect tab.texts(css(".followed .mood-glad")) == ["They dance for 3 minutes."]
  expect tab.texts(css(".followed .mood-sad")) == ["Sol can't reach food.", "Sol loses 6 young."]
  tab.reload()
  expect date(tab) == "Day 1 of 28" and not tab.is_visible("Back to today")
}

test "picking a trouble that's today ends a preview" {
  tab = open_tab("/")
  tab.click("Day 9")
  tab.click("First trouble: Juno & Pip, today, day 1")
  expect date(tab) == "Day 1 of 28" and tab.texts(css(".diary h3")) == ["Day 1"]
}

// Each control that ends a preview on day 3, and the day that's shown after it.
const endings: List<(Text, Int)> = [
  ("Back to today", 3),
  ("Day 3", 3),
  ("Day 1", 3),
  ("Watch the dawn", 3),
  ("Skip a day", 4),
  ("Skip a week", 10),
  ("Skip to trouble", 4),
  ("Undo", 2),
  ("Start the season again", 1),
  ("The Lagoon", 1),
]

test "a preview ends with a return to today, or a change of date or tank, which starts from today" {
  (control, day) = endings[each(0..endings.size)]
  tab = open_tank(:first_light, almost(:first_light))
  for step in ["Skip a day", "Skip a day", "Day 20"] { tab.click(step) }
  expect tab.is_visible("Back to today")
  tab.click(control)
  expect date(tab) == "Day {day} of 28" and not tab.is_visible("Back to today")
}

test "another tab ends a preview by changing the date or the tank, but not by arranging" {
  (tab, other) = (open_tab("/"), open_tab("/"))
  tab.click("Day 9")
  other.press_in(css("#tank"), "enter")
  expect date(tab) == "Preview of day 9" and pieces(tab).size == 1
  expect date(other) == "Day 1 of 28"
  other.click(each("Skip a day", "The Outflow"))
  expect date(tab) == date(other) and tide(tab) == tide(other)
}

test "picking a later day ends a show, even one that keeps going" {
  tab = open_tank(:first_light, solution(:first_light))
  tab.set_frame_rate(5)
  for step in ["Keep going", "Watch the dawn", "Day 9"] { tab.click(step) }
  wait(30s)
  expect tab.is_visible("Looking ahead to day 9. Today is day 2.")
    and tab.is_visible("Watch the dawn")
}

test "looking at every day ahead saves nothing, earns nothing and leaves Undo and Redo alone" {
  tab = open_tank(:first_light, solution(:first_light))
  for step in ["Skip a day", "Undo"] { tab.click(step) }
  (screen, saved) = (tab.screen(), save_of(tab))
  for day in 2..=28 {
    tab.click("Day {day}")
    expect save_of(tab) == saved and tab.texts(css(".young b")) == ["0"]
    expect tab.count(css(".earned, .reached, .ending")) == 0
  }

  tab.click("Back to today")
  expect tab.screen() == screen and tab.is_disabled("Undo") and tab.is_enabled("Redo")
}

test "a drag that shortens the previewed day's story leaves the page as long as it was" {
  tab = open_tank(:spring_tides, almost(:spring_tides))
  tab.resize(1400, 950)
  tab.click("Day 13")
  point(tab, 450, 310)
  tab.pointer_down()
  height = tab.bounding_box(css(".page")).height
  expect tab.count(css(".diary .mood-sad")) == 3
  point(tab, 460, 310)
  expect tab.count(css(".diary .mood-sad")) == 0 and tab.bounding_box(css(".page")).height == height
}
