// The page as a whole. Each part has its own tests, beside its file.
import test_tabs { css, open_tab }
import ./helpers { open_tank, press_at, skip_weeks }
import ./rules/samples { solution }

with test_tabs

test "a newcomer who follows the captions gets three stars" {
  tab = open_tab("/")
  expect tab.has_text(css(".caption"), "Press inside one to plant grass.")
  press_at(tab, 320, 330)
  expect tab.has_text(css(".caption"), "Lead them on from perch to perch.")
  for x in [690, 450, 570] { press_at(tab, x, 320) }
  expect tab.has_text(css(".caption"), "Now hang a feeder")
  tab.click("Feeder, 1 left")
  press_at(tab, 100, 180)
  expect tab.texts(css(".caption")) == ["Juno and Pip can't reach food."]
  tab.click("Remove")
  press_at(tab, 510, 250)
  expect tab.texts(css(".caption")) == ["All is ready. Watch the dawn."]
  tab.click("Skip a week")
  expect tab.texts(css(".caption")) == ["Next dawn: They dance for 6 minutes."]
  skip_weeks(tab, 3)
  expect tab.is_visible("Perfectly in step")
}

test "every tooltip on the page can be reached with Tab" {
  set_time_limit(120s)
  tab = open_tank(:lagoon, solution(:lagoon))

  // This leaves no button disabled.
  for step in ["Skip a day", "Skip a day", "Undo"] { tab.click(step) }
  var tips = Set<Text?>()
  for _ in 0..90 {
    tab.press("tab")
    if tab.count(css("[data-tip]:focus")) == 1 {
      tips.add(tab.attribute(css(":focus"), "data-tip"))
    }
  }

  expect tips.size == tab.count(css("[data-tip]"))
}
