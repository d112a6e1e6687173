// The page as a whole. Each part has its own tests, beside its file.
import test_tabs { becomes_true, css, open_tab }
import ./helpers { Device, date, open_on, open_tank, press_at, prospect, skip_weeks }
import ./rules/layout { Layout }
import ./rules/samples { solution }

with test_tabs

// The presses are exact, or else a centimeter out, each the opposite way from the one before.
test "the first season in README.md goes as it says" {
  (device, right, down) = each((Device.desktop, 0, 0), (:desktop, 10, 10), (:phone, -10, -10))
  tab = open_on(device, :first_light, Layout())
  tab.set_frame_rate(5)
  expect prospect(tab) == "Outlook: 30 young and no stars"
  for i, x in [300, 400, 500, 600, 700] {
    way = if i % 2 == 0 { 1 } else { -1 }
    press_at(tab, x + way * right, 330 + way * down, device: device)
  }

  expect tab.is_visible("They'll meet! Now hang a feeder close to a perch on their way.")
  tab.click("Feeder, 1 left")
  press_at(tab, 500 - right, 250 - down, device: device)
  expect tab.is_visible("All is ready. Watch the dawn.")
  expect prospect(tab) == "Outlook: 300 young and 3 stars"
  tab.click("Watch the dawn")
  expect becomes_true(15s, () => date(tab) == "Day 2 of 28")
  expect tab.texts(css(".diary li")).has("Juno slows by 2 hours, and Pip hurries by 2 hours.")
  for step in ["Skip a week", "Day 7"] { tab.click(step) }
  expect tab.texts(css(".diary li")).has("Pip gives birth to 60 young, from 60 eggs.")
  expect tab.texts(css(".diary li")).has("Juno passes 120 eggs to Pip.")
  tab.click("Skip to trouble")
  expect tab.texts(css(".ending h2, .summary"))
    == ["Perfectly in step", "300 young were born, after 28 of 28 possible dances."]
  tab.click("On to The Outflow")
  expect tab.texts(css(".home text")) == ["Iris", "Moss"]
}

test "a newcomer who follows the captions gets three stars" {
  tab = open_tab("/")
  expect tab.has_text(css(".caption"), "Press inside one to plant grass.")
  press_at(tab, 320, 330)
  expect tab.has_text(css(".caption"), "Lead them on from perch to perch.")
  for x in [690, 450, 570] { press_at(tab, x, 320) }
  expect tab.has_text(css(".caption"), "Now hang a feeder")
  tab.click("Feeder, 1 left")
  press_at(tab, 100, 180)
  expect tab.texts(css(".caption")) == ["Juno and Pip can't reach food."]
  tab.click("Remove")
  press_at(tab, 510, 250)
  expect tab.texts(css(".caption")) == ["All is ready. Watch the dawn."]
  tab.click("Skip a week")
  expect tab.texts(css(".caption")) == ["Next dawn: They dance for 6 minutes."]
  skip_weeks(tab, 3)
  expect tab.is_visible("Perfectly in step")
}

test "every tooltip on the page can be reached with Tab" {
  set_time_limit(120s)
  tab = open_tank(:lagoon, solution(:lagoon))

  // This leaves no button disabled.
  for step in ["Skip a day", "Skip a day", "Undo"] { tab.click(step) }
  var tips = Set<Text?>()
  for _ in 0..90 {
    tab.press("tab")
    if tab.count(css("[data-tip]:focus")) == 1 {
      tips.add(tab.attribute(css(":focus"), "data-tip"))
    }
  }

  expect tips.size == tab.count(css("[data-tip]"))
}
