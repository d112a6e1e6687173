import test_tabs { css, role, wait }
import ../helpers { open_tank, skip_days, skip_weeks }
import ../rules/layout { Layout }
import ../rules/samples { almost, arranged, solution }

with test_tabs

test "without a meeting, both clocks lose exactly a day" {
  tab = open_tank(:first_light, Layout())
  expect tab.texts(css(".forecast li"))
    == ["They are kept apart by 69 cm.", "Juno and Pip can't reach food.", "Pip loses 6 young."]
  expect tab.texts(css(".clock b")) == ["5 d 0 h", "7 d 0 h"]
  tab.click("Skip a day")
  expect tab.texts(css(".clock b")) == ["4 d 0 h", "6 d 0 h"]
  expect tab.texts(css(".timing")) == ["Her eggs are 48 hours ahead."]
  expect tab.has_text(css(".clocks"), "His 54 young are due in")
}

test "a dance moves both clocks by what the forecast said" {
  tab = open_tank(:first_light, solution(:first_light))
  expect tab.texts(css(".forecast li"))
    == ["They dance for 2 minutes.", "Juno slows by 2 hours, and Pip hurries by 2 hours."]
  tab.click("Skip a day")
  expect tab.texts(css(".clock b")) == ["4 d 2 h", "5 d 22 h"]
  expect tab.texts(css(".timing")) == ["Her eggs are 44 hours ahead."]
  expect tab.attribute(css(".clock:first-child .track div"), "style") == "width: 40%;"
}

test "figures are learned by dancing, and births count toward the stars" {
  tab = open_tank(:first_light, solution(:first_light))
  expect tab.texts(css(".known")) == ["Brightening"] and tab.texts(css(".young b")) == ["0"]
  tab.click("Skip a week")
  expect tab.texts(css(".known")) == ["Brightening", "Bow", "Promenade", "Carousel"]
  expect tab.texts(css(".young b")) == ["60"] and tab.count(css(".reached")) == 0
  expect tab.attribute(css(".filled"), "style") == "width: 20%;"
  skip_weeks(tab, 2)
  expect tab.texts(css(".young b")) == ["180"] and tab.texts(css(".reached")) == ["100"]
}

test "the forecast names only the partner who's in trouble" {
  tab = open_tank(:outflow, arranged([(300, 340), (520, 340), (720, 340)], [(900, 300)]))
  expect tab.texts(css(".forecast .mood-sad")) == ["Iris can't get home."]
}

test "choosing another couple shows their clocks, and their forecast in the tank" {
  tab = open_tank(:spring_tides, Layout())
  tab.click("Saffron & Reed")
  expect tab.texts(css(".clock b")) == ["8 d 0 h", "6 d 0 h"]
  expect tab.texts(css(".timing")) == ["His pouch is 48 hours ahead."]
  expect tab.texts(css(".tag")) == ["69 cm apart"]
}

test "the forecast says when he's too heavy to reach the feeder, and shows how far he gets" {
  // The last gap is 171 wide. His reach is 190 when he's well fed, and 170 when he's heavy too.
  tab = open_tank(:first_light, arranged([(340, 320), (520, 300), (690, 320)], [(500, 220)]))
  expect tab.texts(css(".reaches")) == ["In still water, Juno swims 19 cm at a time, and Pip 18."]
  skip_days(tab, 3)
  expect tab.texts(css(".reaches"))
    == ["In still water, Juno swims 20 cm at a time, and Pip 17. He's heavy with young."]
  expect tab.texts(css(".forecast .mood-sad")) == ["Pip can't reach food.", "Pip loses 6 young."]
  expect tab.count(css(".reach")) == 1
}

test "while a day is watched, the card tells that day" {
  tab = open_tank(:first_light, solution(:first_light))
  expect tab.texts(css(".forecast h4")) == ["Forecast for day 1"]
  tab.click("Watch the dawn")
  expect tab.texts(css(".forecast h4")) == ["Day 1"]
  expect tab.texts(css(".clock b")) == ["5 d 0 h", "7 d 0 h"]
}

test "a day that's watched again has the clocks and figures from before its dawn" {
  tab = open_tank(:first_light, almost(:first_light))
  for step in ["Skip to trouble", "Day 2", "Watch again"] { tab.click(step) }
  expect tab.texts(css(".clock b")) == ["4 d 2 h", "5 d 22 h"]
  expect tab.texts(css(".known")) == ["Brightening"]
  tab.click("Stop watching")
  expect tab.texts(css(".clock b")) == ["2 d 7 h", "3 d 17 h"]
  expect tab.texts(css(".known")) == ["Brightening", "Bow"]
}

// In the bare lagoon, Rosa and Kelp can each reach a neighbor's coral, and those are 25 cm apart.
test "each couple's card has its own forecast" {
  tab = open_tank(:lagoon, Layout())
  expect tab.texts(css(".forecast li:first-child")) == [
    "They are kept apart by 59 cm.",
    "They are kept apart by 59 cm.",
    "They just miss each other, by 25 cm.",
  ]
  expect tab.texts(css(".forecast li:last-child"))
    == ["Ember loses 6 young.", "Sol loses 6 young.", "Kelp loses 6 young."]
  tab.click("Rosa & Kelp")
  expect tab.texts(css(".tag"))[0] == "25 cm apart"
}

test "the card says when her eggs are ripe, and when his pouch is empty" {
  tab = open_tank(:first_light, Layout(), past: List.filled(5, Layout()))
  expect tab.texts(css(".clock p")) == ["Her eggs are ripe", "His 34 young are due in 2 d 0 h"]
  skip_days(tab, 2)
  expect tab.texts(css(".clock p")) == ["Her eggs ripen in 7 d 0 h", "His pouch is empty"]
}

test "a figure is shown as known just when the next dance will have it" {
  tab = open_tank(:first_light, solution(:first_light))
  for known in [1, 1, 2, 2, 3, 3, 3, 4] {
    expect tab.count(css(".known")) == known
    tab.click("Skip a day")
  }
}

test "the keyboard can find out what a figure is, and when it will be learned" {
  tab = open_tank(:first_light, Layout())
  tab.focus("Juno & Pip")
  for _ in 0..2 { tab.press("tab") }
  wait(1s)
  expect tab.texts(role(:tooltip))
    == ["They dip their heads in turn. They'll know it after 2 more dances."]
}
