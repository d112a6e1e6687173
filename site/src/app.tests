import page { Rect }
import test_tabs { BrowserTab, css, open_tab }
import ./helpers { open_tank, pieces, play_out, point, press_at, skip_weeks }
import ./rules/samples { almost, arranged, eventful, solution }

with test_tabs

test "the first tank has a couple, each at its own coral" {
  tab = open_tab("/")
  expect tab.texts(css(".home text")) == ["Juno", "Pip"] and tab.count(css(".creature")) == 2
}

test "the forecast follows a drag, before it's let go" {
  tab = open_tank(:first_light, arranged([(340, 320), (680, 320)]))
  expect tab.texts(css(".tag")) == ["34 cm apart"] and tab.count(css(".reach")) == 2
  point(tab, 400, 200)
  tab.pointer_down()
  expect tab.texts(css(".tag")) == ["31 cm apart"]
  point(tab, 520, 300)
  expect tab.texts(css(".tag")) == ["They'll dance here"] and tab.count(css(".reach")) == 0
  expect tab.attribute(css(".routes > g:first-child .route"), "d")
    == "M 160.0 350.0 Q 250.0 291.0 340.0 320.0 Q 430.0 266.0 520.0 300.0"
}

// The first point of each ring, which lies straight to the right of its perch.
fn ring_starts(tab: BrowserTab) -> List<Text> {
  [1, 2].map(n => {
    ring = css(".routes > g:nth-child({n}) .reach")
    (tab.attribute(ring, "d") else "").cut_text(" L").0
  })
}

// On the first day her reach is 190, and his is 180.
test "each partner has its own route, and a ring of its own reach where it gives up" {
  tab = open_tank(:first_light, arranged([(340, 320), (680, 320)]))
  expect tab.attribute(css(".routes > g:nth-child(2) .route"), "d")
    == "M 840.0 330.0 Q 760.0 281.0 680.0 320.0"
  expect ring_starts(tab) == ["M 530.0 320.0", "M 860.0 320.0"]

  // Here they meet, and neither gets to the feeder. The tuft below it is 181 away, so only she
  // goes.
  hungry = open_tank(:first_light, arranged([(340, 320), (520, 300), (680, 320)], [(330, 170)]))
  expect ring_starts(hungry) == ["M 530.0 320.0", "M 700.0 300.0"]
}

// The line of this kind for the first or the second partner of the couple that's followed.
fn line(tab: BrowserTab, partner: Int, kind: Str) -> Text? {
  tab.attribute(css(".routes.followed > g:nth-child({partner}) {kind}"), "d")
}

// On day 4 Pip is too heavy to leave home, so Juno comes as far as she can, and turns back to eat.
test "the forecast draws the swims to food and home, and crosses out a journey that fails" {
  tab = open_tank(:first_light, almost(:first_light))
  expect tab.count(css(".shortfall")) == 0
  tab.click("Day 4")
  expect line(tab, 1, "> .to-food") == "M 670.0 320.0 Q 595.0 330.0 520.0 300.0"
  expect line(tab, 1, "> .to-home")
    == "M 520.0 300.0 Q 430.0 366.0 340.0 320.0 Q 250.0 391.0 160.0 350.0"
  expect line(tab, 2, ".shortfall .to-food") == "M 840.0 330.0 L 500.0 220.0"
  expect tab.count(css(".shortfall .cross")) == 1
}

test "only the followed couple's swims to food and home are drawn" {
  tab = open_tank(:spring_tides, almost(:spring_tides))
  tab.click("Day 12")
  expect line(tab, 2, ".shortfall .to-home") == "M 450.0 310.0 L 760.0 390.0"
  expect tab.count(css(".shortfall")) == 2
  tab.click("Saffron & Reed")
  expect tab.count(css(".shortfall")) == 0 and tab.count(css("#tank .to-home")) == 2
}

test "the forecast warns of a stranding, and the grass can't then be moved" {
  tab = open_tank(:outflow, arranged([(300, 340), (520, 340)]))
  expect tab.texts(css(".tag")) == ["35 cm apart", "Iris will be stranded"]
  tab.click("Skip a day")
  press_at(tab, 520, 340)
  expect tab.is_visible("Iris is sleeping on that grass, so it has to stay for now.")
}

test "days pass until the season is over, and starting again keeps the tank and its stars" {
  tab = open_tank(:spring_tides, solution(:spring_tides))
  tab.click("Skip a day")
  expect tab.is_visible("Day 2 of 28") and tab.is_visible("Tide: 1.8 cm to the right")
  tab.click("Skip a week")
  expect tab.is_visible("Day 9 of 28") and tab.is_visible("Tide: 1.8 cm to the left")
  skip_weeks(tab, 3)
  expect tab.is_visible("The season is over") and tab.is_disabled("Skip a day")
  tab.click("Start the season again")
  expect tab.is_visible("Day 1 of 28") and pieces(tab).size == 7
  expect tab.texts(css(".earned")) == ["★★★"]
}

test "each tank keeps its own pieces and its own date" {
  tab = open_tank(:first_light, solution(:first_light))
  tab.click("Skip a day")
  tab.click("The Lagoon")
  expect tab.is_visible("Day 1 of 28") and pieces(tab).is_empty() and tab.is_disabled("Undo")
  expect tab.count(css(".creature")) == 6
  tab.click("First Light")
  expect tab.is_visible("Day 2 of 28") and pieces(tab).size == 4
}

test "a drag ends if another tab changes the tank under it" {
  (first, second) = (open_tab("/"), open_tab("/"))
  point(first, 300, 300)
  first.pointer_down()
  second.click("Skip a day")
  first.pointer_up()
  expect pieces(first).is_empty() and first.is_visible("Day 2 of 28")
}

test "the season ends with its totals, and a way on" {
  tab = open_tank(:spring_tides, solution(:spring_tides))
  play_out(tab)
  expect tab.texts(css(".summary")) == ["600 young were born, after 56 of 56 possible dances."]
  expect tab.count(css(".won")) == 3 and tab.texts(css(".reached")) == ["200", "400", "600"]
  tab.click("On to The Lagoon")
  expect tab.count(css(".creature")) == 6 and tab.count(css(".ending")) == 0
}

test "a season with no dances says what a star would take" {
  tab = open_tab("/")
  play_out(tab)
  expect tab.texts(css(".summary"))
    == ["30 young were born, after 0 of 28 possible dances. The next star takes 100."]
  expect tab.count(css(".won")) == 0
  tab.click("Try again")
  expect tab.is_visible("Day 1 of 28")
}

test "the ending says how many young were lost, and how many clutches were let go" {
  late = open_tank(:first_light, solution(:first_light), past: List.filled(4, almost(:first_light)))
  play_out(late)
  expect late.texts(css(".young b")) == ["43"]
  expect late.texts(css(".losses"))
    == ["17 young were lost from pouches, and 3 clutches were let go."]

  tab = open_tank(:spring_tides, almost(:spring_tides))
  play_out(tab)
  expect tab.texts(css(".summary, .losses")) == [
    "547 young were born, after 56 of 56 possible dances. The next star takes 600.",
    "33 young were lost from pouches, and 0 clutches were let go.",
  ]
}

test "the shortcuts choose, turn, remove, undo and watch" {
  tab = open_tab("/")
  tab.press("2")
  tab.press_in(css("#tank"), "enter")
  tab.press("t")
  tab.press(each("delete", "backspace"))
  expect pieces(tab).is_empty() and tab.is_focused(css("#tank"))
  tab.press("ctrl+z")
  expect pieces(tab) == ["Current to the left, 50 cm across and 30 cm down"]
  tab.press("w")
  expect tab.is_visible("Stop watching")
}

test "Escape, or Delete, in the middle of placing a piece leaves nothing behind" {
  tab = open_tab("/")
  point(tab, 300, 300)
  tab.pointer_down()
  tab.press(each("escape", "delete"))
  tab.pointer_up()
  expect pieces(tab).is_empty() and tab.is_disabled("Undo")
}

test "keys do nothing to the tank while the help is open" {
  tab = open_tab("/")
  tab.click("How it works")
  expect tab.has_text(css("dialog"), "one of your currents is worth 4.5 cm")
  tab.press("w")
  tab.click("Close")
  expect tab.count(css("dialog")) == 0 and tab.is_visible("Watch the dawn")
}

test "a newcomer who follows the captions gets three stars" {
  tab = open_tab("/")
  expect tab.has_text(css(".caption"), "Press inside one to plant grass.")
  press_at(tab, 320, 330)
  expect tab.has_text(css(".caption"), "Lead them on from perch to perch.")
  for x in [690, 450, 570] { press_at(tab, x, 320) }
  expect tab.has_text(css(".caption"), "Now hang a feeder")
  tab.click("Feeder, 1 left")
  press_at(tab, 100, 180)
  expect tab.texts(css(".caption")) == ["Juno and Pip can't reach food."]
  tab.click("Remove")
  press_at(tab, 510, 250)
  expect tab.texts(css(".caption")) == ["All is ready. Watch the dawn."]
  tab.click("Skip a week")
  expect tab.texts(css(".caption")) == ["Next dawn: They dance for 6 minutes."]
  skip_weeks(tab, 3)
  expect tab.is_visible("Perfectly in step")
}

test "the page fits any window, and selecting a piece never shifts the tank" {
  tab = open_tank(:lagoon, arranged([], [], [(500, 300)]))
  tab.resize(each(340, 520, 760, 1100), 900)
  before = tab.bounding_box(css("#tank"))
  press_at(tab, 500, 300)
  expect tab.is_visible("Turn around") and tab.bounding_box(css("#tank")) == before
  tab.click("Skip a week")
  expect not tab.overflows_horizontally(css("html"))
}

fn boxes(tab: BrowserTab, class: Str, part: Str) -> List<Rect> {
  List.filled_by(tab.count(css(class)), i => {
    box = tab.bounding_box(css("{class}:nth-child({i + 1} of {class}) {part}"))
    Rect { x: box.x, y: box.y, width: box.width, height: box.height }
  })
}

// On day 17, three of them wake on Opal's coral.
test "in the Lagoon, no tag covers a head, on a desktop or a phone" {
  set_time_limit(120s)
  tab = open_tank(:lagoon, solution(:lagoon), past: eventful(:lagoon)[..each(0, 12, 16)])
  for (width, scale) in [(1400, "scale(1)"), (390, "scale(1.9)")] {
    tab.resize(width, 900)
    for couple in ["Marina & Ember", "Opal & Sol", "Rosa & Kelp"] {
      tab.click(couple)
      expect tab.count(css(".tag[transform$='{scale}']")) > 0
      heads = boxes(tab, ".creature", ".head")
      for tag in boxes(tab, ".tag", "rect") { expect not heads.any(head => head.overlaps(tag)) }
    }
  }
}

test "a phone's calendar scrolls to the latest day" {
  tab = open_tab("/")
  tab.resize(390, 800)
  skip_weeks(tab, 3)
  latest = tab.bounding_box("Day 21")
  expect 60.0 < latest.x and latest.x + latest.width < 390.0
}

test "the tide and the currents are drawn the way that they run" {
  tab = open_tank(:spring_tides, arranged([], [], [(500, 300)]))
  expect tab.attribute(css(".stream"), "transform") == "translate(500 300) scale(-1 1)"
  expect tab.count(css("#tank .tide")) == 0
  streak = css("#tank .tide path:first-child")
  tab.click("Skip a day")
  expect (tab.attribute(streak, "d") else "").starts_with("M 0 90 q 50")
  tab.click("Skip a week")
  expect (tab.attribute(streak, "d") else "").starts_with("M 1000 90 q -50")
}

test "every tooltip on the page can be reached with Tab" {
  set_time_limit(120s)
  tab = open_tank(:lagoon, solution(:lagoon))

  // This leaves no button disabled.
  for step in ["Skip a day", "Skip a day", "Undo"] { tab.click(step) }
  var tips = Set<Text?>()
  for _ in 0..90 {
    tab.press("tab")
    if tab.count(css("[data-tip]:focus")) == 1 {
      tips.add(tab.attribute(css(":focus"), "data-tip"))
    }
  }

  expect tips.size == tab.count(css("[data-tip]"))
}
