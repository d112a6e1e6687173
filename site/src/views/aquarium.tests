// What the tank draws: its water, and the forecast's lines, rings and tags.
import page { Rect }
import test_tabs { BrowserTab, css, open_tab }
import ../helpers { open_tank, point, press_at }
import ../rules/samples { almost, arranged, eventful, solution }

with test_tabs

test "the first tank has a couple, each at its own coral" {
  tab = open_tab("/")
  expect tab.texts(css(".home text")) == ["Juno", "Pip"] and tab.count(css(".creature")) == 2
}

test "the tide and the currents are drawn the way that they run" {
  tab = open_tank(:spring_tides, arranged([], [], [(500, 300)]))
  expect tab.attribute(css(".stream"), "transform") == "translate(500 300) scale(-1 1)"
  expect tab.count(css("#tank .tide")) == 0
  streak = css("#tank .tide path:first-child")
  tab.click("Skip a day")
  expect (tab.attribute(streak, "d") else "").starts_with("M 0 90 q 50")
  tab.click("Skip a week")
  expect (tab.attribute(streak, "d") else "").starts_with("M 1000 90 q -50")
}

test "the forecast follows a drag, before it's let go" {
  tab = open_tank(:first_light, arranged([(340, 320), (680, 320)]))
  expect tab.texts(css(".tag")) == ["34 cm apart"] and tab.count(css(".reach")) == 2
  point(tab, 400, 200)
  tab.pointer_down()
  expect tab.texts(css(".tag")) == ["31 cm apart"]
  point(tab, 520, 300)
  expect tab.texts(css(".tag")) == ["They'll dance here"] and tab.count(css(".reach")) == 0
  expect tab.attribute(css(".routes > g:first-child .route"), "d")
    == "M 160.0 350.0 Q 250.0 291.0 340.0 320.0 Q 430.0 266.0 520.0 300.0"
}

// The first point of each ring, which lies straight to the right of its perch.
fn ring_starts(tab: BrowserTab) -> List<Text> {
  [1, 2].map(n => {
    ring = css(".routes > g:nth-child({n}) .reach")
    (tab.attribute(ring, "d") else "").cut_text(" L").0
  })
}

// On the first day her reach is 190, and his is 180.
test "each partner has its own route, and a ring of its own reach where it gives up" {
  tab = open_tank(:first_light, arranged([(340, 320), (680, 320)]))
  expect tab.attribute(css(".routes > g:nth-child(2) .route"), "d")
    == "M 840.0 330.0 Q 760.0 281.0 680.0 320.0"
  expect ring_starts(tab) == ["M 530.0 320.0", "M 860.0 320.0"]

  // Here they meet, and neither gets to the feeder. The tuft below it is 181 away, so only she
  // goes.
  hungry = open_tank(:first_light, arranged([(340, 320), (520, 300), (680, 320)], [(330, 170)]))
  expect ring_starts(hungry) == ["M 530.0 320.0", "M 700.0 300.0"]
}

// The line of this kind for the first or the second partner of the couple that's followed.
fn line(tab: BrowserTab, partner: Int, kind: Str) -> Text? {
  tab.attribute(css(".routes.followed > g:nth-child({partner}) {kind}"), "d")
}

// On day 4 Pip is too heavy to leave home, so Juno comes as far as she can, and turns back to eat.
test "the forecast draws the swims to food and home, and crosses out a journey that fails" {
  tab = open_tank(:first_light, almost(:first_light))
  expect tab.count(css(".shortfall")) == 0
  tab.click("Day 4")
  expect line(tab, 1, "> .to-food") == "M 670.0 320.0 Q 595.0 330.0 520.0 300.0"
  expect line(tab, 1, "> .to-home")
    == "M 520.0 300.0 Q 430.0 366.0 340.0 320.0 Q 250.0 391.0 160.0 350.0"
  expect line(tab, 2, ".shortfall .to-food") == "M 840.0 330.0 L 500.0 220.0"
  expect tab.count(css(".shortfall .cross")) == 1
}

test "only the followed couple's swims to food and home are drawn" {
  tab = open_tank(:spring_tides, almost(:spring_tides))
  tab.click("Day 12")
  expect line(tab, 2, ".shortfall .to-home") == "M 450.0 310.0 L 760.0 390.0"
  expect tab.count(css(".shortfall")) == 2
  tab.click("Saffron & Reed")
  expect tab.count(css(".shortfall")) == 0 and tab.count(css("#tank .to-home")) == 2
}

test "the forecast warns of a stranding, and the grass can't then be moved" {
  tab = open_tank(:outflow, arranged([(300, 340), (520, 340)]))
  expect tab.texts(css(".tag")) == ["35 cm apart", "Iris will be stranded"]
  tab.click("Skip a day")
  press_at(tab, 520, 340)
  expect tab.is_visible("Iris is sleeping on that grass, so it has to stay for now.")
}

fn boxes(tab: BrowserTab, class: Str, part: Str) -> List<Rect> {
  List.filled_by(tab.count(css(class)), i => {
    box = tab.bounding_box(css("{class}:nth-child({i + 1} of {class}) {part}"))
    Rect { x: box.x, y: box.y, width: box.width, height: box.height }
  })
}

// On day 17, three of them wake on Opal's coral.
test "in the Lagoon, no tag covers a head, on a desktop or a phone" {
  set_time_limit(120s)
  tab = open_tank(:lagoon, solution(:lagoon), past: eventful(:lagoon)[..each(0, 12, 16)])
  for (width, scale) in [(1400, "scale(1)"), (390, "scale(1.9)")] {
    tab.resize(width, 900)
    for couple in ["Marina & Ember", "Opal & Sol", "Rosa & Kelp"] {
      tab.click(couple)
      expect tab.count(css(".tag[transform$='{scale}']")) > 0
      heads = boxes(tab, ".creature", ".head")
      for tag in boxes(tab, ".tag", "rect") { expect not heads.any(head => head.overlaps(tag)) }
    }
  }
}
