import test_tabs { BrowserTab, css, open_tab, wait }
import ../helpers {
  nudge, open_tank, outlook_of, pieces, play_out, press_at, prospect, save_of, skip_days,
}
import ../rules/layout { Layout }
import ../rules/samples { almost, arranged, solution }

with test_tabs

const first_light_pieces: List<Text> = [
  "Grass, 34 cm across and 32 cm down",
  "Grass, 52 cm across and 30 cm down",
  "Grass, 68 cm across and 32 cm down",
  "Feeder, 50 cm across and 22 cm down",
]

fn use_layout_of(tab: BrowserTab, day: Int) {
  tab.click("Day {day}")
  tab.click("Use this layout")
}

fn supplies(tab: BrowserTab) -> List<Text> {
  ["grass", "current", "feeder"].map(kind => tab.name_of(css("#tool-{kind}")))
}

// Two good days in First Light, and then the third tuft is moved a centimeter too far.
fn spoiled_on_day_3() -> BrowserTab {
  tab = open_tank(:first_light, solution(:first_light))
  skip_days(tab, 2)
  nudge(tab, 3, "left")
  tab
}

test "an earlier layout comes back as one step of Undo, and no day passes" {
  tab = spoiled_on_day_3()
  expect prospect(tab) == "Outlook: 43 young and no stars"
  use_layout_of(tab, 1)
  expect pieces(tab) == first_light_pieces
  expect outlook_of(tab) == ["Outlook: 300 young and 3 stars", "No trouble ahead"]
  expect tab.is_visible("Day 3 of 28") and tab.texts(css(".diary h3")) == ["Day 1"]
  expect tab.is_disabled("Use this layout") and tab.count(css(".earned")) == 0
  tab.click("Undo")
  expect pieces(tab)[2] == "Grass, 67 cm across and 32 cm down"
  expect prospect(tab) == "Outlook: 43 young and no stars" and tab.is_enabled("Use this layout")
  tab.click("Redo")
  expect prospect(tab) == "Outlook: 300 young and 3 stars"
}

test "pieces placed since return to the supplies, those removed come back, and it's saved" {
  tab = open_tank(:first_light, solution(:first_light))
  skip_days(tab, 1)
  tab.press_in(css("#piece-4"), "delete")
  press_at(tab, 250, 200)
  tab.click("Current, 1 left")
  press_at(tab, 800, 200)
  expect prospect(tab) == "Outlook: 34 young and no stars"
  expect supplies(tab) == ["Grass, 1 left", "Current, 0 left", "Feeder, 1 left"]
  tab.reload()
  use_layout_of(tab, 1)
  for _ in 0..2 {
    expect pieces(tab) == first_light_pieces and prospect(tab) == "Outlook: 300 young and 3 stars"
    expect supplies(tab) == ["Grass, 2 left", "Current, 1 left", "Feeder, 0 left"]
    tab.reload()
  }
}

test "currents face as they did, and one Undo turns them all back" {
  tab = open_tank(:outflow, solution(:outflow))
  skip_days(tab, 3)
  for id in [6, 7] { tab.press_in(css("#piece-{id}"), "t") }
  expect prospect(tab) == "Outlook: 91 young and no stars"
  use_layout_of(tab, 3)
  expect pieces(tab)[5..] == [
    "Current to the left, 50 cm across and 30 cm down",
    "Current to the left, 50 cm across and 32 cm down",
  ]

  expect prospect(tab) == "Outlook: 300 young and 3 stars"
  tab.click("Undo")
  expect pieces(tab)[5..] == [
    "Current to the right, 50 cm across and 30 cm down",
    "Current to the right, 50 cm across and 32 cm down",
  ]
}

test "a bare day's layout empties the tank, and one Undo fills it again" {
  tab = open_tank(:first_light, solution(:first_light), past: [Layout()])
  expect prospect(tab) == "Outlook: 54 young and no stars"
  use_layout_of(tab, 1)
  expect pieces(tab).is_empty() and prospect(tab) == "Outlook: 30 young and no stars"
  expect supplies(tab) == ["Grass, 5 left", "Current, 1 left", "Feeder, 1 left"]
  tab.click("Undo")
  expect pieces(tab) == first_light_pieces
}

// The date, the score, the stars, and each played day's diary and count of marks.
fn record_of(tab: BrowserTab, days: Int) -> List<Text> {
  var record = tab.texts(css(".date h2, .young b, .earned"))
  for day in 1..=days {
    tab.click("Day {day}")
    record.extend(tab.texts(css(".diary li")))
    record.push("{tab.count(css(".day[aria-pressed=true]:not(.foreseen) *"))} marks")
  }

  record
}

test "each day has its own layout, and using one changes no played day, score or star" {
  tab = open_tank(:spring_tides, almost(:spring_tides))
  skip_days(tab, 5)
  nudge(tab, 6, "right")
  skip_days(tab, 3)
  before = record_of(tab, 8)
  expect before[..2] == ["Day 9 of 28", "120"]
  use_layout_of(tab, 3)
  expect outlook_of(tab)
    == ["Outlook: 547 young and 2 stars", "First trouble: Pearl & Finn, on day 12"]
  expect record_of(tab, 8) == before
  use_layout_of(tab, 7)
  expect prospect(tab) == "Outlook: 600 young and 3 stars" and record_of(tab, 8) == before
}

test "a finished season stays finished, and Try again starts from the layout" {
  tab = spoiled_on_day_3()
  play_out(tab)
  use_layout_of(tab, 1)
  expect tab.is_visible("The season is over") and tab.texts(css(".young b")) == ["43"]
  expect tab.count(css(".ending")) == 1 and tab.count(css(".won, .earned")) == 0
  tab.click("Try again")
  expect tab.is_visible("Day 1 of 28") and pieces(tab) == first_light_pieces
  expect prospect(tab) == "Outlook: 300 young and 3 stars"
}

test "only a played day's layout can be used, and using it ends a show" {
  tab = spoiled_on_day_3()
  tab.set_frame_rate(5)
  for day in [3, 10] {
    tab.click("Day {day}")
    expect tab.texts(css(".diary h3")) == ["Day {day}"] and not tab.is_visible("Use this layout")
  }

  for step in ["Day 2", "Watch again"] { tab.click(step) }
  wait(1s)
  expect tab.is_visible("Stop watching")
  tab.click("Use this layout")
  expect tab.is_visible("Watch the dawn") and pieces(tab) == first_light_pieces
  expect tab.is_visible("The tank is arranged as it was on day 2.")
}

test "using a layout leaves no piece selected" {
  tab = spoiled_on_day_3()
  tab.click("Day 1")
  expect tab.count(css(".handle.selected")) == 1
  tab.click("Use this layout")
  expect tab.count(css(".handle.selected")) == 0
}

test "a piece that's removed and placed again where it was leaves nothing to bring back" {
  tab = open_tab("/")
  for _ in 0..2 { tab.press_in(css("#tank"), "enter") }
  skip_days(tab, 1)
  before = pieces(tab)
  tab.press_in(css("#piece-1"), "delete")
  expect tab.is_enabled("Use this layout")
  tab.press_in(css("#tank"), "enter")
  expect pieces(tab) == before.reversed() and tab.is_disabled("Use this layout")
}

// With the last tuft at 45 cm, Finn spends the night after day 12 on it.
test "a layout that would leave a sleeper in open water is refused, and he's named" {
  past = [solution(:spring_tides)] + List.filled(11, almost(:spring_tides))
  tab = open_tank(:spring_tides, almost(:spring_tides), past: past)
  (before, saved) = (pieces(tab), save_of(tab))
  use_layout_of(tab, 1)
  expect tab.is_visible(
    "Finn is sleeping on grass that wasn't there on day 1, so that layout can't be used now."
      + " Go back to that morning to get it, which gives up the days since."
  )

  expect not tab.is_visible("The tank is arranged as it was on day 1.")
  expect pieces(tab) == before and save_of(tab) == saved
  expect tab.is_disabled("Undo")
}

// The outflow carries Iris to the second tuft, and she never gets back.
test "a sleeper holds her grass in a finished season too" {
  layout = arranged([(300, 340), (520, 340)])
  tab = open_tank(:outflow, layout, past: [Layout()] + List.filled(27, layout))
  use_layout_of(tab, 1)
  expect tab.is_visible("The season is over") and pieces(tab).size == 2
  expect tab.is_visible(
    "Iris is sleeping on grass that wasn't there on day 1, so that layout can't be used now."
      + " Go back to that morning to get it, which gives up the days since."
  )
}

test "after a bad season, the refusal's way round does bring the good layout back" {
  tab = open_tank(:spring_tides, solution(:spring_tides))
  skip_days(tab, 1)
  nudge(tab, 1, "shift+left")
  play_out(tab)
  expect tab.texts(css(".young b")) == ["171"]
  saved = save_of(tab)
  use_layout_of(tab, 1)
  expect save_of(tab) == saved
  expect tab.is_visible(
    "Finn is sleeping on grass that wasn't there on day 1, so that layout can't be used now."
      + " Go back to that morning to get it, which gives up the days since."
  )

  tab.click("Go back to this morning")
  expect tab.is_visible("Day 1 of 28") and pieces(tab)[0] == "Grass, 66 cm across and 31 cm down"
  expect prospect(tab) == "Outlook: 600 young and 3 stars"
}

test "a layout can be used and undone by keyboard, and the focus stays in the diary" {
  tab = spoiled_on_day_3()
  tab.focus("Watch again")
  tab.press("tab")
  tab.press(each("enter", "space"))
  expect pieces(tab) == first_light_pieces and tab.is_focused(css(".diary h3"))
  tab.press("ctrl+z")
  expect pieces(tab)[2] == "Grass, 67 cm across and 32 cm down"
}

test "the diary's three buttons fit on a phone, in two rows at most" {
  tab = spoiled_on_day_3()
  tab.resize(each(320, 390, 620), 800)
  diary = tab.bounding_box(css(".diary"))
  first = tab.bounding_box("Watch again")
  for label in ["Watch again", "Use this layout", "Go back to this morning"] {
    box = tab.bounding_box(label)
    expect diary.x <= box.x and box.x + box.width <= diary.x + diary.width
    expect box.y < first.y + 2.0 * first.height
  }

  expect not tab.overflows_horizontally(css("html"))
}

test "the help mentions it" {
  tab = open_tab("/")
  tab.click("How it works")
  expect tab.has_text(css("dialog"), "pick that day in the calendar and press Use this layout.")
}
