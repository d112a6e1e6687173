import test_tabs { BrowserTab, css, open_tab }
import ../helpers { nudge, open_tank, pieces, play_out, skip_days, skip_weeks }
import ../rules/couple { Day }
import ../rules/layout { Layout }
import ../rules/samples { almost, arranged, eventful, solution }
import ../rules/season { Season }
import ../rules/tanks { Tank }
import ../story

with test_tabs

// The days whose columns have this mark, among those that are played or else in the outlook.
fn days_with(tab: BrowserTab, mark: Str, among: Str = ":not(.foreseen)") -> List<Int> {
  dates = tab.texts(css(".day{among}:has({mark}) .date"))
  dates.map(text => text.replace("›", "").replace("‹", "").trim().to_int() else panic("{text}"))
}

fn foreseen(tab: BrowserTab, mark: Str) -> List<Int> { days_with(tab, mark, among: ".foreseen") }

test "the outlook's days have the marks of played days, and follow a change" {
  tab = open_tank(:first_light, almost(:first_light))
  expect tab.count(css(".day.foreseen")) == 28 and tab.count(css(".diary")) == 0
  expect foreseen(tab, ".danced") == [1, 2, 3] and foreseen(tab, ".near-miss")[0] == 4
  expect row(tab, 0, hungry_him)[0] == 4
  expect foreseen(tab, ".born") == [7] and tab.texts(css(".day .born text")) == ["43"]
  expect foreseen(tab, ".dropped") == [8, 17, 26]
  nudge(tab, 3, "right")
  expect foreseen(tab, ".born") == [7, 15, 23] and foreseen(tab, ".dropped").is_empty()
  expect tab.texts(css(".day .born text")) == ["60", "120", "120"]
  tab.click("Skip a week")
  expect days_with(tab, ".born") == [7] and foreseen(tab, ".born") == [15, 23]
  expect tab.texts(css("[aria-current=date] .date")) == ["8"]
}

// Five dances of 2, 2, 3, 3 and 5 minutes move her from hour 120 to 135, and him from 168 to 153.
test "a good week has six dances, and then a birth and new eggs on one morning" {
  tab = open_tank(:first_light, solution(:first_light))
  tab.click("Skip a week")
  expect days_with(tab, ".danced") == [1, 2, 3, 4, 5, 6] and days_with(tab, ".passing") == [7]
  expect days_with(tab, ".ripe") == [6, 7]
  expect days_with(tab, ".born") == [7]
    and tab.texts(css(".day:not(.foreseen) .born text")) == ["60"]
  expect tab.texts(css(".diary li")) == [
    "Pip gives birth to 60 young, from 60 eggs.",
    "They dance for 5 minutes.",
    "Juno passes 120 eggs to Pip.",
  ]

  tab.click("Day 6")
  expect tab.texts(css(".diary li")) == ["They dance for 5 minutes.", "Pip hurries by 5 hours."]
  tab.click("Skip a day")
  expect tab.texts(css(".diary h3")) == ["Day 8"]
}

// Six hungry days take his 60 down through 54, 48, 43, 38 and 34 to 30.
test "a bare tank's week has a small birth and a lost clutch" {
  tab = open_tank(:first_light, Layout())
  tab.click("Skip a week")
  expect days_with(tab, ".apart") == [1, 2, 3, 4, 5, 6, 7] and days_with(tab, ".dropped") == [7]
  expect tab.texts(css(".day:not(.foreseen) .born text")) == ["30"]
  expect tab.texts(css(".diary li"))[..2] == [
    "Pip gives birth to 30 young, from 60 eggs.",
    "Juno's eggs can't wait any longer, and she lets them go.",
  ]
}

test "a near miss has its own mark" {
  tab = open_tank(:first_light, arranged([(340, 320), (460, 320), (690, 320)]))
  tab.click("Skip a day")
  expect days_with(tab, ".near-miss") == [1] and days_with(tab, ".danced").is_empty()
  expect tab.texts(css(".diary li"))[0] == "They just miss each other, by 23 cm."
}

test "going back to a morning restores its tank, and can be undone" {
  tab = open_tank(:first_light, Layout())
  skip_days(tab, 2)
  tab.press_in(css("#tank"), "enter")
  tab.click("Skip a day")
  tab.click("Day 2")
  tab.click("Go back to this morning")
  expect tab.is_visible("Day 2 of 28")
    and pieces(tab).is_empty()
    and days_with(tab, ".apart") == [1]
  tab.click("Undo")
  expect tab.is_visible("Day 4 of 28") and pieces(tab).size == 1
}

test "every couple has its own rows, and each date shows its tide" {
  tab = open_tank(:spring_tides, solution(:spring_tides))
  tab.click("Skip a day")
  expect tab.texts(css(".names span")) == ["Pearl", "Finn", "Saffron", "Reed"]
  expect tab.count(css(".day:not(.foreseen) .danced")) == 2
  expect tab.texts(css(".day:nth-child(5) .tide, .day:nth-child(10) .tide")) == ["›››", "‹"]
}

// After one dance she has 98 of her 168 hours to go, and he has 142 of his 216.
test "each partner's bead shows its own progress, and the hearts grow with the dance" {
  tab = open_tank(:first_light, solution(:first_light))
  tab.click("Skip a week")
  expect tab.attribute(css("[aria-label='Day 1'] g:first-of-type .bead"), "r") == "4.9"
  expect tab.attribute(css("[aria-label='Day 1'] g:last-of-type .bead"), "r") == "4.4"
  hearts = [1, 3, 5].map(day => tab.attribute(css("[aria-label='Day {day}'] .danced"), "transform"))
  expect hearts == [some("scale(0.88)"), some("scale(1.01)"), some("scale(1.14)")]
}

// The numbers of the days on which the couple at `position` has this mark.
fn row(tab: BrowserTab, position: Int, mark: Str) -> List<Int> {
  days_with(tab, ".column:nth-of-type({position + 1}) {mark}", among: "")
}

fn days_when(season: Season, position: Int, holds: fn(Day) -> Bool) -> List<Int> {
  season.entries.filter(entry => holds(entry.days[position])).map(entry => entry.number)
}

const hungry_her = "> g:first-of-type .hungry"
const hungry_him = "> g:last-of-type .hungry"
const stranded_her = "> g:first-of-type .stranded"
const stranded_him = "> g:last-of-type .stranded"

const past_marks: List<Text> = [
  ".danced", ".passing", ".near-miss", ".apart", ".born", ".dropped", ".vacant",
  hungry_her, hungry_him, stranded_her, stranded_him,
]

fn has_mark(day: Day, mark: Str) -> Bool {
  match mark {
    ".danced" => day.dance?.exchange is some(:adjusted(_, _))
    ".passing" => day.dance?.exchange is some(:eggs_passed(_))
    ".near-miss" => day.meeting() == :near_miss
    ".apart" => day.meeting() == :apart
    ".born" => day.night.birth is not none
    ".dropped" => day.night.were_eggs_dropped
    ".vacant" => day.after.cycle.pouch is none and day.night.birth is none
    calendar.hungry_her => not day.her.has_eaten
    calendar.hungry_him => not day.him.has_eaten
    calendar.stranded_her => day.her.dusk.end() != day.after.her.home
    calendar.stranded_him => day.him.dusk.end() != day.after.him.home
    else => panic("there's no such mark")
  }
}

test "each couple's row shows every meeting, near miss and birth of a season, and no others" {
  tank = each(Tank.spring_tides, Tank.lagoon)
  season = Season(tank, eventful(tank))
  tab = open_tank(tank, Layout(), past: eventful(tank))
  for position in 0..season.couples.size {
    for mark in past_marks {
      expected = days_when(season, position, day => has_mark(day, mark))
      expect (mark, row(tab, position, mark)) == (mark, expected)
    }

    births = season.entries.filter_map(entry => entry.days[position].night.birth)
    expect tab.texts(css(".column:nth-of-type({position + 1}) .born text"))
      == births.map(birth => "{birth.young}")
  }

  // The season has to have each of them for this to show anything.
  expect past_marks.all(mark => tank == :lagoon or tab.count(css(".column {mark}")) > 0)
}

test "hunger and stranding are marked on each seahorse's own row, and are in the legend" {
  layout = almost(:spring_tides)
  tab = open_tank(:spring_tides, layout, past: List.filled(each(0, 12, 28), layout))
  expect row(tab, 0, hungry_him) == [12, 13, 14] and row(tab, 0, stranded_him) == [12, 13]
  expect row(tab, 0, hungry_her) == [14] and row(tab, 0, stranded_her).is_empty()
  expect row(tab, 1, ".hungry").is_empty() and row(tab, 1, ".stranded").is_empty()
  expect tab.texts(css(".legend li:has(.hungry)")) == ["Hungry"]
  expect tab.texts(css(".legend li:has(.stranded)")) == ["Stranded"]
}

test "the diary tells each couple's own story of the day that's picked" {
  season = Season(:spring_tides, eventful(:spring_tides))
  tab = open_tank(:spring_tides, Layout(), past: eventful(:spring_tides))
  for entry in season.entries {
    tab.click("Day {entry.number}")
    for position, day in entry.days {
      expect tab.texts(css(".entries > :nth-child({position + 1}) li"))
        == story.tell(day).map(line => line.text)
    }
  }

  expect tab.texts(css(".entries h4")) == ["Pearl & Finn", "Saffron & Reed"]
}

// Every mark in the calendar, and the diary of every day.
fn read_calendar(tab: BrowserTab) -> (List<List<Int>>, List<List<Text>>) {
  couples = tab.count(css(".names div"))
  rows = List.filled_by(couples, position => past_marks.map(mark => row(tab, position, mark)))
  stories = List.filled_by(28, index => {
    tab.click("Day {index + 1}")
    tab.texts(css(".diary li"))
  })

  (rows.flat_map(marks => marks), stories)
}

test "a tank that's left alone goes just as the calendar and the diary foresaw" {
  set_time_limit(120s)
  tank = each(Tank.spring_tides, Tank.lagoon)
  tab = open_tank(tank, almost(tank), past: eventful(tank)[..5])
  foretold = read_calendar(tab)
  play_out(tab)
  expect tab.count(css(".foreseen")) == 0 and read_calendar(tab) == foretold
}

test "only a day that has been played can be watched again or gone back to" {
  tab = open_tank(:first_light, Layout(), past: [Layout()])
  expect tab.is_visible("Watch again") and tab.is_visible("Go back to this morning")
  tab.click(each("Day 2", "Day 28"))
  expect tab.count(css(".diary button")) == 0 and tab.is_visible("Not played yet. Today is day 2.")
}

test "watching the picked day again shows that day, in that day's tide" {
  tab = open_tank(:spring_tides, Layout(), past: List.filled(9, Layout()))
  expect tab.is_visible("Tide: 3.6 cm to the left")
  tab.click("Day 4")
  tab.click("Watch again")
  expect tab.is_visible("Day 4 of 28") and tab.is_visible("Tide: 4.8 cm to the right")
  expect (tab.attribute(css("#tank .tide path:first-child"), "d") else "").starts_with(
    "M 0 90 q 50"
  )
}

test "in a narrow window, the day that has the focus is never hidden by the names" {
  tab = open_tank(Tank.all[each(2..4)], Layout(), past: List.filled(20, Layout()))
  tab.resize(each(340, 600), 800)
  tab.reload()
  tab.focus("Day 20")
  for _ in 0..19 {
    tab.press("shift+tab")
    names = tab.bounding_box(css(".names"))
    expect tab.bounding_box(css(".day:focus")).x >= names.x + names.width
  }
}

test "a phone's calendar scrolls to the latest day" {
  tab = open_tab("/")
  tab.resize(390, 800)
  skip_weeks(tab, 3)
  latest = tab.bounding_box("Day 21")
  expect 60.0 < latest.x and latest.x + latest.width < 390.0
}
