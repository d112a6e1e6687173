import json
import random
import test_tabs { BrowserTab, css, open_blank_tab, open_tab, wait }
import ../helpers { date, open_tank, pieces, save_of, skip_weeks, unread_save_of, write_save }
import ../rules/layout { Layout }
import ../rules/samples { almost, solution }

with test_tabs

test "a season comes back as it was after a reload" {
  tab = open_tank(:lagoon, solution(:lagoon))
  tab.click("Skip a week")

  // The history of Undo isn't saved.
  before = tab.screen().replace("[Undo]", "[Undo, disabled]")
  tab.reload()
  expect tab.screen() == before and tab.is_visible("Day 8 of 28")
}

test "saved text that can't be read gives a fresh page" {
  too_long = `{"progress": [["first_light", {"plan": {"past": [` + "\{},".repeat(28) + `{}]}}]]}`
  tab = open_blank_tab()
  write_save(tab, each("nonsense", `{"tank": "pond"}`, too_long))
  tab.visit("/")
  expect tab.is_visible("Day 1 of 28") and tab.count(css(".creature")) == 2
}

// Opens First Light with a tuft for each of these ids, as a save that's been edited might have.
fn open_with_ids(ids: [Int]) -> BrowserTab {
  tufts = List.filled_by(ids.size, i => {
    json.fill(`{"id": ?, "kind": "grass", "at": {"x": ?, "y": 300}}`, ids[i], 300 + 100 * i)
  })

  layout = `{"pieces": [` + tufts.join(",") + `]}`
  tab = open_blank_tab()
  write_save(tab, `{"progress": [["first_light", {"plan": {"layout": ` + layout + `}}]]}`)
  tab.visit("/")
  tab
}

test "a save in which two pieces share an id is set aside" {
  tab = open_with_ids([1, 1])
  expect pieces(tab).is_empty()
  tab.click("Skip a day")
  expect unread_save_of(tab) is not none
}

test "a tuft with a huge id is drawn like any other" {
  expect open_with_ids([Int.max_value()]).count(css(".grass .stem")) == 1
}

test "any layout that can be saved is drawn whole, and a day passes in it" (
  tank: Tank,
  layout: Layout,
) {
  tab = open_tank(tank, layout)
  expect tab.count(css(".handle")) == layout.pieces.size
  expect tab.count(css(".grass .stem")) == layout.of_kind(:grass).size
  tab.click("Skip a day")
  expect tab.is_visible("Day 2 of 28")
}

test "with no room to save, the keeper is told, and the day is still shown" {
  tab = open_tab("/")
  tab.set_frame_rate(5)
  tab.set_storage_full(true)
  tab.press_in(css("#tank"), "enter")
  tab.click("Watch the dawn")
  wait(1s)
  expect tab.is_visible("Stop watching") and tab.screen().contains("saved")
  wait(10s)
  expect tab.is_visible("Day 2 of 28") and pieces(tab).size == 1
}

// Gives `tab` what was saved in another browser, without telling it. A tab that's frozen, or in the
// back/forward cache, misses saves like that.
fn miss_saves(tab: BrowserTab, other: BrowserTab) {
  write_save(tab, save_of(other), is_heard: false)
}

test "a tab that slept through another's fortnight catches up, and doesn't erase it" {
  (tab, other) = (open_tab("/"), open_tab("/", browser: "other"))
  other.press_in(css("#tank"), "enter")
  skip_weeks(other, 2)
  miss_saves(tab, other)
  tab.click("Skip a day")
  expect date(tab) == "Day 15 of 28" and pieces(tab).size == 1
  expect tab.is_visible("Another tab has changed things, so that wasn't done. Here's the latest.")
  tab.click("Skip a day")
  tab.reload()
  expect tab.is_visible("Day 16 of 28") and pieces(tab).size == 1
}

test "a tab that missed a save doesn't skip to a trouble that has gone" {
  (tab, other) = (open_tank(:first_light, almost(:first_light)), open_tab("/", browser: "other"))
  other.click("Skip a day")
  miss_saves(tab, other)
  tab.click("Skip to trouble")
  expect tab.is_visible("Day 2 of 28") and pieces(tab).is_empty()
}

test "a tab that missed a save doesn't say that it has used a layout" {
  tab = open_tank(:first_light, Layout(), past: [solution(:first_light)])
  other = open_tab("/", browser: "other")
  other.click("Skip a day")
  miss_saves(tab, other)
  tab.click("Use this layout")
  expect tab.is_visible("Another tab has changed things, so that wasn't done. Here's the latest.")
  expect not tab.is_visible("The tank is arranged as it was on day 1.") and pieces(tab).is_empty()
}

test "a tab that missed a change of tank has no dawn to show" {
  (tab, other) = (open_tab("/"), open_tab("/", browser: "other"))
  other.click("The Lagoon")
  miss_saves(tab, other)
  tab.click("Watch the dawn")
  expect tab.is_visible("Watch the dawn") and tab.count(css(".creature")) == 6
}

test "no run of random steps breaks the page" {
  set_time_limit(120s)
  chosen = Tank.all[each(0..4)]
  tab = open_tank(chosen, solution(chosen))
  tab.set_frame_rate(2)
  tab.run_random_steps(60)
}

test "a tank keeps the most stars that it has ever earned" {
  tab = open_tank(:first_light, solution(:first_light))
  expect tab.count(css(".earned")) == 0
  skip_weeks(tab, 3)
  expect tab.texts(css(".young b")) == ["180"] and tab.texts(css(".earned")) == ["★"]
  tab.click("Start the season again")
  tab.click("Skip a week")
  tab.reload()
  expect tab.texts(css(".young b")) == ["60"] and tab.texts(css(".earned")) == ["★"]
}

type Step = plant | skip_day | start_again | undo | redo | reload | visit(is_lagoon: Bool)

data Scene { day: Int = 1, tufts: Int = 0 }

// What the keeper expects of two tanks, with plain stacks for Undo and Redo.
type Model {
  is_lagoon: Bool = false,
  open: Scene = Scene {},
  other: Scene = Scene {},
  undone: List<Scene> = [],
  earlier: List<Scene> = [],
}

fn Model.change(edit self, next: Scene) {
  if next == @open { return }
  @earlier.push(@open)
  (@open, @undone) = (next, [])
}

fn Model.follow(edit self, step: Step) {
  match step {
    :plant =>
      @change(Scene { ..@open, tufts: min(@open.tufts + 1, if @is_lagoon { 7 } else { 5 }) })
    :skip_day => @change(Scene { ..@open, day: @open.day + 1 })
    :start_again => @change(Scene { ..@open, day: 1 })
    :undo => if @earlier.pop() is some(scene) { @undone.push(replace(edit @open, scene)) }
    :redo => if @undone.pop() is some(scene) { @earlier.push(replace(edit @open, scene)) }
    :reload => (@earlier, @undone) = ([], [])
    :visit(is_lagoon) => if is_lagoon != @is_lagoon {
      self = Model { is_lagoon, open: @other, other: @open }
    }
  }
}

fn perform(tab: BrowserTab, step: Step) {
  match step {
    :plant => tab.press_in(css("#tank"), "enter")
    :skip_day => tab.click("Skip a day")
    :start_again => if tab.is_enabled("Start the season again") {
      tab.click("Start the season again")
    }
    :undo => tab.press("ctrl+z")
    :redo => tab.press("ctrl+shift+z")
    :reload => tab.reload()
    :visit(is_lagoon) => tab.click(if is_lagoon { "The Lagoon" } else { "First Light" })
  }
}

fn expect_page_to_follow(steps: [Step]) {
  tab = open_tab("/")
  var model = Model {}
  for step in steps {
    perform(tab, step)
    model.follow(step)
    expect tab.is_visible("Day {model.open.day} of 28") and pieces(tab).size == model.open.tufts
    expect tab.is_disabled("Undo") == model.earlier.is_empty()
    expect tab.is_disabled("Redo") == model.undone.is_empty()
  }
}

// Opening a page is slow, so this takes a few long walks. The steps that end a history are rarer.
test "saving, Undo and Redo agree with plain stacks" {
  set_time_limit(120s)
  common: List<Step> = [:plant, :skip_day, :undo, :redo]
  choices = common + common + [:start_again, :reload, :visit(false), :visit(true)]
  var rng = random.new(each(0..3))
  expect_page_to_follow(List.filled_by(60, _ => choices[rng.below(choices.size)]))
}

test "Undo outlasts a press on the open tank's tab, and a new step ends Redo" {
  expect_page_to_follow([:plant, :skip_day, :visit(false), :undo, :undo, :redo, :skip_day, :redo])
}

test "a tuft too many is refused, and isn't a step to undo" {
  expect_page_to_follow(List.filled(6, Step.plant) + [:undo])
}

// Every way to change a plan, as a control and the key that works it.
const changes: List<(Text, Text)> = [
  ("Skip a day", "enter"),
  ("Skip a week", "enter"),
  ("Watch the dawn", "enter"),
  ("Start the season again", "enter"),
  ("Go back to this morning", "enter"),
  ("Use this layout", "enter"),
  ("Undo", "enter"),
  ("Redo", "enter"),
  ("The tank. Press Enter to place a piece.", "enter"),
  ("Grass, 50 cm across and 30 cm down", "left"),
  ("Grass, 50 cm across and 30 cm down", "delete"),
]

// A piece, two days and another piece, with a step to undo and one to redo, so that every control
// has work to do.
fn set_scene(tab: BrowserTab) {
  write_save(tab, none)
  for step in [Step.plant, :skip_day, :skip_day, :plant, :skip_day, :undo] { perform(tab, step) }
}

test "whatever save a tab has missed, none of its controls changes what was saved" {
  set_time_limit(120s)
  (tab, other) = (open_tab("/"), open_tab("/", browser: "other"))
  set_scene(other)
  perform(other, each(Step.plant, :skip_day, :start_again, :visit(true)))
  for (control, key) in changes {
    set_scene(tab)
    miss_saves(tab, other)
    tab.press_in(control, key)
    expect save_of(tab) == save_of(other)
    expect date(tab) == date(other) and pieces(tab) == pieces(other)
    expect tab.is_disabled("Undo") and tab.is_disabled("Redo")
  }
}

test "each tank keeps its own pieces and its own date" {
  tab = open_tank(:first_light, solution(:first_light))
  tab.click("Skip a day")
  tab.click("The Lagoon")
  expect tab.is_visible("Day 1 of 28") and pieces(tab).is_empty() and tab.is_disabled("Undo")
  expect tab.count(css(".creature")) == 6
  tab.click("First Light")
  expect tab.is_visible("Day 2 of 28") and pieces(tab).size == 4
}

// Planting and the arrows make 201 steps, so the planting can't be undone.
test "Undo takes back 200 steps, and no more" {
  set_time_limit(120s)
  tab = open_tab("/")
  tab.press_in(css("#tank"), "enter")
  for _ in 0..100 {
    for arrow in ["right", "left"] { tab.press(arrow) }
  }

  for _ in 0..199 { tab.press_in("Undo", "enter") }
  expect pieces(tab) == ["Grass, 51 cm across and 30 cm down"] and tab.is_enabled("Undo")
  tab.press_in("Undo", "enter")
  expect pieces(tab) == ["Grass, 50 cm across and 30 cm down"] and tab.is_disabled("Undo")
}
