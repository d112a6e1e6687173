import test_tabs { css, open_blank_tab, open_tab, wait }
import ../helpers { open_tank, pieces }
import ../rules/samples { solution }

with test_tabs

test "a season comes back as it was after a reload" {
  tab = open_tank(:lagoon, solution(:lagoon))
  tab.click("Skip a week")

  // The history of Undo isn't saved.
  before = tab.screen().replace("[Undo]", "[Undo, disabled]")
  tab.reload()
  expect tab.screen() == before and tab.is_visible("Day 8 of 28")
}

test "saved text that can't be read gives a fresh page" {
  too_long = `{"progress": [["first_light", {"plan": {"past": [` + "\{},".repeat(28) + `{}]}}]]}`
  tab = open_blank_tab()
  tab.store(:local, "seahorses", each("nonsense", `{"tank": "pond"}`, too_long))
  tab.visit("/")
  expect tab.is_visible("Day 1 of 28") and tab.count(css(".creature")) == 2
}

test "with no room to save, the keeper is told, and the day is still shown" {
  tab = open_tab("/")
  tab.set_frame_rate(5)
  tab.set_storage_full(true)
  tab.press_in(css("#tank"), "enter")
  tab.click("Watch the dawn")
  wait(1s)
  expect tab.is_visible("Stop watching") and tab.screen().contains("saved")
  wait(10s)
  expect tab.is_visible("Day 2 of 28") and pieces(tab).size == 1
}

test "no run of random steps breaks the page" {
  set_time_limit(120s)
  chosen = Tank.all[each(0..4)]
  tab = open_tank(chosen, solution(chosen))
  tab.set_frame_rate(2)
  tab.run_random_steps(60)
}
