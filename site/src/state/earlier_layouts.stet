// "Use this layout", in the diary of a played day.
import widgets/toasts
import ./keeper
import ./refusals
import ./selection

// Like any change to the plan, this ends a show.
pub fn use_layout(day: Int) {
  is_done = keeper.revise(plan => plan.use_layout(keeper.season, day)) catch :in_use(name) {
    return refusals.explain_layout(name, day)
  }

  if not is_done { return }
  selection.let_go()
  toasts.show("The tank is arranged as it was on day {day}.")

  // The button is now disabled, and would drop the focus.
  Window.focus("diary-day")
}
