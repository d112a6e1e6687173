// Tells the keeper why a move was refused.
import widgets/toasts
import ../rules/plan { Refusal }

pub fn explain(refusal: Refusal) {
  toasts.show(match refusal {
    :none_left(kind) => "There's no {kind.name} left to place. Move what's in the tank instead."
    :in_use(name) => "{name} is sleeping on that grass, so it has to stay for now."
  })
}

// A sleeper has held back the whole layout of this day.
pub fn explain_layout(sleeper: Str, day: Int) {
  toasts.show(
    "{sleeper} is sleeping on grass that wasn't there on day {day}, so that layout can't be used now."
      + " Go back to that morning to get it, which gives up the days since."
  )
}
