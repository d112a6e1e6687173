// A day that's being watched is played as a row of acts. This file says which, and for how long.
import ../rules/couple { Day }
import ../rules/dance { Figure }
import ../rules/season { Entry }
import ../rules/swimming { Route }
import ../story

pub type Act = waking | seeking | longing | dancing(Figure) | passing | foraging | feeding | homing

// A moment of the show. `progress` goes from 0 to 1 in each act.
pub data Cue { act: Act, progress: F64 }

pub fn figures_of(day: Day) -> List<Figure> {
  if day.dance is some(danced) { dance.figures(danced.familiarity) } else { [] }
}

// Each act with its length in seconds. The couples share the acts, so the longest dance sets them.
pub fn acts(entry: Entry) -> List<(Act, F64)> {
  days = entry.days
  has_news = days.any(day => not story.waking(day).is_empty())
  figures = days.map(day => figures_of(day)).max_by(known => known.size) else []

  var planned: List<(Act, F64)> = [(:waking, if has_news { 3.6 } else { 0.7 })]
  planned.push((:seeking, travel_time(days.flat_map(day => [day.her.dawn, day.him.dawn]), 0.9)))
  if figures.is_empty() { planned.push((:longing, 2.0)) }
  for figure in figures {
    planned.push((:dancing(figure), 1.4 + 0.7 * F64(figure.minutes)))
  }

  if days.any(day => day.passes_eggs()) { planned.push((:passing, 3.0)) }
  planned.push((:foraging, travel_time(days.flat_map(day => [day.her.noon, day.him.noon]), 0.6)))
  planned.push((:feeding, 1.5))
  planned.push((:homing, travel_time(days.flat_map(day => [day.her.dusk, day.him.dusk]), 0.6)))
  planned
}

fn travel_time(routes: [Route], seconds_a_swim: F64) -> F64 {
  0.5 + seconds_a_swim * F64(routes.map(route => route.swims()).max() else 0)
}

// This is none once the show is over.
pub fn cue_at(planned: [(Act, F64)], seconds: F64) -> Cue? {
  var left = seconds
  for (act, length) in planned {
    if left < length { return Cue { act, progress: left / length } }
    left -= length
  }

  none
}

// What to say about one couple during an act.
pub fn caption(day: Day, act: Act) -> Text {
  match act {
    :waking => story.join(story.waking(day)) else "The lamps come up."
    :seeking => "They set out to find each other."
    :dancing(figure) if figures_of(day).has(figure) => "{figure.title}. {figure.description}"
    :dancing(_) | :longing => story.meeting(day).text
    :passing | :foraging | :feeding =>
      story.join(story.outcome(day)) else "Their clocks run on unchanged."
    :homing => story.join(story.evening(day)) else "Well fed, they head for home."
  }
}
