// The living part of the tank: the seahorses, at rest or in a show, and the words that go with
// them.
import ../drawing/creature { Creature }
import ../drawing/small_fry
import ../drawing/vector { Vector }
import ../rules/couple { Day }
import ../rules/point { tank_height, tank_width }
import ../show/cast { Actor }
import ../show/specks
import ../show/timeline { Act }
import ../state/arranging
import ../state/keeper
import ../state/outlook
import ../state/playback
import ../state/viewing
import ../story

live actors: List<Actor> = if playback.cue is some(cue) and viewing.entry is some(entry) {
  cast.on_cue(entry, cue)
} else {
  cast.at_rest(viewing.couples)
}

pub view Seahorses() {
  <small_fry.Nursery young={keeper.season.young_born()}/>
  for actor in cast.back_to_front(@actors) {
    <Creature hue={actor.hue} is_male={actor.is_male} fullness={actor.fullness} pose={actor.pose}/>
  }
  if playback.cue is some(cue) and viewing.entry is some(entry) {
    <small_fry.Specks specks={specks.on_cue(entry, cue)}/>
  }
}

// How much of the dawn's color, and of the night's darkness, is in the water.
pub table light(act: Act?) -> (F64, F64) {
  none                              => (0.7, 0.0)
  some(:foraging) or some(:feeding) => (0.0, 0.0)
  some(:homing)                     => (0.0, 0.5)
  else                              => (1.0, 0.0)
}

const close_up = 1.5

// The camera closes in on the couple that's followed while they dance, but never leaves the tank.
pub view Camera(children: view()) {
  live subject = dancers()
  live zoom = if @subject is none { 1.0 } else { close_up }
  live x = (500.0 - @zoom * (@subject?.x else 0.0)).clamp(F64(tank_width) * (1.0 - @zoom), 0.0)
  live y = (400.0 - @zoom * (@subject?.y else 0.0)).clamp(F64(tank_height) * (1.0 - @zoom), 0.0)

  <g class="camera" style.--view="translate({@x}px, {@y}px) scale({@zoom})">children()</g>
}

fn dancers() -> Vector? {
  if playback.act is not some(:dancing(_) | :passing) { return none }
  entry = try viewing.entry
  day = try entry.days.get(viewing.followed)
  if day.dance is none { none } else { cast.pose_at(entry, viewing.followed, false, :morning).at }
}

// This takes the focus when its button goes.
pub view Caption() {
  <div class="banner" class.preview={viewing.is_preview} tabindex="-1">
    <p class="caption" role="status">{caption()}</p>
    if viewing.is_preview {
      <button class="small" on.click={viewing.back_to_today()}>"Back to today"</button>
    }
  </div>
}

fn caption() -> Text {
  entry = viewing.entry else return ""
  day = entry.days.get(viewing.followed) else return ""
  if playback.act is some(act) {
    timeline.caption(day, act)
  } else if viewing.is_preview {
    "Looking ahead to day {entry.number}. Today is day {outlook.today}."
  } else if keeper.season.entries.is_empty() {
    coaching(day)
  } else {
    "Next dawn: {story.meeting(day).text}"
  }
}

// Before a season's first dawn, this suggests the next thing to do.
fn coaching(day: Day) -> Text {
  if arranging.layout.pieces.is_empty() {
    "Each ring is as far as one swim goes. Press inside one to plant grass."
  } else if day.dance is none {
    "Lead them on from perch to perch. You can drag what you've placed."
  } else if arranging.layout.of_kind(:feeder).is_empty() {
    "They'll meet! Now hang a feeder close to a perch on their way."
  } else {
    story.join(story.hardships(day)) else readiness()
  }
}

fn readiness() -> Text {
  trouble = outlook.trouble else return "All is ready. Watch the dawn."
  "There's trouble for {story.whose_and_when(trouble, keeper.season)}."
}
