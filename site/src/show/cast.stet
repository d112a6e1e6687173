// Where every seahorse is, and how it looks, at rest or at any cue of a day.
import ../drawing/creature { Pose }
import ../drawing/vector { Vector, mix }
import ../rules/couple { Couple, Day }
import ../rules/point { Point }
import ../rules/seahorse { Outing }
import ../rules/season { Entry }
import ./choreography { ease }
import ./timeline { Cue, figures_of }

pub data Actor { key name: Text, hue: Int, is_male: Bool, fullness: F64, pose: Pose }

// These are in degrees around a perch: what a head takes up, and the gap between two couples.
const head_room = 28.0
const elbow_room = 14.0

// How one partner of the couple at `position` rests, given the perches that each couple holds.
// Couples who share a perch all hold it by their tails, and fan out so that each can be seen.
fn resting(position: Size, is_male: Bool, held: [(Point, Point)]) -> Pose {
  perch = if is_male { held[position].1 } else { held[position].0 }
  var sharers = List<Size>()
  for other, (hers, his) in held {
    if hers == perch or his == perch { sharers.push(other) }
  }

  // Her body is left of her tail and his is right of his, so lone females go first and males last.
  sharers.sort_by(other => (held[other].1 == perch, held[other].0 != perch))

  // Each couple's tilt is from the first one's, and the whole fan is then centered.
  var tilt = 0.0, edge = 0.0
  for rank, other in sharers {
    if rank > 0 {
      edge += elbow_room + if held[other].0 == perch { head_room } else { 0.0 }
    }

    if other == position { tilt = edge }
    if rank + 1 < sharers.size and held[other].1 == perch { edge += head_room }
  }

  // In every tank she lives to the left of him, so this has them look toward each other.
  Pose { at: Vector.of(perch), facing: if is_male { -1.0 } else { 1.0 }, tilt: tilt - edge / 2.0 }
}

pub fn at_rest(couples: [Couple]) -> List<Actor> {
  held = couples.map(couple => (couple.her.perch, couple.him.perch))
  var actors = List<Actor>()
  for position, couple in couples {
    for is_male in [false, true] {
      actors.push(actor(couple, is_male, resting(position, is_male, held)))
    }
  }

  actors
}

pub fn on_cue(entry: Entry, cue: Cue) -> List<Actor> {
  var actors = List<Actor>()
  for position, day in entry.days {
    for is_male in [false, true] {
      pose = Pose { ..move(entry, position, is_male, cue), glow: glow(day, cue) }
      usual = actor(day.after, is_male, pose)
      actors.push(Actor { ..usual, fullness: fullness(day, usual, cue) })
    }
  }

  actors
}

// Whoever leans further forward is drawn first, so that its fin hides nobody's snout.
pub fn back_to_front(actors: [Actor]) -> List<Actor> {
  actors.sorted_by(one => one.pose.tilt.to_int_clamped() * if one.is_male { 1 } else { -1 })
}

fn actor(couple: Couple, is_male: Bool, pose: Pose) -> Actor {
  one = if is_male { couple.him } else { couple.her }
  fullness = if is_male { couple.cycle.gestation() } else { couple.cycle.ripeness() }
  Actor { name: one.name, hue: one.hue, is_male, fullness, pose }
}

// The four times of day at which everyone is on a perch.
pub type Halt = night | morning | noon | evening

fn perch_at(outing: Outing, halt: Halt) -> Point {
  match halt {
    :night => outing.dawn.start()
    :morning => outing.dawn.end()
    :noon => outing.noon.end()
    :evening => outing.dusk.end()
  }
}

pub fn pose_at(entry: Entry, position: Size, is_male: Bool, halt: Halt) -> Pose {
  held = entry.days.map(day => (perch_at(day.her, halt), perch_at(day.him, halt)))
  resting(position, is_male, held)
}

fn move(entry: Entry, position: Size, is_male: Bool, cue: Cue) -> Pose {
  day = entry.days[position]
  outing = if is_male { day.him } else { day.her }
  [night, morning, noon, evening] =
    Halt.all.map(halt => pose_at(entry, position, is_male, halt)) else panic("a day has four halts")
  progress = cue.progress
  match cue.act {
    :waking if is_male and day.night.birth is not none => choreography.labor(night, progress)
    :waking => night
    :seeking => choreography.swim(outing.dawn, night, morning, progress)
    :dancing(figure) if figures_of(day).has(figure) =>
      choreography.perform(figure, morning, progress)
    :longing | :dancing(:brightening) => choreography.droop(morning, progress)
    :passing if day.passes_eggs() => choreography.embrace(morning, progress)
    :dancing(_) | :passing => morning
    :foraging => choreography.swim(outing.noon, morning, noon, progress)
    :feeding if outing.has_eaten => choreography.snap_at_food(noon, progress)
    :feeding => choreography.droop(noon, progress)
    :homing => choreography.swim(outing.dusk, noon, evening, progress)
  }
}

fn glow(day: Day, cue: Cue) -> F64 {
  if day.dance is none { return 0.0 }
  match cue.act {
    :dancing(:brightening) => ease(2.0 * cue.progress)
    :dancing(_) | :passing => 1.0
    :foraging => 1.0 - ease(cue.progress)
    else => 0.0
  }
}

// A day records only how it ended, so this works back to what was carried earlier in it.
fn fullness(day: Day, one: Actor, cue: Cue) -> F64 {
  before = if one.is_male { 0.0 } else { 1.0 }
  match cue.act {
    :waking if one.is_male and day.night.birth is not none => 1.0 - ease(cue.progress)
    :waking | :seeking | :dancing(_) if day.passes_eggs() => before
    :passing if day.passes_eggs() => mix(before, one.fullness, ease(cue.progress))
    else => one.fullness
  }
}
