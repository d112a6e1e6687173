// Where every seahorse is, and how it looks, at rest or at any cue of a day.
import ../drawing/creature { Pose }
import ../drawing/vector { Vector, mix }
import ../rules/couple { Couple, Day }
import ../rules/point { Point }
import ../rules/seahorse { Outing }
import ../rules/season { Entry }
import ./choreography { ease }
import ./timeline { Cue, figures_of, passes_eggs }

pub data Actor { key name: Text, hue: Int, is_male: Bool, fullness: F64, pose: Pose }

// Couples who share a perch are spread this far apart, so that each can be seen.
const elbow_room = 84.0

// Where the couple at `position` is drawn on a perch, given the perches that each couple holds.
pub fn berth(perch: Point, position: Size, held: [(Point, Point)]) -> Vector {
  var sharers = List<Size>()
  for other, (hers, his) in held {
    if hers == perch or his == perch { sharers.push(other) }
  }

  // Her body is left of her tail and his is right of his, so lone females go first and males last.
  sharers.sort_by(other => (held[other].1 == perch, held[other].0 != perch))
  rank = sharers.find(position) else panic("the couple isn't on this perch")
  Vector.of(perch).moved((F64(rank) - F64(sharers.size - 1) / 2.0) * elbow_room, 0.0)
}

pub fn at_rest(couples: [Couple]) -> List<Actor> {
  held = couples.map(couple => (couple.her.perch, couple.him.perch))
  var actors = List<Actor>()
  for position, couple in couples {
    for is_male in [false, true] {
      perch = if is_male { couple.him.perch } else { couple.her.perch }
      actors.push(actor(couple, is_male, resting(berth(perch, position, held), is_male)))
    }
  }

  actors
}

pub fn on_cue(entry: Entry, cue: Cue) -> List<Actor> {
  var actors = List<Actor>()
  for position, day in entry.days {
    for is_male in [false, true] {
      pose = Pose { ..move(entry, position, is_male, cue), glow: glow(day, cue) }
      usual = actor(day.after, is_male, pose)
      actors.push(Actor { ..usual, fullness: fullness(day, usual, cue) })
    }
  }

  actors
}

fn actor(couple: Couple, is_male: Bool, pose: Pose) -> Actor {
  one = if is_male { couple.him } else { couple.her }
  fullness = if is_male { couple.cycle.gestation() } else { couple.cycle.ripeness() }
  Actor { name: one.name, hue: one.hue, is_male, fullness, pose }
}

// In every tank she lives to the left of him, so this has them look toward each other.
fn resting(at: Vector, is_male: Bool) -> Pose {
  Pose { at, facing: if is_male { -1.0 } else { 1.0 } }
}

// The four times of day at which everyone is on a perch.
pub type Halt = night | morning | noon | evening

fn perch_at(outing: Outing, halt: Halt) -> Point {
  match halt {
    :night => outing.dawn.start()
    :morning => outing.dawn.end()
    :noon => outing.noon.end()
    :evening => outing.dusk.end()
  }
}

pub fn pose_at(entry: Entry, position: Size, is_male: Bool, halt: Halt) -> Pose {
  held = entry.days.map(day => (perch_at(day.her, halt), perch_at(day.him, halt)))
  (hers, his) = held[position]
  resting(berth(if is_male { his } else { hers }, position, held), is_male)
}

fn move(entry: Entry, position: Size, is_male: Bool, cue: Cue) -> Pose {
  day = entry.days[position]
  outing = if is_male { day.him } else { day.her }
  [night, morning, noon, evening] =
    Halt.all.map(halt => pose_at(entry, position, is_male, halt)) else panic("a day has four halts")
  progress = cue.progress
  match cue.act {
    :waking if is_male and day.night.birth is not none => choreography.labor(night, progress)
    :waking => night
    :seeking => choreography.swim(outing.dawn, night, morning.at, progress)
    :dancing(figure) if figures_of(day).has(figure) =>
      choreography.perform(figure, morning, progress)
    :longing | :dancing(:brightening) => choreography.droop(morning, progress)
    :passing if passes_eggs(day) => choreography.embrace(morning, progress)
    :dancing(_) | :passing => morning
    :foraging => choreography.swim(outing.noon, morning, noon.at, progress)
    :feeding if outing.has_eaten => choreography.snap_at_food(noon, progress)
    :feeding => choreography.droop(noon, progress)
    :homing => choreography.swim(outing.dusk, noon, evening.at, progress)
  }
}

fn glow(day: Day, cue: Cue) -> F64 {
  if day.dance is none { return 0.0 }
  match cue.act {
    :dancing(:brightening) => ease(2.0 * cue.progress)
    :dancing(_) | :passing => 1.0
    :foraging => 1.0 - ease(cue.progress)
    else => 0.0
  }
}

// A day records only how it ended, so this works back to what was carried earlier in it.
fn fullness(day: Day, one: Actor, cue: Cue) -> F64 {
  before = if one.is_male { 0.0 } else { 1.0 }
  match cue.act {
    :waking if one.is_male and day.night.birth is not none => 1.0 - ease(cue.progress)
    :waking | :seeking | :dancing(_) if passes_eggs(day) => before
    :passing if passes_eggs(day) => mix(before, one.fullness, ease(cue.progress))
    else => one.fullness
  }
}
