// The small things that fly about during a show: newborns, eggs and the sparkle of a dance.
import math { tau }
import ../drawing/creature { Pose }
import ../drawing/vector { Vector, scatter }
import ../rules/season { Entry }
import ./cast { pose_at }
import ./choreography { ease, embrace, swell }
import ./timeline { Cue, figures_of }

pub type Sort = newborn | egg | sparkle
pub data Speck { sort: Sort, at: Vector, opacity: F64 }

// One newborn is drawn for every this many.
const young_per_newborn = 4

pub fn on_cue(entry: Entry, cue: Cue) -> List<Speck> {
  var specks = List<Speck>()
  for position, day in entry.days {
    morning = pose_at(entry, position, false, :morning)
    match cue.act {
      :waking => {
        young = day.night.birth?.young else 0
        specks += newborns(pose_at(entry, position, true, :night), young, cue.progress)
        if day.night.were_eggs_dropped {
          specks += sinking_eggs(pose_at(entry, position, false, :night), cue.progress)
        }
      }
      :dancing(figure) if figures_of(day).has(figure) => {
        specks += sparkles(morning, 6 + 3 * Int(figure), cue.progress)
      }
      :passing if day.passes_eggs() => specks += passing_eggs(morning, cue.progress)
      else => {}
    }
  }

  specks
}

// Sends `count` specks off one after another. `place` is given each one's number, and how far
// along its own flight it is.
fn volley(sort: Sort, count: Size, progress: F64, place: fn(Int, F64) -> Vector) -> List<Speck> {
  List.filled_by(count, number => {
    flight = (2.0 * progress - F64(number) / F64(count)).clamp(0.0, 1.0)
    Speck { sort, at: place(number, flight), opacity: min(3.0 * swell(flight), 1.0) }
  })
}

fn newborns(rest: Pose, young: Int, progress: F64) -> List<Speck> {
  volley(:newborn, young.ceil_div(young_per_newborn), progress, (number, flight) => {
    across = -(30.0 + 190.0 * scatter(number)) * flight.sqrt()
    rest.beside(12.0 + across, -36.0 - (40.0 + 170.0 * scatter(number + 60)) * flight)
  })
}

fn sinking_eggs(rest: Pose, progress: F64) -> List<Speck> {
  volley(:egg, 16, progress, (number, flight) => {
    rest.beside(-16.0 + 60.0 * scatter(number) * flight, -38.0 + 110.0 * flight * flight)
  })
}

fn passing_eggs(rest: Pose, progress: F64) -> List<Speck> {
  raised = embrace(rest, progress)
  volley(:egg, 16, progress, (number, flight) => {
    arc = 8.0 * scatter(number) * swell(flight)
    raised.beside(-29.0 + 28.0 * ease(flight), -50.0 + 16.0 * flight - arc)
  })
}

fn sparkles(rest: Pose, count: Size, progress: F64) -> List<Speck> {
  volley(:sparkle, count, progress, (number, flight) => {
    (angle, distance) = (tau * scatter(number + count), 55.0 + 45.0 * flight)
    rest.beside(distance * angle.cos(), -55.0 + distance * angle.sin() - 30.0 * flight)
  })
}
