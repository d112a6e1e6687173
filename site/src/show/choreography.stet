// How a seahorse moves. Each movement takes a pose at rest, and a `progress` from 0 to 1 at both
// ends of which it's back in that pose, so that any movement can follow any other.
import math { pi, tau }
import ../drawing/creature { Pose }
import ../drawing/vector { Vector, mix }
import ../rules/dance { Figure }
import ../rules/swimming { Route }

pub fn ease(progress: F64) -> F64 { 0.5 - 0.5 * (pi * progress.clamp(0.0, 1.0)).cos() }

// Rises from 0 to 1, and falls back.
pub fn swell(progress: F64) -> F64 { (pi * progress.clamp(0.0, 1.0)).sin() }

// Rises quickly, stays at 1, and falls back at the end.
fn hold(progress: F64) -> F64 { ease(7.0 * min(progress, 1.0 - progress)) }

// Partners face opposite ways at rest, so `rest.facing` also tells which of the two this is.
pub fn perform(figure: Figure, rest: Pose, progress: F64) -> Pose {
  side = rest.facing
  lift = swell(progress)
  wheeling = side * (2.0 * tau * ease(progress)).cos()
  match figure {
    :brightening => {
      quiver = 3.0 * lift * (6.0 * tau * progress).sin()
      Pose { ..rest, at: rest.beside(0.0, -10.0 * lift), lean: quiver }
    }
    :bow => {
      dip = swell(2.0 * progress - if side > 0.0 { 0.0 } else { 1.0 })
      Pose { ..rest, nod: 42.0 * dip, lean: 9.0 * dip - 7.0 * lift * (1.0 - dip) }
    }
    :promenade => promenade(rest, progress)
    :carousel => Pose { ..rest, at: rest.beside(-12.0 * lift * wheeling, 0.0), facing: wheeling }
    :pointing => {
      point = swell((2.0 * progress).floor_mod(1.0))
      Pose { ..rest, at: rest.beside(0.0, -12.0 * point), nod: -58.0 * point, lean: -8.0 * point }
    }
    :rise => {
      height = (rest.at.y - 200.0).clamp(35.0, 85.0)
      Pose { ..rest, at: rest.beside(0.0, -height * lift), facing: wheeling, nod: -28.0 * lift }
    }
  }
}

fn promenade(rest: Pose, progress: F64) -> Pose {
  angle = tau * ease(progress)
  heading = (4.0 * angle.cos()).clamp(-1.0, 1.0)
  abreast = hold(progress)
  Pose {
    ..rest,
    at: rest.beside(75.0 * angle.sin() - 13.0 * rest.facing * abreast, -24.0 * swell(progress)),
    facing: mix(rest.facing, heading, abreast),
    lean: 8.0 * abreast,
  }
}

// They rise and arch their backs, which brings her belly to his pouch.
pub fn embrace(rest: Pose, progress: F64) -> Pose {
  close = hold(progress)
  at = rest.beside(13.0 * rest.facing * close, -36.0 * swell(progress))
  Pose { ..rest, at, lean: -20.0 * close, nod: -12.0 * close }
}

pub fn labor(rest: Pose, progress: F64) -> Pose {
  thrust = swell((4.0 * progress).floor_mod(1.0))
  Pose { ..rest, lean: -16.0 * thrust, nod: 24.0 * thrust }
}

pub fn droop(rest: Pose, progress: F64) -> Pose { Pose { ..rest, nod: 30.0 * hold(progress) } }

pub fn snap_at_food(rest: Pose, progress: F64) -> Pose {
  snap = swell((3.0 * progress).floor_mod(1.0)).powi(3)
  Pose { ..rest, nod: -30.0 * snap, lean: -5.0 * snap }
}

// Follows a route from perch to perch, beginning in `rest` and ending in `berth`.
pub fn swim(route: Route, rest: Pose, berth: Pose, progress: F64) -> Pose {
  tilt = mix(rest.tilt, berth.tilt, ease(progress))
  if route.swims() == 0 { return Pose { ..rest, tilt } }

  stops = route.stops.map(stop => Vector.of(stop))
  along = progress * F64(route.swims())
  index = along.floor().to_int_clamped(0, route.swims() - 1)
  share = ease(along - F64(index))
  heading = if route.end().x >= route.start().x { 1.0 } else { -1.0 }
  under_way = hold(progress)

  // The sideways step keeps partners in sight when they swim the same way.
  at = stops[index].toward(stops[index + 1], share)
  Pose {
    ..rest,
    at: at.moved(-14.0 * rest.facing * under_way, -22.0 * swell(share)),
    facing: mix(rest.facing, heading, under_way),
    lean: 16.0 * swell(share),
    nod: -10.0 * swell(share),
    tilt,
  }
}
