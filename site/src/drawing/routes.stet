// Draws a couple's forecast over the tank: their routes, how the dawn ends, and who gets stuck.
import math { tau }
import ../rules/couple { Day }
import ../rules/point { Across, Down, Point }
import ../rules/seahorse { Outing, Seahorse }
import ../rules/swimming { Habitat, Reach, Route }
import ../rules/water { max_flow }
import ./vector { Vector, polygon }

// Only the couple that's followed gets its whole day and its outlines, since three sets would be a
// tangle.
pub view Forecast(day: Day, habitat: Habitat, is_followed: Bool) {
  live hers = Vector.of(day.her.dawn.end())
  live his = Vector.of(day.him.dawn.end())

  <g class="routes" class.followed={is_followed}>
    for (one, outing) in [(day.after.her, day.her), (day.after.him, day.him)] key one.name {
      <g style.--hue={one.hue}>
        <path class="route" d={arches(outing.dawn, 44.0)}/>
        if is_followed {
          <Errands one={one} outing={outing} habitat={habitat} is_male={one == day.after.him}/>
        }
        if is_followed and stuck_at(day, one, outing, habitat) is some(perch) {
          <path class="reach" d={polygon(reach_outline(habitat, perch, outing.reach))}/>
        }
      </g>
    }
    if is_followed {
      if day.dance is none {
        <path class="gap" d="M {@hers.svg()} L {@his.svg()}"/>
      } else {
        <circle class="meeting" cx={@hers.x} cy={@hers.y} r="12"/>
      }
    }
  </g>
}

// The swims to food and home hang below the perches, since the dawn's arch above them. His hang a
// little lower than hers, as they often go the same way.
view Errands(one: Seahorse, outing: Outing, habitat: Habitat, is_male: Bool) {
  live sag = if is_male { 14.0 } else { 0.0 }

  <path class="to-food" d={arches(outing.noon, -20.0 - @sag)}/>
  <path class="to-home" d={arches(outing.dusk, -56.0 - @sag)}/>
  if not outing.has_eaten and habitat.nearest_feeder(outing.noon.start()) is some(feeder) {
    <Shortfall class="to-food" from={outing.noon.end()} goal={feeder}/>
  }
  if not one.is_home() {
    <Shortfall class="to-home" from={one.perch} goal={one.home}/>
  }
}

// The part of a journey that's never swum, which ends in a cross.
view Shortfall(from: Point, goal: Point, ...path) {
  <g class="shortfall">
    <path d="M {Vector.of(from).svg()} L {Vector.of(goal).svg()}" .../>
    <Cross at={Vector.of(goal)}/>
  </g>
}

view Cross(at: Vector) {
  <g class="cross" transform="translate({at.svg()})">
    <circle r="8"/>
    <path d="M -3.5 -3.5 l 7 7 m 0 -7 l -7 7"/>
  </g>
}

pub view Legend() {
  <ul class="legend" aria-label="The lines in the tank">
    <Key label="Dawn"><path class="route" d="M 3 8 h 37"/></Key>
    <Key label="To food"><path class="to-food" d="M 2 8 h 38"/></Key>
    <Key label="Home"><path class="to-home" d="M 2 8 h 38"/></Key>
    <Key label="Fails"><Cross at={Vector { x: 32.0, y: 8.0 }}/></Key>
  </ul>
}

view Key(label: Str, children: view()) {
  <li>
    <svg viewBox="0 0 42 16" aria-hidden="true">children()</svg>
    {label}
  </li>
}

// The perch where a seahorse gives up, short of its partner, its food or its home.
fn stuck_at(day: Day, one: Seahorse, outing: Outing, habitat: Habitat) -> Point? {
  if day.dance is none { return outing.dawn.end() }
  if not outing.has_eaten and not habitat.feeders.is_empty() { return outing.noon.end() }
  if one.is_home() { none } else { one.perch }
}

fn arches(route: Route, height: F64) -> Text {
  var path = "M {Vector.of(route.start()).svg()}"
  for i in 1..route.stops.size {
    (from, to) = (Vector.of(route.stops[i - 1]), Vector.of(route.stops[i]))
    path.add(" Q {from.toward(to, 0.5).moved(0.0, -height).svg()} {to.svg()}")
  }

  path
}

const directions = 72

// The edge of the water that one swim can cover. It asks the real rule, so currents bend it.
fn reach_outline(habitat: Habitat, from: Point, reach: Reach) -> List<Vector> {
  List.filled_by(directions, direction => {
    angle = tau * F64(direction) / F64(directions)
    var near = 0, far = reach + max_flow + 1
    while far - near > 1 {
      middle = (near + far) / 2
      is_in_reach = step(from, angle, middle) is some(to) and habitat.can_swim(from, to, reach)
      if is_in_reach { near = middle } else { far = middle }
    }

    Vector.of(step(from, angle, near) else from)
  })
}

// This is none outside the tank.
fn step(from: Point, angle: F64, distance: Int) -> Point? {
  x = from.x + (F64(distance) * angle.cos()).round().to_int_clamped()
  y = from.y + (F64(distance) * angle.sin()).round().to_int_clamped()
  Point { x: try Across.of(x), y: try Down.of(y) }
}
