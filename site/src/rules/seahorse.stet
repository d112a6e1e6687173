// One seahorse: how far it can swim, and how it spends the day once dawn is over.
import ./point { Point }
import ./swimming { Habitat, Reach, Route }

pub const max_energy = 3
pub const reach_per_energy = 10

// A male swims this much less far when he's close to giving birth.
pub const heavy_penalty = 20

pub const feeding_range = 110
pub const swims_at_noon = 2
pub const swims_at_dusk = 4

pub type Energy = Int where 0 <= it <= max_energy
pub type Stroke = Int where 120 <= it <= 300

pub data Seahorse {
  name: Text,
  hue: Int,
  home: Point,
  // Its reach when it has no energy to spare.
  stroke: Stroke,
  perch: Point,
  energy: Energy = 2,
}

pub fn Seahorse.reach(self, is_heavy: Bool = false) -> Reach {
  @stroke + @energy * reach_per_energy - if is_heavy { heavy_penalty } else { 0 }
}

// A day's three journeys: to a partner, to food, and home.
pub data Outing { reach: Reach, dawn: Route, noon: Route, dusk: Route, has_eaten: Bool }

// The journeys join up, from `start` to `end`, and no swim in them is beyond the day's reach.
pub spec fn Outing.leads(self, start: Point, end: Point, habitat: Habitat) -> Bool {
  @dawn.start() == start
    and @noon.start() == @dawn.end()
    and @dusk.start() == @noon.end()
    and @dusk.end() == end
    and @dawn.is_swimmable(habitat, @reach)
    and @noon.is_swimmable(habitat, @reach)
    and @dusk.is_swimmable(habitat, @reach)
}

// Goes on from where `dawn` ended. A day with both a meal and a night at home adds energy, and any
// other day costs some.
pub fn Seahorse.finish_day(edit self, dawn: Route, habitat: Habitat, reach: Reach) -> Outing {
  claim result.dawn == dawn and result.reach == reach
  claim if dawn.is_swimmable(habitat, reach) { result.leads(dawn.start(), @perch, habitat) }

  noon = forage(dawn.end(), habitat, reach)
  dusk = habitat.travel(noon.end(), @home, reach, swims_at_dusk)
  has_eaten = has_food(noon.end(), habitat)
  @perch = dusk.end()
  @energy = if has_eaten and @is_home() {
    min(@energy + 1, max_energy)
  } else {
    max(@energy - 1, 0)
  }

  Outing { reach, dawn, noon, dusk, has_eaten }
}

pub fn Seahorse.is_home(self) -> Bool { @perch == @home }

fn has_food(perch: Point, habitat: Habitat) -> Bool {
  habitat.feeders.any(feeder => feeder.is_within(feeding_range, perch))
}

// Heads for the nearest feeder, and stops at the first perch that its food reaches.
fn forage(from: Point, habitat: Habitat, reach: Reach) -> Route {
  claim result.start() == from and result.is_swimmable(habitat, reach)

  var route = Route(from)
  feeder = habitat.feeders.min_by(place => place.squared_distance(from)) else return route
  for _ in 0..swims_at_noon {
    if not has_food(route.end(), habitat) { route.swim_toward(feeder, habitat, reach) }
  }

  route
}
