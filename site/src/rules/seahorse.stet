// One seahorse: how far it can swim, and how it spends the day once dawn is over.
import ./point { Point }
import ./swimming { Habitat, Reach, Route }

pub const max_energy = 3
pub const reach_per_energy = 10

// A male swims this much less far when he's close to giving birth.
pub const heavy_penalty = 20

pub const feeding_range = 110
pub const swims_at_noon = 2
pub const swims_at_dusk = 4

pub type Energy = Int where 0 <= it <= max_energy
pub type Stroke = Int where 120 <= it <= 300

pub data Seahorse {
  name: Text,
  hue: Int,
  home: Point,
  // Its reach when it has no energy to spare.
  stroke: Stroke,
  perch: Point,
  energy: Energy = 2,
}

pub fn Seahorse.reach(self, is_heavy: Bool = false) -> Reach {
  @stroke + @energy * reach_per_energy - if is_heavy { heavy_penalty } else { 0 }
}

// A day's three journeys: to a partner, to food, and home.
pub data Outing { reach: Reach, dawn: Route, noon: Route, dusk: Route, has_eaten: Bool }

// The journeys join up, from `start` to `end`, and no swim in them is beyond the day's reach.
pub spec fn Outing.leads(self, start: Point, end: Point, habitat: Habitat) -> Bool {
  @dawn.start() == start
    and @noon.start() == @dawn.end()
    and @dusk.start() == @noon.end()
    and @dusk.end() == end
    and @dawn.is_swimmable(habitat, @reach)
    and @noon.is_swimmable(habitat, @reach)
    and @dusk.is_swimmable(habitat, @reach)
}

// Some feeder is within 11 cm.
spec fn is_fed_at(perch: Point, habitat: Habitat) -> Bool {
  any feeder in habitat.feeders { feeder.squared_distance(perch) <= 110 * 110 }
}

// The route has up to 2 swims toward the feeder that's nearest its start. It ends at the first
// perch that has food, and otherwise goes as far as it can.
spec fn is_search_for_food(route: Route, habitat: Habitat, reach: Reach) -> Bool {
  if habitat.feeders.is_empty() { return route.stops.size == 1 }
  from = route.start()
  route.stops.size - 1 <= 2
    and every i in 1..route.stops.size { not is_fed_at(route.stops[i - 1], habitat) }
    and any feeder in habitat.feeders {
      every other in habitat.feeders {
        feeder.squared_distance(from) <= other.squared_distance(from)
      }
        and route.heads_for(feeder, habitat, reach)
        and (is_fed_at(route.end(), habitat) or route.is_journey(feeder, 2, habitat, reach))
    }
}

// After the dawn it looks for food, eats if it has found some, and then has 4 swims to get home.
pub spec fn Outing.seeks_food_and_home(self, home: Point, habitat: Habitat) -> Bool {
  is_search_for_food(@noon, habitat, @reach)
    and @has_eaten == is_fed_at(@noon.end(), habitat)
    and @dusk.is_journey(home, 4, habitat, @reach)
}

// The day had both a meal and a night at home.
pub spec fn Outing.is_easy(self, home: Point) -> Bool { @has_eaten and @dusk.end() == home }

// Only its perch and its energy have changed. An easy day adds one to that, and any other takes
// one.
pub spec fn Seahorse.is_after(self, before: Seahorse, outing: Outing) -> Bool {
  self == Seahorse { ..before, perch: outing.dusk.end(), energy: @energy }
    and @energy == (before.energy + if outing.is_easy(before.home) { 1 } else { -1 }).clamp(0, 3)
}

// Goes on from where `dawn` ended. A day with both a meal and a night at home adds energy, and any
// other day costs some.
pub fn Seahorse.finish_day(edit self, dawn: Route, habitat: Habitat, reach: Reach) -> Outing {
  claim result.dawn == dawn and result.reach == reach
  claim if dawn.is_swimmable(habitat, reach) { result.leads(dawn.start(), @perch, habitat) }
  claim result.seeks_food_and_home(@home, habitat) and @is_after(old self, result)

  noon = forage(dawn.end(), habitat, reach)
  dusk = habitat.travel(noon.end(), @home, reach, swims_at_dusk)
  has_eaten = has_food(noon.end(), habitat)
  @perch = dusk.end()
  @energy = if has_eaten and @is_home() {
    min(@energy + 1, max_energy)
  } else {
    max(@energy - 1, 0)
  }

  Outing { reach, dawn, noon, dusk, has_eaten }
}

pub fn Seahorse.is_home(self) -> Bool { @perch == @home }

fn has_food(perch: Point, habitat: Habitat) -> Bool {
  claim result == is_fed_at(perch, habitat)

  habitat.feeders.any(feeder => feeder.is_within(feeding_range, perch))
}

// Heads for the nearest feeder, and stops at the first perch that its food reaches.
fn forage(from: Point, habitat: Habitat, reach: Reach) -> Route {
  claim result.start() == from and result.is_swimmable(habitat, reach)
  claim is_search_for_food(result, habitat, reach)

  var route = Route(from)
  feeder = habitat.nearest_feeder(from) else return route
  for turn in 0..swims_at_noon {
    invariant route.swims() <= turn and route.heads_for(feeder, habitat, reach)

    // It has swum on only from perches that had no food.
    invariant every i in 1..route.stops.size { not is_fed_at(route.stops[i - 1], habitat) }
    invariant route.swims() == turn
      or is_fed_at(route.end(), habitat)
      or habitat.is_dead_end(route.end(), feeder, reach)

    if not has_food(route.end(), habitat) { route.swim_toward(feeder, habitat, reach) }
  }

  route
}
