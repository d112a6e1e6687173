// How a seahorse gets about: by short swims, each from one perch to another.
import ./point { Point }
import ./water { Flow, Water }

// How far a seahorse can go in one swim through still water.
pub type Reach = Int where 0 <= it <= 1000

// The tank as the seahorses find it on one day.
pub data Habitat { perches: List<Point>, feeders: List<Point> = [], water: Water = Water {} }

pub fn Habitat.nearest_feeder(self, from: Point) -> Point? {
  @feeders.min_by(place => place.squared_distance(from))
}

// The water carries a swimmer sideways by `drift`, and it has to cover the rest by itself.
pub fn can_cover(from: Point, to: Point, drift: Flow, reach: Reach) -> Bool {
  // Nobody gains more than their reach, less the current that's against them.
  claim if result and to.x > from.x and drift <= 0 { to.x - from.x <= reach - drift.abs() }
  claim if result and to.x < from.x and drift >= 0 { from.x - to.x <= reach - drift }
  claim if result { (to.y - from.y).abs() <= reach }
  claim if drift == 0 { result == from.is_within(reach, to) }

  across = to.x - from.x - drift
  down = to.y - from.y
  across * across + down * down <= reach * reach
}

// Everywhere between the two places, at least this much water runs against a swim across the tank.
pub spec fn Habitat.opposes(self, from: Point, to: Point, against: Int) -> Bool {
  from.x != to.x and every place: Point {
    if place.is_between(from, to) {
      if to.x > from.x {
        @water.flow_at(place) <= -against
      } else {
        @water.flow_at(place) >= against
      }
    }
  }
}

pub fn Habitat.can_swim(self, from: Point, to: Point, reach: Reach) -> Bool {
  // It can get to just those places that are within its reach of where the water would leave it.
  spec sideways = to.x - (from.x + @water.drift(from, to))
  claim result == (sideways * sideways + (to.y - from.y) * (to.y - from.y) <= reach * reach)

  // A current that's against a swimmer all the way always comes off what it can gain.
  claim every against in 0..=90 {
    if result and @opposes(from, to, against) { (to.x - from.x).abs() <= reach - against }
  }

  can_cover(from, to, @water.drift(from, to), reach)
}

// Of the perches within reach of `from`, none is nearer to `goal` than `to` is.
pub spec fn Habitat.has_none_nearer(
  self,
  from: Point,
  to: Point,
  goal: Point,
  reach: Reach,
) -> Bool {
  every perch in @perches {
    if @can_swim(from, perch, reach) { to.squared_distance(goal) <= perch.squared_distance(goal) }
  }
}

// The swim is to a perch within reach, gets nearer to `goal`, and couldn't have got any nearer.
pub spec fn Habitat.is_best_swim(self, from: Point, to: Point, goal: Point, reach: Reach) -> Bool {
  @perches.has(to)
    and @can_swim(from, to, reach)
    and to.squared_distance(goal) < from.squared_distance(goal)
    and @has_none_nearer(from, to, goal, reach)
}

// No perch within reach is any nearer to `goal`.
pub spec fn Habitat.is_dead_end(self, at: Point, goal: Point, reach: Reach) -> Bool {
  @has_none_nearer(at, at, goal, reach)
}

// Chooses the perch within reach that's nearest to `goal`, or none if no perch is an improvement.
pub fn Habitat.next_perch(self, from: Point, goal: Point, reach: Reach) -> Point? {
  claim match result {
    some(chosen) => @is_best_swim(from, chosen, goal, reach)
    none => @is_dead_end(from, goal, reach)
  }

  var best: Point? = none
  for perch in @perches {
    is_nearer = perch.squared_distance(goal) < (best else from).squared_distance(goal)
    if is_nearer and @can_swim(from, perch, reach) { best = perch }
  }

  best
}

// Where a seahorse began, and then each perch that it swam to.
pub type Route { pub readonly stops: List<Point> } where stops.size >= 1

pub fn Route.new(start: Point) -> Route { Route { stops: [start] } }

pub fn Route.start(self) -> Point {
  claim result == @stops.first()

  @stops[0]
}

pub fn Route.end(self) -> Point {
  claim result == @stops.last()

  @stops[@stops.size - 1]
}

pub fn Route.swims(self) -> Int { @stops.size - 1 }

// Every swim ends at a perch, and is one that this reach allows in this water.
pub spec fn Route.is_swimmable(self, habitat: Habitat, reach: Reach) -> Bool {
  every i in 1..@stops.size {
    habitat.perches.has(@stops[i]) and habitat.can_swim(@stops[i - 1], @stops[i], reach)
  }
}

// Every swim takes the perch within reach that's nearest to `goal`.
pub spec fn Route.heads_for(self, goal: Point, habitat: Habitat, reach: Reach) -> Bool {
  every i in 1..@stops.size { habitat.is_best_swim(@stops[i - 1], @stops[i], goal, reach) }
}

// Every swim takes the perch within reach that's nearest to one that `other` has been on.
pub spec fn Route.chases(self, other: Route, habitat: Habitat, reach: Reach) -> Bool {
  every i in 1..@stops.size {
    any goal in other.stops { habitat.is_best_swim(@stops[i - 1], @stops[i], goal, reach) }
  }
}

// It heads for `goal`, and stops only when it has had all its `swims` or can get no nearer.
pub spec fn Route.is_journey(
  self,
  goal: Point,
  swims: Int,
  habitat: Habitat,
  reach: Reach,
) -> Bool {
  @heads_for(goal, habitat, reach)
    and @stops.size - 1 <= swims
    and (@stops.size - 1 == swims or habitat.is_dead_end(@end(), goal, reach))
}

// Adds one swim toward `goal`, if there's a perch to swim to.
pub fn Route.swim_toward(edit self, goal: Point, habitat: Habitat, reach: Reach) {
  claim @start() == old @start()
  claim @end() == (habitat.next_perch(old @end(), goal, reach) else old @end())
  claim if old @is_swimmable(habitat, reach) { @is_swimmable(habitat, reach) }

  if habitat.next_perch(@end(), goal, reach) is some(perch) { @stops.push(perch) }
}

// Heads for a place that stays still, in at most `swims` swims.
pub fn Habitat.travel(self, from: Point, goal: Point, reach: Reach, swims: Size) -> Route {
  claim result.start() == from and result.is_swimmable(self, reach)
  claim result.is_journey(goal, swims, self, reach)

  var route = Route(from)
  for _ in 0..swims { route.swim_toward(goal, self, reach) }

  route
}
