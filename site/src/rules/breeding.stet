// A couple's two clocks: her eggs, and his pouch. Both count hours from the latest dawn.

pub const hours_a_day = 24

// Ripe eggs last for two dawns, and she lets them go on the third.
pub const hours_eggs_keep = 48

pub type Hours = Int where 1 <= it <= 1000
pub type Eggs = Int where 0 <= it <= 1000

// How long she takes over a clutch, and he over a brood, when neither adjusts.
pub data Pace { egg_hours: Hours, brood_hours: Hours }

pub data Brood { eggs: Eggs, living: Eggs, due_in: Hours } where living <= eggs
pub data Birth { young: Eggs, eggs: Eggs } where young <= eggs

pub type Cycle {
  pub readonly pace: Pace,
  // This is zero or less while her eggs are ripe.
  pub readonly ripe_in: Int,
  pub readonly pouch: Brood?,
  pub readonly eggs_received: Int,
  pub readonly young_born: Int = 0,
  pub readonly young_lost: Int = 0,
} where -hours_eggs_keep < ripe_in <= 1000
  // Every egg that he has received is born, lost, or still in his pouch.
  claim 0 <= @young_born and 0 <= @young_lost
  claim @young_born + @young_lost + (@pouch?.living else 0) == @eggs_received

// A season opens with her partway through a clutch, and him carrying the one before.
pub fn Cycle.new(pace: Pace, ripe_in: Hours, due_in: Hours, eggs: Eggs) -> Cycle {
  Cycle { pace, ripe_in, pouch: Brood { eggs, living: eggs, due_in }, eggs_received: eggs }
}

pub fn Cycle.is_ripe(self) -> Bool { @ripe_in <= 0 }
pub fn Cycle.free_in(self) -> Int { @pouch?.due_in else 0 }

// She'll let her eggs go at the next dawn, whatever happens.
pub fn Cycle.are_eggs_expiring(self) -> Bool { @ripe_in - hours_a_day <= -hours_eggs_keep }

// How many hours her eggs would wait for his pouch. It's negative if his pouch would do the
// waiting.
pub fn Cycle.lead(self) -> Int {
  claim result.abs() == @clocks().hours_apart()
  claim (result > 0) == @clocks().is_she_ahead()

  @free_in() - max(@ripe_in, 0)
}

// The two clocks by themselves, for the claims about timing. His is at zero while his pouch is
// empty.
pub spec data Clocks { hers: Int, his: Int }

pub spec fn Cycle.clocks(self) -> Clocks { Clocks { hers: @ripe_in, his: @pouch?.due_in else 0 } }

// The clocks at the next dawn, with neither hurried or held back. Hers starts afresh if her eggs
// have been ripe for two dawns.
pub spec fn Cycle.clocks_tomorrow(self) -> Clocks {
  today = @clocks()
  Clocks {
    hers: if today.hers <= -24 { @pace.egg_hours } else { today.hers - 24 },
    his: max(today.his - 24, 0),
  }
}

pub spec fn Clocks.are_both_ready(self) -> Bool { @hers <= 0 and @his == 0 }
pub spec fn Clocks.is_she_ahead(self) -> Bool { max(@hers, 0) < @his }
pub spec fn Clocks.hours_apart(self) -> Int { (@his - max(@hers, 0)).abs() }

// Each has moved toward the other by as many of its `hours` as are any use. While both are at work
// they move alike, and otherwise only the one who isn't ready moves, to within an hour.
pub spec fn Clocks.are_adjusted(self, before: Clocks, hours: Int) -> Bool {
  apart = before.hours_apart()
  if before.his == 0 {
    return self == Clocks { hers: max(before.hers - hours, 1), his: 0 }
  }

  if before.hers <= 0 {
    return self == Clocks { hers: before.hers, his: max(before.his - hours, 1) }
  }

  @hers + @his == before.hers + before.his
    and @hours_apart() == max(apart - 2 * hours, apart % 2)
    and (@hours_apart() == 0 or @is_she_ahead() == before.is_she_ahead())
}

// These two go from 0 to 1, and are only for drawing.
pub fn Cycle.ripeness(self) -> F64 { share_done(@ripe_in, @pace.egg_hours) }

pub fn Cycle.gestation(self) -> F64 {
  if @pouch is some(brood) { share_done(brood.due_in, @pace.brood_hours) } else { 0.0 }
}

fn share_done(left: Int, whole: Hours) -> F64 { (1.0 - F64(left) / F64(whole)).clamp(0.0, 1.0) }

// What happened between one dawn and the next.
pub data Night { birth: Birth?, were_eggs_dropped: Bool }

pub fn Cycle.pass_night(edit self) -> Night {
  claim @clocks() == old @clocks_tomorrow()
  claim @eggs_received == old @eggs_received
  claim @young_born == old @young_born + (result.birth?.young else 0)
  claim (result.birth is not none) == (old @pouch is not none and @pouch is none)
  claim if result.birth is some(birth) {
    birth.eggs == (old @pouch)?.eggs and birth.young <= birth.eggs
  }

  were_eggs_dropped = @are_eggs_expiring()
  @ripe_in = if were_eggs_dropped { @pace.egg_hours } else { @ripe_in - hours_a_day }
  Night { birth: @carry_brood(), were_eggs_dropped }
}

fn Cycle.carry_brood(edit self) -> Birth? {
  brood = try @pouch
  if brood.due_in > hours_a_day {
    @pouch = Brood { ..brood, due_in: brood.due_in - hours_a_day }
    return none
  }

  @young_born += brood.living
  @pouch = none
  Birth { young: brood.living, eggs: brood.eggs }
}

// What came of a dance. In an adjustment, a positive number of hours is a delay.
pub type Exchange = eggs_passed(eggs: Eggs) | adjusted(her_hours: Int, his_hours: Int)

// She passes him her `clutch` if both are ready. Otherwise each moves by up to `max_hours`.
pub fn Cycle.meet(edit self, clutch: Eggs, max_hours: Size) -> Exchange {
  claim (result is :eggs_passed(_)) == (old @is_ripe() and old @pouch is none)
  claim @young_born == old @young_born
  claim match result {
    :eggs_passed(eggs) =>
      eggs == clutch and @pouch?.eggs == clutch and @eggs_received == old @eggs_received + clutch
    :adjusted(hers, his) => @ripe_in == old @ripe_in + hers
      and @free_in() == old @free_in() + his
      and max(hers.abs(), his.abs()) <= max_hours
      and @eggs_received == old @eggs_received
  }

  // A dance never costs him a brood, and never leaves the two further out of step.
  claim if old @pouch is some(brood) { @pouch?.living == brood.living }
  claim if result is :adjusted(_, _) { @lead().abs() <= old @lead().abs() }

  // And it does bring them closer, unless they're within an hour already.
  claim if max_hours > 0 and old @lead().abs() > 1 { @lead().abs() < old @lead().abs() }
  claim if result is :adjusted(_, _) { @clocks().are_adjusted(old @clocks(), max_hours) }

  if @is_ripe() and @pouch is none {
    @eggs_received += clutch
    @pouch = Brood { eggs: clutch, living: clutch, due_in: @pace.brood_hours }
    @ripe_in = @pace.egg_hours
    return :eggs_passed(clutch)
  }

  (hers, his) = @adjustment(max_hours)
  @ripe_in += hers
  if @pouch is some(brood) { @pouch = Brood { ..brood, due_in: brood.due_in + his } }
  :adjusted(hers, his)
}

// They meet halfway. If one is ready already, the other hurries, but can't be done before tomorrow.
fn Cycle.adjustment(self, max_hours: Size) -> (Int, Int) {
  if @pouch is none { return (-min(max_hours, @ripe_in - 1), 0) }
  if @is_ripe() { return (0, -min(max_hours, @free_in() - 1)) }
  hours = (@lead() / 2).clamp(-max_hours, max_hours)
  (hours, -hours)
}

// A brood loses a tenth of its young, rounded up, on each of their father's hard days. This returns
// how many that is.
pub fn Cycle.neglect_brood(edit self) -> ignorable Eggs {
  claim @ripe_in == old @ripe_in and @free_in() == old @free_in()
  claim @young_lost == old @young_lost + result

  brood = @pouch else return 0
  living = brood.living * 9 / 10
  lost = brood.living - living
  @young_lost += lost
  @pouch = Brood { ..brood, living }
  lost
}
