// A day in the life of a couple. This is where swimming, dancing and breeding come together.
import ./breeding { Clocks, Cycle, Eggs, Exchange, Night }
import ./dance
import ./point { Point }
import ./seahorse { Outing, Seahorse }
import ./swimming { Habitat, Reach, Route }

pub const swims_at_dawn = 3

// Partners who end the dawn this close have had a near miss.
pub const near_miss_range = 250

// He's heavy when the birth is this many hours away, or fewer.
pub const heavy_hours = 72

pub data Couple { her: Seahorse, him: Seahorse, cycle: Cycle, familiarity: Size = 0 }

pub data Dance { familiarity: Size, exchange: Exchange }

// All that happened to a couple in one day, and how it left them.
pub data Day {
  night: Night,
  is_he_heavy: Bool,
  her: Outing,
  him: Outing,
  dance: Dance?,
  young_lost: Eggs,
  after: Couple,
}

pub spec fn Day.eggs_passed(self) -> Int? {
  if @dance?.exchange is some(:eggs_passed(eggs)) { Int(eggs) } else { none }
}

pub fn Day.passes_eggs(self) -> Bool {
  claim result == (@eggs_passed() is not none)

  @dance?.exchange is some(:eggs_passed(_))
}

pub type Meeting = danced | near_miss | apart

pub fn Day.meeting(self) -> Meeting {
  // A near miss is a dawn that ends with no dance, and with partners within 25 cm.
  spec are_close = @her.dawn.end().squared_distance(@him.dawn.end()) <= 250 * 250
  claim (result == :danced) == (@dance is not none)
  claim (result == :near_miss) == (@dance is none and are_close)

  if @dance is not none { return :danced }
  if @her.dawn.end().is_within(near_miss_range, @him.dawn.end()) { :near_miss } else { :apart }
}

pub fn Day.gap_in_centimeters(self) -> Int { @her.dawn.end().centimeters_to(@him.dawn.end()) }

// A well-fed female lays more.
pub fn Couple.clutch(self) -> Eggs { 60 + 20 * @her.energy }

pub fn Couple.live_day(self, habitat: Habitat) -> Day {
  // They dance if, and only if, their own swimming has brought them to the same perch.
  spec have_met = result.her.dawn.end() == result.him.dawn.end()
  claim (result.dance is not none) == have_met
  claim result.after.familiarity == @familiarity + if have_met { 1 } else { 0 }
  claim if result.dance is some(danced) { danced.familiarity == @familiarity }

  // Without a meeting, nobody's timing is adjusted.
  spec at_dawn = @cycle.clocks_tomorrow()
  spec clocks = result.after.cycle.clocks()
  claim if not have_met { clocks == at_dawn }
  claim result.after.cycle.pace == @cycle.pace
  claim result.night.were_eggs_dropped == (@cycle.ripe_in <= -24)

  // Each minute of a dance lets each move by an hour, and the day reports what they did move by.
  claim if result.dance?.exchange is some(:adjusted(hers, his)) {
    clocks.are_adjusted(at_dawn, dance.minutes(@familiarity))
      and clocks == Clocks { hers: at_dawn.hers + hers, his: at_dawn.his + his }
  }

  // That never leaves them further out of step, and brings them closer unless they're within an
  // hour.
  claim if result.dance?.exchange is some(:adjusted(_, _)) {
    clocks.hours_apart() <= at_dawn.hours_apart()
      and (clocks.hours_apart() < at_dawn.hours_apart() or at_dawn.hours_apart() <= 1)
  }

  // He receives eggs only at a meeting, and only if his last brood has been born by that dawn.
  claim if result.after.cycle.eggs_received != @cycle.eggs_received {
    have_met and (@cycle.pouch is none or result.night.birth is not none)
  }

  // They pass exactly when they're ripe at a meeting and his pouch is free, and both then start
  // afresh. Each step of her energy adds 20 to the clutch.
  spec passed = result.eggs_passed()
  claim (passed is not none) == (have_met and at_dawn.are_both_ready())
  claim if passed is some(eggs) {
    eggs == 60 + 20 * @her.energy
      and clocks == Clocks { hers: @cycle.pace.egg_hours, his: @cycle.pace.brood_hours }
  }

  // The totals change only by what the day reports.
  claim result.after.cycle.eggs_received == @cycle.eggs_received + (passed else 0)
  claim result.after.cycle.young_born == @cycle.young_born + (result.night.birth?.young else 0)

  // A brood is born when it's due, with all its living young, who never outnumber its eggs.
  claim (result.night.birth is not none) == (0 < @cycle.clocks().his <= 24)
  claim if result.night.birth is some(birth) {
    birth.eggs == @cycle.pouch?.eggs
      and birth.young == @cycle.pouch?.living
      and birth.young <= birth.eggs
  }

  // A pouch keeps its own eggs, and loses young only on a hard day, when a tenth are lost.
  claim if result.after.cycle.pouch is some(brood) {
    living = passed else @cycle.pouch?.living else 0
    brood.eggs == (passed else @cycle.pouch?.eggs else 0)
      and brood.living
        == if result.him.is_easy(@him.home) { living } else { living - living.ceil_div(10) }
  }

  // The day reports every one that leaves his pouch, as born or as lost.
  claim result.after.cycle.young_lost == @cycle.young_lost + result.young_lost
  claim (@cycle.pouch?.living else 0) + (passed else 0)
    == (result.night.birth?.young else 0)
      + result.young_lost
      + (result.after.cycle.pouch?.living else 0)

  // Neither gets anywhere except by swims that are within its own reach.
  claim result.her.leads(@her.perch, result.after.her.perch, habitat)
  claim result.him.leads(@him.perch, result.after.him.perch, habitat)

  // Each step of energy adds a centimeter of reach, and he loses two in his last three days.
  claim result.is_he_heavy == (0 < at_dawn.his <= 72)
  claim result.her.reach == @her.stroke + 10 * @her.energy
  claim result.him.reach == @him.stroke + 10 * @him.energy - if result.is_he_heavy { 20 } else { 0 }

  // At dawn they take 3 turns each, and every swim takes the perch that's nearest the partner.
  claim (result.her.dawn.stops, result.him.dawn.stops)
    == @stops_after(3, habitat, result.her.reach, result.him.reach)
  claim result.her.dawn.chases(result.him.dawn, habitat, result.her.reach)
  claim result.him.dawn.chases(result.her.dawn, habitat, result.him.reach)

  // Each goes on to food and then home, and is the stronger or the weaker for how that went.
  claim result.her.seeks_food_and_home(@her.home, habitat)
  claim result.him.seeks_food_and_home(@him.home, habitat)
  claim result.after.her.is_after(@her, result.her) and result.after.him.is_after(@him, result.him)

  var couple = self
  night = couple.cycle.pass_night()
  is_he_heavy = 0 < couple.cycle.free_in() <= heavy_hours
  (her_reach, his_reach) = (@her.reach(), @him.reach(is_heavy: is_he_heavy))
  (her_dawn, his_dawn) = @seek_each_other(habitat, her_reach, his_reach)
  dance = if her_dawn.end() == his_dawn.end() { some(couple.dance_together()) } else { none }

  her = couple.her.finish_day(her_dawn, habitat, her_reach)
  him = couple.him.finish_day(his_dawn, habitat, his_reach)
  young_lost = if him.has_eaten and couple.him.is_home() { 0 } else { couple.cycle.neglect_brood() }
  Day { night, is_he_heavy, her, him, dance, young_lost, after: couple }
}

// The perches that she and he have been on, once each has had this many turns. She goes first, and
// each heads for where the other is at that moment.
spec fn Couple.stops_after(
  self,
  turns: Int,
  habitat: Habitat,
  hers: Reach,
  his: Reach,
) -> ([Point], [Point]) {
  claim result.0.size >= 1 and result.1.size >= 1

  if turns <= 0 { return ([@her.perch], [@him.perch]) }
  (her_stops, his_stops) = @stops_after(turns - 1, habitat, hers, his)
  her_next = after_turn(her_stops, his_stops, habitat, hers)
  (her_next, after_turn(his_stops, her_next, habitat, his))
}

spec fn after_turn(own: [Point], partner: [Point], habitat: Habitat, reach: Reach) -> [Point] {
  require own.size >= 1 and partner.size >= 1

  match habitat.next_perch(own[own.size - 1], partner[partner.size - 1], reach) {
    some(perch) => own + [perch]
    none => own
  }
}

// They take turns, so that they can't swim past each other.
fn Couple.seek_each_other(self, habitat: Habitat, hers: Reach, his: Reach) -> (Route, Route) {
  claim result.0.start() == @her.perch and result.0.is_swimmable(habitat, hers)
  claim result.1.start() == @him.perch and result.1.is_swimmable(habitat, his)
  claim (result.0.stops, result.1.stops) == @stops_after(3, habitat, hers, his)
  claim result.0.chases(result.1, habitat, hers) and result.1.chases(result.0, habitat, his)

  var her_route = Route(@her.perch), his_route = Route(@him.perch)
  for _ in 0..swims_at_dawn {
    her_route.swim_toward(his_route.end(), habitat, hers)
    his_route.swim_toward(her_route.end(), habitat, his)
  }

  (her_route, his_route)
}

// Each minute of dancing lets each partner move its timing by an hour.
fn Couple.dance_together(edit self) -> Dance {
  familiarity = @familiarity
  @familiarity += 1
  Dance { familiarity, exchange: @cycle.meet(@clutch(), dance.minutes(familiarity)) }
}
