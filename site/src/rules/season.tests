import ./layout { Kind, Piece, nearest_spot }
import ./point { Point }
import ./seahorse { Outing }
import ./samples { eventful, solution }

fn played_out(tank: Tank, layout: Layout) -> Season {
  Season(tank, List.filled(season_days, layout))
}

test "every tank's three stars can be earned with its own supplies" {
  tank = Tank.all[each(0..4)]
  for kind in Kind.all {
    expect solution(tank).of_kind(kind).size <= tank.supply(kind)
  }

  expect tank.stars(played_out(tank, solution(tank)).young_born()) == 3
}

test "in a bare tank nobody meets, and no star is earned" {
  tank = Tank.all[each(0..4)]
  season = played_out(tank, Layout())
  expect season.is_over() and season.dances() == 0 and tank.stars(season.young_born()) == 0
}

test "the first clutch is lost without the early dances, and passed on with them" {
  bridge = solution(:first_light)
  late = Season(:first_light, List.filled(5, Layout()) + [bridge, bridge])
  expect late.entries[6].days[0].night.were_eggs_dropped
  expect late.couples[0].cycle.pouch is none
  expect Season(:first_light, List.filled(7, bridge)).couples[0].cycle.pouch?.eggs == 120
}

test "the tide runs one way for a week, and then the other" {
  expect [1, 2, 4, 8, 11, 15].map(day => Tank.spring_tides.tide(day)) == [0, 18, 48, 0, -48, 0]
  for tank in Tank.all {
    for day in 1..=21 { expect tank.tide(day + 7) == -tank.tide(day) }
  }
}

test "a star takes 100 young for each couple" {
  tank = Tank.all[each(0..4)]
  for stars in 1..=3 {
    young = 100 * stars * tank.couples().size
    expect tank.stars(young - 1) == stars - 1 and tank.stars(young) == stars
  }
}

test "the tanks' own streams leave no way around the outflow, and run both ways in the lagoon" {
  outflow = Tank.outflow.habitat(Layout(), 1).water
  for y in 170..=420 { expect outflow.flow_at(Point { x: 500, y }) == 90 }

  lagoon = Tank.lagoon.habitat(Layout(), 1).water
  expect lagoon.flow_at(Point { x: 330, y: 170 }) == 50
  expect lagoon.flow_at(Point { x: 670, y: 390 }) == -50
}

// Only layouts are saved, so a change that moves these figures also changes people's saved seasons.
// They're a record of what the rules gave, and weren't worked out by hand.
test "saved seasons come out as they did" {
  outcomes = Tank.all.map(tank => {
    season = Season(tank, eventful(tank))
    outings = season.entries.flat_map(entry => entry.days.flat_map(day => [day.her, day.him]))
    swims = outings.sum(outing => outing.dawn.swims() + outing.noon.swims() + outing.dusk.swims())
    (season.young_born(), season.dances(), swims)
  })

  expect outcomes == [(48, 3, 60), (43, 3, 80), (339, 44, 507), (730, 73, 790)]
}

// The push on a swim, worked out apart from the rules: in floats, and from many more samples.
fn plain_drift(habitat: Habitat, from: Point, to: Point) -> F64 {
  flows = List.filled_by(64, sample => {
    share = (F64(sample) + 0.5) / 64.0
    (x, y) = (F64(from.x) + F64(to.x - from.x) * share, F64(from.y) + F64(to.y - from.y) * share)
    streams = habitat.water.streams.filter(stream => {
      (x - F64(stream.center.x)).abs() <= 150.0 and (y - F64(stream.center.y)).abs() <= 65.0
    })

    (habitat.water.tide + streams.sum(stream => Int(stream.flow))).clamp(-90, 90)
  })

  F64(flows.sum()) / 64.0
}

// The rules sample a swim 8 times, so they can misplace a stream's edge by a sixteenth of the swim.
fn sampling_error(habitat: Habitat) -> F64 {
  1.0 + F64(habitat.water.streams.sum(stream => Int(stream.flow).abs())) / 8.0
}

fn expect_honest_swims(outing: Outing, habitat: Habitat) {
  for stops in [outing.dawn.stops, outing.noon.stops, outing.dusk.stops] {
    for i in 1..stops.size {
      (from, to) = (stops[i - 1], stops[i])
      swum = (F64(to.x - from.x) - plain_drift(habitat, from, to)).hypot(F64(to.y - from.y))
      expect swum <= F64(outing.reach) + sampling_error(habitat)
    }
  }
}

data Jolt { piece: u8, right: i8, down: i8 }

// Each day knocks one piece of a good layout aside, which gives a mix of meetings and misses.
test "whole seasons keep the rules, as the keeper moves things" (tank: Tank, jolts: [Jolt; 28]) {
  layouts = jolts.map(jolt => {
    var layout = solution(tank)
    piece = layout.pieces[Int(jolt.piece) % layout.pieces.size]
    layout.put(Piece { ..piece, at: nearest_spot(piece.at.x + jolt.right, piece.at.y + jolt.down) })
    layout
  })

  season = Season(tank, layouts)
  for position, first in tank.couples() {
    var before = first, eggs = 60, young = 0, lost = 0, is_carrying = true
    for entry in season.entries {
      day = entry.days[position]
      expect day.her.dawn.start() == before.her.perch and day.him.dawn.start() == before.him.perch
      expect_honest_swims(day.her, entry.habitat)
      expect_honest_swims(day.him, entry.habitat)
      if day.dance is none and day.after.cycle.pouch is not none {
        expect day.after.cycle.free_in() == before.cycle.free_in() - 24
      }

      if day.night.birth is some(birth) { (young, is_carrying) = (young + birth.young, false) }
      if day.dance?.exchange is some(:eggs_passed(clutch)) {
        expect not is_carrying
        (eggs, is_carrying) = (eggs + clutch, true)
      }

      lost += day.young_lost
      expect young <= eggs and young + lost + (day.after.cycle.pouch?.living else 0) == eggs
      before = day.after
    }

    expect season.couples[position].cycle.young_born == young
  }
}

test "from any day of a season, the outlook is the season that's then played" {
  tank = Tank.all[each(0..4)]
  for gone in 0..=season_days {
    past = eventful(tank)[..gone]
    played = Season(tank, past + List.filled(season_days - gone, solution(tank)))
    expect Season(tank, past).left_alone(solution(tank)) == played
  }
}
