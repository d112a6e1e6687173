import ./layout { Kind }
import ./samples { solution }

fn left_alone(tank: Tank, layout: Layout) -> Season {
  Season(tank, List.filled(season_days, layout))
}

test "every tank's three stars can be earned with its own supplies" {
  tank = Tank.all[each(0..4)]
  for kind in Kind.all {
    expect solution(tank).of_kind(kind).size <= tank.supply(kind)
  }

  expect tank.stars(left_alone(tank, solution(tank)).young_born()) == 3
}

test "in a bare tank nobody meets, and no star is earned" {
  tank = Tank.all[each(0..4)]
  season = left_alone(tank, Layout {})
  expect season.is_over() and season.dances() == 0 and tank.stars(season.young_born()) == 0
}

test "the first clutch is lost without the early dances, and passed on with them" {
  bridge = solution(:first_light)
  late = Season(:first_light, List.filled(5, Layout {}) + [bridge, bridge])
  expect late.entries[6].days[0].night.were_eggs_dropped
  expect late.couples[0].cycle.pouch is none
  expect Season(:first_light, List.filled(7, bridge)).couples[0].cycle.pouch?.eggs == 120
}

test "the tide runs one way for a week, and then the other" {
  expect [1, 2, 4, 8, 11, 15].map(day => Tank.spring_tides.tide(day)) == [0, 18, 48, 0, -48, 0]
}
