const pace = Pace { egg_hours: 168, brood_hours: 240 }

test "the young are born at the first dawn after they're due" {
  var cycle = Cycle(pace, 100, 25, 60)
  expect cycle.pass_night().birth is none
  expect cycle.pass_night().birth == Birth { young: 60, eggs: 60 }
  expect cycle.pouch is none and cycle.young_born == 60
  expect cycle.pass_night().birth is none
}

test "ripe eggs last for two dawns" {
  var cycle = Cycle(pace, each(1, 24), 500, 60)
  for _ in 0..2 {
    expect not cycle.pass_night().were_eggs_dropped and cycle.is_ripe()
  }

  expect cycle.pass_night().were_eggs_dropped and cycle.ripe_in == 168
}

test "whoever is ahead slows down, and the other hurries" {
  var early = Cycle(pace, 100, 160, 60), late = Cycle(pace, 160, 100, 60)
  expect early.meet(90, 5) == :adjusted(5, -5) and (early.ripe_in, early.free_in()) == (105, 155)
  expect late.meet(90, 5) == :adjusted(-5, 5) and (late.ripe_in, late.free_in()) == (155, 105)
}

test "they stop adjusting where they meet" {
  var cycle = Cycle(pace, 100, 104, 60)
  expect cycle.meet(90, 9) == :adjusted(2, -2)
  expect cycle.meet(90, 9) == :adjusted(0, 0)
}

test "ripe eggs wait for a full pouch to empty" {
  var cycle = Cycle(pace, 24, 30, 60)
  _ = cycle.pass_night()
  expect cycle.meet(90, 9) == :adjusted(0, -5) and cycle.pouch?.eggs == 60
  _ = cycle.pass_night()
  expect cycle.meet(90, 9) == :eggs_passed(90)
  expect (cycle.ripe_in, cycle.free_in(), cycle.eggs_received) == (168, 240, 150)
}

test "an empty pouch waits for her eggs to ripen" {
  var cycle = Cycle(pace, 100, 24, 60)
  _ = cycle.pass_night()
  expect cycle.meet(90, 9) == :adjusted(-9, 0) and cycle.pouch is none
}

test "a neglected brood is smaller" {
  var cycle = Cycle(pace, 100, 24, 60)
  cycle.neglect_brood()
  cycle.neglect_brood()
  expect cycle.pass_night().birth == Birth { young: 48, eggs: 60 }
}
