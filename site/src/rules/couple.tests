import ./breeding { Pace }
import ./point { Point }
import ./water { Water }

fn at(x: Int, y: Int = 300) -> Point { Point { x, y } }

// Each has a reach of 150 on the first day, and they live 600 apart.
fn pair(ripe_in: Int = 120, due_in: Int = 200) -> Couple {
  Couple {
    her: Seahorse { name: "Her", hue: 0, home: at(200), stroke: 130, perch: at(200) },
    him: Seahorse { name: "Him", hue: 0, home: at(800), stroke: 130, perch: at(800) },
    cycle: Cycle(Pace { egg_hours: 168, brood_hours: 240 }, ripe_in, due_in, 60),
  }
}

fn meadow(grass: [Int], feeders: List<Point> = [at(500, 250)]) -> Habitat {
  Habitat { perches: [at(200), at(800)] + grass.map(x => at(x)), feeders }
}

const bridge = [350, 500, 650]

test "a couple who meet dance, adjust, eat and go home" {
  day = pair().live_day(meadow(bridge))
  expect day.her.dawn.stops == [at(200), at(350), at(500)]
  expect day.him.dawn.stops == [at(800), at(650), at(500)]
  expect day.dance == Dance { familiarity: 0, exchange: :adjusted(2, -2) }
  expect (day.after.cycle.ripe_in, day.after.cycle.free_in()) == (98, 174)
  expect day.her.has_eaten and day.after.her.is_home() and day.after.her.energy == 3
}

test "each minute of a dance moves each clock by an hour" {
  for (familiarity, hours) in [(1, 2), (2, 3), (4, 5), (7, 6), (15, 7), (16, 9), (27, 9)] {
    day = Couple { ..pair(), familiarity }.live_day(meadow(bridge))
    expect day.dance?.exchange == :adjusted(hours, -hours)
    expect (day.after.cycle.ripe_in, day.after.cycle.free_in()) == (96 + hours, 176 - hours)
  }
}

test "a gap in the grass is a near miss, and a wide one keeps them apart" {
  near = pair().live_day(meadow([350, 400, 650]))
  expect near.meeting() == :near_miss and near.gap_in_centimeters() == 25
  expect (near.after.cycle.ripe_in, near.after.cycle.free_in()) == (96, 176)
  expect pair().live_day(meadow([350, 399, 650])).meeting() == :apart
}

test "a near miss is measured at dawn, wherever they go afterward" {
  parting = pair().live_day(meadow([350, 400, 650], feeders: [at(200), at(800)]))
  expect (parting.her.noon.end(), parting.him.noon.end()) == (at(200), at(800))
  expect parting.meeting() == :near_miss and parting.gap_in_centimeters() == 25
}

test "each has three swims to find the other" {
  far_apart = Couple {
    her: Seahorse { ..pair().her, perch: at(20) },
    him: Seahorse { ..pair().him, perch: at(1000) },
    cycle: pair().cycle,
  }

  day = far_apart.live_day(Habitat { perches: [160, 300, 440, 580, 720, 860].map(x => at(x)) })
  expect (day.her.dawn.end(), day.him.dawn.end()) == (at(440), at(580))
  expect day.meeting() == :near_miss
}

test "she goes first, so two who are a swim apart meet on his perch" {
  neighbors = Couple { ..pair(), her: Seahorse { ..pair().her, perch: at(650) } }
  day = neighbors.live_day(meadow(bridge))
  expect day.her.dawn.stops == [at(650), at(800)] and day.him.dawn.stops == [at(800)]
}

test "a tide stops the one who swims against it, and the other makes up the distance" {
  day = pair().live_day(Habitat { ..meadow(bridge), water: Water { tide: 10 } })
  expect day.him.dawn.swims() == 0 and day.her.dawn.end() == at(650)
  expect day.meeting() == :near_miss
}

test "he swims less far in his last three days" {
  expect pair(due_in: 97).live_day(meadow(bridge)).him.reach == 150
  expect pair(due_in: 96).live_day(meadow(bridge)).him.reach == 130
  expect pair(due_in: 24).live_day(meadow(bridge)).him.reach == 150
}

test "he can give birth and take new eggs on the same morning, but only if they meet" {
  ready = pair(ripe_in: 24, due_in: 24)
  together = ready.live_day(meadow(bridge))
  expect together.night.birth?.young == 60 and together.dance?.exchange == :eggs_passed(100)
  expect ready.live_day(meadow([])).after.cycle.pouch is none
}

test "a day without food costs energy, and some of the brood" {
  day = pair().live_day(meadow(bridge, feeders: []))
  expect day.after.her.energy == 1 and day.after.him.energy == 1
  expect day.after.cycle.pouch?.living == 54
}

test "a seahorse swims to food, and stops at the first perch that it reaches" {
  day = pair().live_day(meadow(bridge, feeders: [at(260)]))
  expect day.her.noon.stops == [at(500), at(350)] and day.her.has_eaten
}

test "it heads for the nearest feeder, whichever was hung first" {
  (near, far) = (at(740), at(250))
  day = pair().live_day(meadow(bridge, feeders: each([near, far], [far, near])))
  expect day.her.noon.stops == [at(500), at(650)] and day.him.noon.stops == [at(500), at(650)]
}

// Tufts stand 14 cm apart, so each swim gains just one.
fn row_of_tufts(feeders: List<Point>) -> Habitat {
  Habitat { perches: [60, 200, 340, 480, 620, 760, 900].map(x => at(x)), feeders }
}

test "it has two swims to find food, which has to be within 11 cm" {
  for (x, has_eaten) in [(590, true), (591, false)] {
    var her = pair().her
    outing = her.finish_day(Route(at(200)), row_of_tufts([at(x)]), 150)
    expect outing.noon.stops == [at(200), at(340), at(480)] and outing.has_eaten == has_eaten
  }
}

test "it has four swims to get home" {
  var near = pair().her, far = pair().her
  expect near.finish_day(Route(at(760)), row_of_tufts([]), 150).dusk.swims() == 4
  expect far.finish_day(Route(at(900)), row_of_tufts([]), 150).dusk.swims() == 4
  expect near.is_home() and far.perch == at(340)
}

test "one that can't get home sleeps where it is, and loses energy" {
  day = pair().live_day(Habitat { ..meadow([370, 500, 630, 700]), water: Water { tide: 20 } })
  expect day.her.has_eaten and day.after.her.perch == at(370) and day.after.her.energy == 1
}

test "a father who can't get home loses some of the brood, though he has eaten" {
  day = pair().live_day(Habitat { ..meadow([300, 370, 500, 630]), water: Water { tide: -20 } })
  expect day.him.has_eaten and not day.after.him.is_home()
  expect day.after.cycle.pouch?.living == 54
}

test "a hard day's loss counts eggs that passed that morning, and never young born then" {
  ready = pair(ripe_in: 24, due_in: 24)
  expect ready.live_day(meadow(bridge, feeders: [])).young_lost == 10
  expect ready.live_day(meadow([], feeders: [])).young_lost == 0
  expect pair().live_day(meadow(bridge)).young_lost == 0
}
