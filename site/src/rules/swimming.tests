import ./water { Stream }

fn at(x: Int, y: Int = 300) -> Point { Point { x, y } }

test "a current shortens the swim against it, and lengthens the swim with it" {
  habitat = Habitat { perches: [], water: Water { tide: 40 } }
  expect habitat.can_swim(at(500), at(690), 150) and not habitat.can_swim(at(500), at(691), 150)
  expect habitat.can_swim(at(500), at(390), 150) and not habitat.can_swim(at(500), at(389), 150)
}

test "a seahorse takes the perch within reach that's nearest its goal" {
  habitat = Habitat { perches: [at(200), at(250), at(251), at(50)] }
  expect habitat.next_perch(at(100), at(900), 150) == at(250)
}

test "it stays put sooner than swim away from its goal" {
  expect Habitat { perches: [at(50), at(400)] }.next_perch(at(100), at(900), 150) is none
  expect Habitat { perches: [] }.next_perch(at(100), at(900), 150) is none
}

test "a journey ends at a gap, at its goal or when the swims run out" {
  habitat = Habitat { perches: [at(200), at(300), at(400), at(700)] }
  expect habitat.travel(at(100), at(700), 120, 9).stops == [at(100), at(200), at(300), at(400)]
  expect habitat.travel(at(100), at(300), 120, 9).end() == at(300)
  expect habitat.travel(at(100), at(700), 120, 1).stops == [at(100), at(200)]
}

test "a stream holds back only the swims that pass through it" {
  against = Stream { center: at(500), flow: -45 }
  habitat = Habitat { perches: [], water: Water { streams: [against] } }
  expect habitat.can_swim(at(400), at(505), 150) and not habitat.can_swim(at(400), at(506), 150)
  expect habitat.can_swim(at(400, 366), at(550, 366), 150)
}
