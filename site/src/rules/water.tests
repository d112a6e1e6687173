fn at(x: Int, y: Int) -> Point { Point { x, y } }

const rightward = Stream { center: Point { x: 500, y: 200 }, flow: 60 }

test "a stream moves only the water in its band, and the tide moves all of it" {
  water = Water { tide: -10, streams: [rightward] }
  expect water.flow_at(at(350, 135)) == 50 and water.flow_at(at(650, 265)) == 50
  expect water.flow_at(at(349, 200)) == -10 and water.flow_at(at(500, 266)) == -10
}

test "opposite streams cancel, and streams that agree add up to a limit" {
  leftward = Stream { ..rightward, flow: -60 }
  expect Water { streams: [rightward, leftward] }.flow_at(at(500, 200)) == 0
  expect Water { streams: [rightward, rightward] }.flow_at(at(500, 200)) == 90
}

test "a swim feels a stream for the share of the way that's in it" {
  water = Water { streams: [rightward] }
  expect water.drift(at(400, 200), at(600, 200)) == 60
  expect water.drift(at(250, 200), at(450, 200)) == 30
  expect water.drift(at(400, 300), at(600, 300)) == 0
}
