import ./point { Point }
import ./samples { arranged, solution }

const middle = Point { x: 500, y: 300 }

test "a tank takes only as many pieces as it supplies, but they can still be moved" {
  season = Season(:first_light, [])
  var plan = Plan {}
  feeder = plan.layout.new_piece(:feeder, middle)
  plan.put(season, feeder)
  expect plan.put(season, plan.layout.new_piece(:feeder, middle)) fails :none_left(:feeder)
  plan.put(season, Piece { ..feeder, at: Point { x: 1, y: 2 } })
  expect plan.layout.pieces.map(piece => piece.at.x) == [1]
  plan.remove(season, feeder)
  expect spare(season, plan.layout, :feeder) == 1
}

test "grass that a seahorse is sleeping on stays where it is" {
  // The outflow carries Iris to the second tuft, and she can't swim back.
  var plan = Plan { layout: arranged([(300, 340), (520, 340)]) }
  plan.pass_days(1)
  season = Season(:outflow, plan.past)
  tuft = plan.layout.pieces[1]
  expect plan.remove(season, tuft) fails :in_use("Iris")
  expect plan.put(season, Piece { ..tuft, at: middle }) fails :in_use("Iris")
  plan.remove(season, plan.layout.pieces[0])
}

test "days stop passing at the end of the season" {
  var plan = Plan {}
  plan.pass_days(25)
  plan.pass_days(7)
  expect plan.past.size == 28
}

test "rewinding brings back that day's tank, and starting again keeps today's" {
  var plan = Plan {}
  plan.pass_days(3)
  plan.layout = solution(:first_light)
  plan.pass_days(3)

  var again = copy plan
  again.start_again()
  expect again == Plan { layout: solution(:first_light) }

  plan.rewind(3)
  expect plan == Plan { past: [Layout {}, Layout {}] }
}
