import ./layout { nearest_spot }
import ./point { Point }
import ./samples { almost, arranged, solution }
import ./tanks { Tank }

const middle = Point { x: 500, y: 300 }

test "a tank takes only as many pieces as it supplies, but they can still be moved" {
  season = Season(:first_light, [])
  var plan = Plan {}
  feeder = plan.layout.new_piece(:feeder, middle)
  plan.put(season, feeder)
  expect plan.put(season, plan.layout.new_piece(:feeder, middle)) fails :none_left(:feeder)
  plan.put(season, Piece { ..feeder, at: Point { x: 1, y: 2 } })
  expect plan.layout.pieces.map(piece => piece.at.x) == [1]
  plan.remove(season, feeder.id)
  expect spare(season, plan.layout, :feeder) == 1
}

test "a piece can't be turned into a kind that has run out" {
  var plan = Plan { layout: solution(:first_light) }
  disguised = Piece { ..plan.layout.pieces[0], kind: :feeder }
  expect plan.put(Season(:first_light, []), disguised) fails :none_left(:feeder)
}

test "grass that a seahorse is sleeping on stays where it is" {
  // The outflow carries Iris to the second tuft, and she can't swim back.
  var plan = Plan { layout: arranged([(300, 340), (520, 340)]) }
  plan.pass_days(1)
  season = Season(:outflow, plan.past)
  tuft = plan.layout.pieces[1]
  expect plan.remove(season, tuft.id) fails :in_use("Iris")
  expect plan.put(season, Piece { ..tuft, at: middle }) fails :in_use("Iris")
  plan.remove(season, plan.layout.pieces[0].id)
}

test "of two tufts under a sleeper, either can go, but not both" {
  var plan = Plan { layout: arranged([(300, 340), (520, 340), (520, 340)]) }
  plan.pass_days(1)
  season = Season(:outflow, plan.past)
  (first, second) = each((2, 3), (3, 2))
  expect plan.remove(season, first) succeeds
  expect plan.remove(season, second) fails :in_use("Iris")
}

test "a tuft can go from the coral where a neighbor is sleeping" {
  // A day in the bare lagoon leaves Kelp on Ember's coral.
  season = Season(:lagoon, [Layout()])
  expect season.couples[2].him.perch == Point { x: 620, y: 400 }
  var plan = Plan { layout: arranged([(620, 400)]) }
  expect plan.remove(season, 1) succeeds
}

test "days stop passing at the end of the season" {
  var plan = Plan {}
  plan.pass_days(25)
  plan.pass_days(7)
  expect plan.past.size == 28
}

test "rewinding brings back that day's tank, and starting again keeps today's" {
  var plan = Plan {}
  plan.pass_days(3)
  plan.layout = solution(:first_light)
  plan.pass_days(3)

  var again = copy plan
  again.start_again()
  expect again == Plan { layout: solution(:first_light) }

  plan.rewind(3)
  expect plan == Plan { past: [Layout(), Layout()] }
}

test "using a day's layout brings back its tank, and keeps the days since" {
  past = [Layout(), solution(:first_light), almost(:first_light)]
  var plan = Plan { past, layout: arranged([(250, 200)], [], [(800, 200)]) }
  day = each(1, 2, 3)
  plan.use_layout(Season(:first_light, past), day)
  expect plan == Plan { past, layout: past[day - 1] }
}

// Iris is asleep at (520, 340), after a day in `first` and another with a tuft there.
fn stranded_after(first: Layout) -> (Plan, Season) {
  layout = arranged([(300, 340), (520, 340)])
  (Plan { past: [first, layout], layout }, Season(:outflow, [first, layout]))
}

test "a layout with no grass under a sleeper is refused whole" {
  first = each(Layout(), arranged([(521, 340)]), arranged([], [(520, 340)], [(520, 340)]))
  (before, season) = stranded_after(first)
  var plan = copy before
  expect plan.use_layout(season, 1) fails :in_use("Iris")
  expect plan == before
}

test "a layout can be used if any of its tufts is under the sleeper" {
  first = arranged([(520, 340)])
  (before, season) = stranded_after(first)
  expect season.couples[0].her.perch == Point { x: 520, y: 340 }
  var plan = copy before
  plan.use_layout(season, 1)
  expect plan.layout == first
}

test "a layout needs no tuft on the coral where a neighbor is sleeping" {
  var plan = Plan { past: [Layout()], layout: arranged([(620, 400)]) }
  plan.use_layout(Season(:lagoon, plan.past), 1)
  expect plan.layout == Layout()
}

type Move =
  | add(Kind, Point)
  | shift(piece: u8, right: i8)
  | remove(piece: u8)
  | pass_day
  | rewind(day: u8)
  | use_layout(day: u8)
  | start_again

type Moves = List<Move> where it.size <= 30

fn make(move: Move, edit plan: Plan, season: Season) {
  pieces = copy plan.layout.pieces
  match move {
    :add(kind, at) => plan.put(season, plan.layout.new_piece(kind, nearest_spot(at.x, at.y)))
    :shift(position, right) => if pieces.get(position % 6) is some(piece) {
      plan.put(season, Piece { ..piece, at: nearest_spot(piece.at.x + right, piece.at.y) })
    }
    :remove(position) => if pieces.get(position % 6) is some(piece) {
      plan.remove(season, piece.id)
    }
    :pass_day => plan.pass_days(1)
    :rewind(day) => plan.rewind(day % 6)
    :use_layout(day) => if not plan.past.is_empty() {
      plan.use_layout(season, 1 + Int(day) % plan.past.size)
    }
    :start_again => plan.start_again()
  }
}

// It begins with Iris stranded on a tuft, so that many of the moves have a sleeper to disturb. That
// may follow a day in a bare tank, whose layout has no perch for her.
test "whatever the keeper does, everyone has a perch and the supplies hold" (
  moves: Moves,
  began_bare: Bool,
) {
  tank = Tank.outflow
  var plan = Plan { layout: arranged([(300, 340), (520, 340)]) }
  if began_bare { plan.past.push(Layout()) }
  plan.pass_days(1)
  for move in moves {
    season = Season(tank, plan.past)
    _ = make(move, edit plan, season) catch _ { continue }

    perches = tank.habitat(plan.layout, 1).perches
    for couple in Season(tank, plan.past).couples {
      expect perches.has(couple.her.perch) and perches.has(couple.him.perch)
    }

    expect Kind.all.all(kind => plan.layout.of_kind(kind).size <= tank.supply(kind))
    expect Set.of(plan.layout.pieces.map(piece => piece.id)).size == plan.layout.pieces.size
  }
}
