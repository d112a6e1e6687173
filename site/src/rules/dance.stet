// The morning dance. A couple's familiarity is the number of times that they've danced before.

// A couple dances each figure that they know, in this order.
pub table Figure | title: Str    | needs: Int | minutes: Int | description: Str {
  brightening    | "Brightening" | 0          | 2            | "They flush with color."
  bow            | "Bow"         | 2          | 1            | "They dip their heads in turn."
  promenade      | "Promenade"   | 4          | 2            | "They parade with linked tails."
  carousel       | "Carousel"    | 7          | 1            | "They wheel around their perch."
  pointing       | "Pointing"    | 11         | 1            | "They lift their snouts to the light."
  rise           | "Rise"        | 16         | 2            | "They spiral up through the water."
}

pub fn figures(familiarity: Size) -> List<Figure> {
  claim every figure: Figure { result.has(figure) == (figure.needs <= familiarity) }

  Figure.all.filter(figure => figure.needs <= familiarity)
}

pub fn minutes(familiarity: Size) -> Size {
  claim result == figures(familiarity).sum(figure => figure.minutes)
  claim 2 <= result <= 9

  var total = 0
  for figure in Figure.all {
    if figure.needs <= familiarity { total += figure.minutes }
  }

  total
}

pub proof fn dances_only_grow(earlier: Size, later: Size) {
  require earlier <= later
  claim 0 < minutes(earlier) <= minutes(later)
  claim every figure in figures(earlier) { figures(later).has(figure) }

  // And they do grow, from 2 minutes to 9, with each figure that's learned.
  claim minutes(0) == 2 and (later < 16 or minutes(later) == 9)
  claim every figure: Figure {
    if earlier < figure.needs <= later { minutes(earlier) < minutes(later) }
  }
}

test "strangers only brighten, and old partners dance all six figures" {
  expect figures(0) == [Figure.brightening] and figures(1) == [Figure.brightening]
  expect figures(4) == [Figure.brightening, :bow, :promenade]
  expect figures(15).size == 5 and figures(16).size == 6
  expect [0, 2, 4, 7, 11, 16, 99].map(familiarity => minutes(familiarity)) == [2, 3, 5, 6, 7, 9, 9]
}
