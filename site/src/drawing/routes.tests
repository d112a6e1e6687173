import ../rules/water { Water }

test "the outline of a reach is carried downstream, and stops at the glass" {
  habitat = Habitat { perches: [], water: Water { tide: 30 } }
  outline = reach_outline(habitat, Point { x: 500, y: 400 }, 150)
  expect outline[0] == Vector { x: 680.0, y: 400.0 }
  expect outline[directions / 2] == Vector { x: 380.0, y: 400.0 }
  expect outline[directions / 4] == Vector { x: 500.0, y: 500.0 }
}
