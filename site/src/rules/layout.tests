import ./samples { arranged }

test "layouts are alike whatever order their pieces were placed in" {
  one = arranged([(300, 300), (400, 300)], [(500, 200), (600, 200)])
  other = arranged([(400, 300), (300, 300)], [(600, 200), (500, 200)])
  expect one != other and one.is_arranged_like(other)
  expect Layout().is_arranged_like(Layout())
}

test "a millimeter, a kind or a tuft that's hidden behind another makes a difference" {
  left = (300, 300)
  right = (400, 300)
  one = arranged([left, left, right])
  other = each(
    arranged([left, left, (401, 300)]),
    arranged([left, left, (400, 301)]),
    arranged([left, left], [right]),
    arranged([left, right, right]),
    arranged([left, right]),
    arranged([left, left]),
    Layout(),
  )

  expect not one.is_arranged_like(other) and not other.is_arranged_like(one)
}

test "only a current faces a way" {
  layout = arranged([(300, 300)], [(400, 300)], [(500, 300)])
  piece = layout.pieces[each(0..3)]
  var turned = copy layout
  turned.put(Piece { ..piece, flows_left: not piece.flows_left })
  expect turned.is_arranged_like(layout) == (piece.kind != :current)
}
