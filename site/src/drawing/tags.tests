import ../rules/point { Point }

fn tag_at(x: F64, y: F64) -> Tag {
  Tag { text: "Saffron will be stranded", at: Vector { x, y } }
}

// Half a head, half a tag and the margin come to 48.
test "a tag stays where it's wanted, or else moves just clear of a head" {
  tag = tag_at(500.0, 290.0)
  expect spread([tag], [Vector { x: 500.0, y: 400.0 }], 1.0) == [tag]
  expect spread([tag], [Vector { x: 520.0, y: 300.0 }], 1.0) == [tag_at(500.0, 252.0)]
}

test "wherever six heads are, three long tags fit the tank and cover nothing" (
  heads: [Point; 6],
  wanted: [Point; 3],
  is_tank_small: Bool,
) {
  scale = if is_tank_small { small_tank_scale } else { 1.0 }
  tags = wanted.map(at => tag_at(F64(at.x), F64(at.y)))
  placed = spread(tags, heads.map(head => Vector.of(head)), scale)
  (half_width, half_height) = (scale * tags[0].width() / 2.0, scale * 13.0)
  for i, tag in placed {
    (x, y) = (tag.at.x, tag.at.y)
    expect half_width <= x <= 1000.0 - half_width and half_height <= y <= 500.0 - half_height
    for head in heads {
      expect (F64(head.x) - x).abs() >= half_width + 32.0
        or (F64(head.y) - y).abs() >= half_height + 32.0
    }

    for other in placed[..i] {
      expect (other.at.x - x).abs() >= 2.0 * half_width
        or (other.at.y - y).abs() >= 2.0 * half_height
    }
  }
}

test "with no room left, a tag covers another, and still no head" {
  heads = [80.0, 190.0, 300.0].flat_map(y => [Vector { x: 300.0, y }, Vector { x: 700.0, y }])
  placed = spread(List.filled(3, tag_at(500.0, 400.0)), heads, small_tank_scale)
  expect placed[0].at.y == 400.0 and placed[1].at.y > 450.0 and placed[2].at.y == 400.0
}

const window_sizes: Str = embed "../../window_sizes.css"

test "tags are larger in just the windows where the forecast's lines are thicker" {
  expect window_sizes.contains("@custom-variant small-tank \{\n  @media {small_tank} \{")
}
