// Which piece a press takes hold of.
import ./layout { Layout, Piece }
import ./point { Point }

// How far to either side of a stem a press may be.
const stem_slack = 16

spec fn is_on_stem(at: Point, piece: Piece) -> Bool {
  piece.kind == :grass and piece.at.x - 16 <= at.x <= piece.at.x + 16 and piece.at.y < at.y
}

// A press takes the nearest piece if that's within `slack`, and otherwise the nearest stem that
// it's on. The order of placing matters only in an exact tie.
pub fn piece_near(layout: Layout, at: Point, slack: Int, takes_stems: Bool) -> Piece? {
  spec has_piece = any piece in layout.pieces { piece.at.is_within(slack, at) }
  spec has_stem = takes_stems and any piece in layout.pieces { is_on_stem(at, piece) }
  claim (result is not none) == (has_piece or has_stem)
  claim if result is some(found) { layout.pieces.has(found) }
  claim if has_piece and result is some(found) {
    every other in layout.pieces {
      found.at.squared_distance(at) <= other.at.squared_distance(at)
    }
  }

  claim if not has_piece and result is some(found) {
    is_on_stem(at, found) and every other in layout.pieces {
      if is_on_stem(at, other) {
        ((found.at.x - at.x).abs(), at.y - found.at.y)
          <= ((other.at.x - at.x).abs(), at.y - other.at.y)
      }
    }
  }

  nearest = try layout.pieces.min_by(piece => piece.at.squared_distance(at))
  if nearest.at.is_within(slack, at) { return nearest }
  if not takes_stems { return none }
  above = layout.of_kind(:grass).filter(it => it.at.y < at.y)
  tuft = try above.min_by(it => ((it.at.x - at.x).abs(), at.y - it.at.y))
  if (tuft.at.x - at.x).abs() <= stem_slack { tuft } else { none }
}
