// Placing, moving, turning and removing pieces.
import ../rules/layout { Kind, Layout, Piece, nearest_spot }
import ../rules/nearest_piece { piece_near }
import ../rules/plan { check_free, spare }
import ./holding { Pointer }
import ./keeper
import ./refusals
import ./selection

// This is the kind of piece that a press on open water places.
pub var tool = Kind.grass

// The plan's layout, with any piece that's held where the pointer has it.
pub live layout = with_held_piece(keeper.plan.layout)

task reset_tool {
  restart on keeper.tank

  @tool = :grass
}

fn with_held_piece(take saved: Layout) -> Layout {
  if holding.piece is some(piece) { saved.put(piece) }
  saved
}

pub fn left_over(kind: Kind) -> Int { spare(keeper.season, @layout, kind) }
pub fn choose_tool(kind: Kind) { @tool = kind }

// Selects and takes hold of the piece that's under the pointer, or else of a new one.
pub fn press(pointer: Pointer) {
  if holding.is_holding { return }
  selection.let_go()

  // Grass can be taken by its stem too, unless the keeper is placing something else over it.
  if piece_near(@layout, pointer.at, pointer.slack(), @tool == :grass) is some(piece) {
    selection.select(piece.id)
    check_free(keeper.season, @layout, piece.id) catch refusal {
      holding.pin(piece, pointer)
      return refusals.explain(refusal)
    }

    holding.grasp(piece, pointer)
  } else if left_over(@tool) > 0 {
    piece = @layout.new_piece(@tool, nearest_spot(pointer.at.x, pointer.at.y))
    selection.select(piece.id)
    holding.bring(piece, pointer)
  } else {
    refusals.explain(:none_left(@tool))
  }
}

pub fn release(pointer_id: Int) {
  released = holding.release(pointer_id) else return
  if not released.is_pinned { put(released.piece) }
  Window.focus("piece-{released.piece.id}")
}

pub fn turn_around() {
  piece = selection.piece else return
  if piece.kind == :current { put(Piece { ..piece, flows_left: not piece.flows_left }) }
}

pub fn remove() {
  id = selection.piece?.id else return
  keeper.revise(plan => plan.remove(keeper.season, id)) catch refusal {
    return refusals.explain(refusal)
  }

  selection.let_go()
  Window.focus("tank")
}

// Adds a piece, or changes the one that has its id, or else says why not.
pub fn put(piece: Piece) {
  keeper.revise(plan => plan.put(keeper.season, piece)) catch refusal { refusals.explain(refusal) }
}
