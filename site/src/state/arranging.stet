// Placing, moving, turning and removing pieces.
import widgets/toasts
import ../rules/layout { Kind, Layout, Piece, nearest_spot }
import ../rules/nearest_piece { piece_near }
import ../rules/plan { Refusal, check_free, spare }
import ./holding { Pointer }
import ./keeper
import ./selection

// This is the kind of piece that a press on open water places.
pub var tool = Kind.grass

// The plan's layout, with any piece that's held where the pointer has it.
pub live layout = with_held_piece(keeper.plan.layout)

task reset_tool {
  restart on keeper.tank

  @tool = :grass
}

fn with_held_piece(take saved: Layout) -> Layout {
  if holding.piece is some(piece) { saved.put(piece) }
  saved
}

pub fn left_over(kind: Kind) -> Int { spare(keeper.season, @layout, kind) }
pub fn choose_tool(kind: Kind) { @tool = kind }

// Selects and takes hold of the piece that's under the pointer, or else of a new one.
pub fn press(pointer: Pointer) {
  if holding.is_holding { return }
  selection.let_go()

  // Grass can be taken by its stem too, unless the keeper is placing something else over it.
  if piece_near(@layout, pointer.at, pointer.slack(), @tool == :grass) is some(piece) {
    selection.select(piece.id)
    check_free(keeper.season, @layout, piece.id) catch refusal {
      holding.pin(piece, pointer)
      return explain(refusal)
    }

    holding.grasp(piece, pointer)
  } else if left_over(@tool) > 0 {
    piece = @layout.new_piece(@tool, nearest_spot(pointer.at.x, pointer.at.y))
    selection.select(piece.id)
    holding.bring(piece, pointer)
  } else {
    explain(:none_left(@tool))
  }
}

pub fn release(pointer_id: Int) {
  released = holding.release(pointer_id) else return
  if not released.is_pinned { put(released.piece) }
  Window.focus("piece-{released.piece.id}")
}

// For the keyboard, this places a piece at the first clear spot across the middle of the tank.
pub fn place_in_open_water() {
  spots = [500, 580, 420, 660, 340, 740, 260].map(x => nearest_spot(x, 300))
  spot = spots.first_where(at => @layout.pieces.all(piece => not piece.at.is_within(30, at)))
  piece = @layout.new_piece(@tool, spot else spots[0])
  put(piece)
  Window.focus("piece-{piece.id}")
}

pub fn nudge(right: Int, down: Int) {
  piece = selection.piece else return
  put(Piece { ..piece, at: nearest_spot(piece.at.x + right, piece.at.y + down) })
}

pub fn turn_around() {
  piece = selection.piece else return
  if piece.kind == :current { put(Piece { ..piece, flows_left: not piece.flows_left }) }
}

pub fn remove() {
  id = selection.piece?.id else return
  keeper.revise(plan => plan.remove(keeper.season, id)) catch refusal { return explain(refusal) }
  selection.let_go()
  Window.focus("tank")
}

// Like any change to the plan, this ends a show.
pub fn use_layout(day: Int) {
  is_done = keeper.revise(plan => plan.use_layout(keeper.season, day)) catch :in_use(name) {
    return toasts.show(
      "{name} is sleeping on grass that wasn't there on day {day}, so that layout can't be used now."
        + " Go back to that morning to get it, which gives up the days since."
    )
  }

  if not is_done { return }
  selection.let_go()
  toasts.show("The tank is arranged as it was on day {day}.")

  // The button is now disabled, and would drop the focus.
  Window.focus("diary-day")
}

fn put(piece: Piece) {
  keeper.revise(plan => plan.put(keeper.season, piece)) catch refusal { explain(refusal) }
}

fn explain(refusal: Refusal) {
  toasts.show(match refusal {
    :none_left(kind) => "There's no {kind.name} left to place. Move what's in the tank instead."
    :in_use(name) => "{name} is sleeping on that grass, so it has to stay for now."
  })
}
