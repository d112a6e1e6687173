// Placing and moving a piece without a pointer. The page's shortcuts are in commands.stet.
import ../rules/layout { Piece, nearest_spot }
import ./arranging
import ./selection

// Places a piece at the first clear spot across the middle of the tank.
pub fn place_in_open_water() {
  layout = arranging.layout
  spots = [500, 580, 420, 660, 340, 740, 260].map(x => nearest_spot(x, 300))
  spot = spots.first_where(at => layout.pieces.all(piece => not piece.at.is_within(30, at)))
  piece = layout.new_piece(arranging.tool, spot else spots[0])
  arranging.put(piece)
  Window.focus("piece-{piece.id}")
}

// A key goes to the piece that has the focus, even if Escape has let go of it.
pub fn steer(focused_id: Int, event: KeyEvent) {
  selection.select(focused_id)
  step = if event.shift { 50 } else { 10 }
  match event.key {
    "ArrowLeft" => nudge(-step, 0)
    "ArrowRight" => nudge(step, 0)
    "ArrowUp" => nudge(0, -step)
    "ArrowDown" => nudge(0, step)
    else => return
  }

  event.prevent_default()
}

fn nudge(right: Int, down: Int) {
  piece = selection.piece else return
  arranging.put(Piece { ..piece, at: nearest_spot(piece.at.x + right, piece.at.y + down) })
}
