// Which piece is selected, for the keys and the toolbar's buttons to act on.
import ../rules/layout { Piece }
import ./holding
import ./keeper

var selected_id: Int? = none

// A piece that's held is always the selected one, and may not be in the plan yet.
pub live piece: Piece? = holding.piece
  else if @selected_id is some(id) { keeper.plan.layout.find(id) } else { none }

task leave_tank {
  restart on keeper.tank

  let_go()
}

// This does nothing while a piece is held, so that the piece stays selected.
pub fn select(id: Int) {
  if not holding.is_holding { @selected_id = id }
}

// Drops whatever is held back where it came from, and selects nothing.
pub fn let_go() {
  holding.cancel()
  @selected_id = none
}
