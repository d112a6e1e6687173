// Placing, dragging and removing pieces. A drag changes the plan only when it ends.
import widgets/toasts
import ../rules/grip { piece_near }
import ../rules/layout { Kind, Layout, Piece, nearest_spot }
import ../rules/plan { Refusal, check_free, spare }
import ../rules/point { Point }
import ./keeper

// A piece under a pointer, with how far the piece is from the place where it was grasped. A
// sleeper's grass is pinned, so it can be selected but not dragged.
data Grip { piece: Piece, pointer: Int, offset: (Int, Int) = (0, 0), is_pinned: Bool = false }

// This is the kind of piece that a press on open water places.
pub var tool = Kind.grass

var grip: Grip? = none
var selected_id: Int? = none

// The plan's layout, with any piece that's being dragged where the pointer has it.
pub live layout = with_grip(keeper.plan.layout)
pub live selected: Piece? = if @selected_id is some(id) { @layout.find(id) } else { none }
pub live is_dragging = @grip is not none

// A key or another tab may change the plan in the middle of a drag, which then no longer applies.
task abandon_drag {
  restart on keeper.plan

  @grip = none
}

task leave_tank {
  restart on keeper.tank

  let_go()
  @tool = :grass
}

fn with_grip(take saved: Layout) -> Layout {
  if @grip is some(held) { saved.put(held.piece) }
  saved
}

pub fn left_over(kind: Kind) -> Int { spare(keeper.season, @layout, kind) }
pub fn choose_tool(kind: Kind) { @tool = kind }

// A piece that's being dragged stays selected.
pub fn select(id: Int) {
  if not @is_dragging { @selected_id = id }
}

// Drops whatever is being dragged back where it came from, and selects nothing.
pub fn let_go() {
  @grip = none
  @selected_id = none
}

// Takes hold of the piece within `slack` of the pointer, or else of a new one.
pub fn press(at: Point, pointer: Int, slack: Int) {
  if @grip is not none { return }
  @selected_id = none

  // Grass can be taken by its stem too, unless the keeper is placing something else over it.
  if piece_near(@layout, at, slack, @tool == :grass) is some(piece) {
    check_free(keeper.season, @layout, piece.id) catch refusal {
      hold(Grip { piece, pointer, is_pinned: true })
      return explain(refusal)
    }

    hold(Grip { piece, pointer, offset: (piece.at.x - at.x, piece.at.y - at.y) })
  } else if left_over(@tool) > 0 {
    hold(Grip { piece: @layout.new_piece(@tool, nearest_spot(at.x, at.y)), pointer })
  } else {
    explain(:none_left(@tool))
  }
}

fn hold(held: Grip) {
  @grip = held
  @selected_id = held.piece.id
}

pub fn drag(to: Point, pointer: Int) {
  if edit @grip is some(held) and held.pointer == pointer and not held.is_pinned {
    held.piece.at = nearest_spot(to.x + held.offset.0, to.y + held.offset.1)
  }
}

pub fn release(pointer: Int) {
  held = @grip else return
  if held.pointer != pointer { return }
  if not held.is_pinned { put(held.piece) }
  @grip = none
  Window.focus("piece-{held.piece.id}")
}

// For the keyboard, this places a piece at the first clear spot across the middle of the tank.
pub fn place_in_open_water() {
  spots = [500, 580, 420, 660, 340, 740, 260].map(x => nearest_spot(x, 300))
  spot = spots.first_where(at => @layout.pieces.all(piece => not piece.at.is_within(30, at)))
  piece = @layout.new_piece(@tool, spot else spots[0])
  put(piece)
  Window.focus("piece-{piece.id}")
}

pub fn nudge(right: Int, down: Int) {
  piece = @selected else return
  put(Piece { ..piece, at: nearest_spot(piece.at.x + right, piece.at.y + down) })
}

pub fn turn_around() {
  piece = @selected else return
  if piece.kind == :current { put(Piece { ..piece, flows_left: not piece.flows_left }) }
}

pub fn remove() {
  id = @selected?.id else return
  keeper.revise(plan => plan.remove(keeper.season, id)) catch refusal { return explain(refusal) }
  let_go()
  Window.focus("tank")
}

// Like any change to the plan, this ends a show.
pub fn use_layout(day: Int) {
  is_done = keeper.revise(plan => plan.use_layout(keeper.season, day)) catch :in_use(name) {
    return toasts.show(
      "{name} is sleeping on grass that wasn't there on day {day}, so that layout can't be used now."
    )
  }

  if not is_done { return }
  let_go()
  toasts.show("The tank is arranged as it was on day {day}.")

  // The button is now disabled, and would drop the focus.
  Window.focus("diary-day")
}

fn put(piece: Piece) {
  keeper.revise(plan => plan.put(keeper.season, piece)) catch refusal { explain(refusal) }
}

fn explain(refusal: Refusal) {
  toasts.show(match refusal {
    :none_left(kind) => "There's no {kind.name} left to place. Move what's in the tank instead."
    :in_use(name) => "{name} is sleeping on that grass, so it has to stay for now."
  })
}
