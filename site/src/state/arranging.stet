// Placing, dragging and removing pieces. A drag changes the plan only when it ends.
import widgets/toasts
import ../rules/grip { piece_near }
import ../rules/layout { Kind, Layout, Piece, nearest_spot }
import ../rules/plan { Refusal, check_free, spare }
import ../rules/point { Point }
import ./keeper

// A finger is tapping for as long as it stays within this many pixels of where it landed.
const tap_range = 8.0

// A pointer's place, in the tank's millimeters and in the window's pixels.
pub data Pointer { id: Int, is_finger: Bool, at: Point, pixel: (F64, F64) }

// A sleeper's grass is pinned, so it can be selected but not dragged.
type Motion = tapping(landed: (F64, F64)) | dragging | pinned

// A piece under a pointer, with how far the piece is from the place where it was grasped.
data Grip { piece: Piece, pointer: Int, offset: (Int, Int) = (0, 0), motion: Motion }

// This is the kind of piece that a press on open water places.
pub var tool = Kind.grass

var grip: Grip? = none
var selected_id: Int? = none

// The plan's layout, with any piece that's being dragged where the pointer has it.
pub live layout = with_grip(keeper.plan.layout)
pub live selected: Piece? = if @selected_id is some(id) { @layout.find(id) } else { none }
pub live is_dragging = @grip is not none

// A key or another tab may change the plan in the middle of a drag, which then no longer applies.
task abandon_drag {
  restart on keeper.plan

  @grip = none
}

task leave_tank {
  restart on keeper.tank

  let_go()
  @tool = :grass
}

fn with_grip(take saved: Layout) -> Layout {
  if @grip is some(held) { saved.put(held.piece) }
  saved
}

pub fn left_over(kind: Kind) -> Int { spare(keeper.season, @layout, kind) }
pub fn choose_tool(kind: Kind) { @tool = kind }

// A piece that's being dragged stays selected.
pub fn select(id: Int) {
  if not @is_dragging { @selected_id = id }
}

// Drops whatever is being dragged back where it came from, and selects nothing.
pub fn let_go() {
  @grip = none
  @selected_id = none
}

// Takes hold of the piece within `slack` of the pointer, or else of a new one.
pub fn press(pointer: Pointer, slack: Int) {
  if @grip is not none { return }
  @selected_id = none
  at = pointer.at
  motion: Motion = if pointer.is_finger { :tapping(pointer.pixel) } else { :dragging }

  // Grass can be taken by its stem too, unless the keeper is placing something else over it.
  if piece_near(@layout, at, slack, @tool == :grass) is some(piece) {
    check_free(keeper.season, @layout, piece.id) catch refusal {
      hold(Grip { piece, pointer: pointer.id, motion: :pinned })
      return explain(refusal)
    }

    offset = (piece.at.x - at.x, piece.at.y - at.y)
    hold(Grip { piece, pointer: pointer.id, offset, motion })
  } else if left_over(@tool) > 0 {
    piece = @layout.new_piece(@tool, nearest_spot(at.x, at.y))
    hold(Grip { piece, pointer: pointer.id, motion })
  } else {
    explain(:none_left(@tool))
  }
}

fn hold(held: Grip) {
  @grip = held
  @selected_id = held.piece.id
}

pub fn drag(pointer: Pointer) {
  if edit @grip is some(held) and held.pointer == pointer.id {
    if held.motion is :tapping(landed) and has_strayed(landed, pointer.pixel) {
      held.motion = :dragging
    }

    if held.motion == :dragging {
      held.piece.at = nearest_spot(pointer.at.x + held.offset.0, pointer.at.y + held.offset.1)
    }
  }
}

// A browser's pixels aren't exact, so without rounding a slip of just 8 could come out as more.
fn has_strayed(from: (F64, F64), to: (F64, F64)) -> Bool {
  (to.0 - from.0).hypot(to.1 - from.1).round_to(2) > tap_range
}

pub fn release(pointer: Int) {
  held = @grip else return
  if held.pointer != pointer { return }
  if held.motion != :pinned { put(held.piece) }
  @grip = none
  Window.focus("piece-{held.piece.id}")
}

// For the keyboard, this places a piece at the first clear spot across the middle of the tank.
pub fn place_in_open_water() {
  spots = [500, 580, 420, 660, 340, 740, 260].map(x => nearest_spot(x, 300))
  spot = spots.first_where(at => @layout.pieces.all(piece => not piece.at.is_within(30, at)))
  piece = @layout.new_piece(@tool, spot else spots[0])
  put(piece)
  Window.focus("piece-{piece.id}")
}

pub fn nudge(right: Int, down: Int) {
  piece = @selected else return
  put(Piece { ..piece, at: nearest_spot(piece.at.x + right, piece.at.y + down) })
}

pub fn turn_around() {
  piece = @selected else return
  if piece.kind == :current { put(Piece { ..piece, flows_left: not piece.flows_left }) }
}

pub fn remove() {
  id = @selected?.id else return
  keeper.revise(plan => plan.remove(keeper.season, id)) catch refusal { return explain(refusal) }
  let_go()
  Window.focus("tank")
}

// Like any change to the plan, this ends a show.
pub fn use_layout(day: Int) {
  is_done = keeper.revise(plan => plan.use_layout(keeper.season, day)) catch :in_use(name) {
    return toasts.show(
      "{name} is sleeping on grass that wasn't there on day {day}, so that layout can't be used now."
        + " Go back to that morning to get it, which gives up the days since."
    )
  }

  if not is_done { return }
  let_go()
  toasts.show("The tank is arranged as it was on day {day}.")

  // The button is now disabled, and would drop the focus.
  Window.focus("diary-day")
}

fn put(piece: Piece) {
  keeper.revise(plan => plan.put(keeper.season, piece)) catch refusal { explain(refusal) }
}

fn explain(refusal: Refusal) {
  toasts.show(match refusal {
    :none_left(kind) => "There's no {kind.name} left to place. Move what's in the tank instead."
    :in_use(name) => "{name} is sleeping on that grass, so it has to stay for now."
  })
}
