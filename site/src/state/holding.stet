// Follows the pointer that has hold of a piece. The plan doesn't change until it lets go.
import ../rules/layout { Piece, nearest_spot }
import ../rules/point { Point }
import ./keeper

// A press may miss a piece by this many of the tank's millimeters, and still take hold of it.
const mouse_slack = 26
const finger_slack = 50

// A finger is tapping for as long as it stays within this many pixels of where it landed.
const finger_tap_range = 8.0

// A pointer's place, in the tank's millimeters and in the window's pixels.
pub data Pointer { id: Int, is_finger: Bool, at: Point, pixel: (F64, F64) }

pub fn Pointer.slack(self) -> Int {
  if @is_finger { finger_slack } else { mouse_slack }
}

type Motion = tapping(landed: (F64, F64)) | dragging | pinned

// `offset` is how far the piece is from the place where it was taken.
data Hold { piece: Piece, pointer_id: Int, offset: (Int, Int) = (0, 0), motion: Motion }

var hold: Hold? = none

// A piece is held from the press until the release, whether or not it moves.
pub live is_holding = @hold is not none

// The piece that's held, where the pointer has it.
pub live piece: Piece? = @hold?.piece

// A key or another tab may change the plan in the middle of a drag, which then no longer applies.
task follow_plan {
  restart on keeper.plan

  cancel()
}

// Holds a piece that's in the tank, which keeps its distance from the pointer as it's dragged.
pub fn grasp(found: Piece, pointer: Pointer) {
  offset = (found.at.x - pointer.at.x, found.at.y - pointer.at.y)
  @hold = Hold { piece: found, pointer_id: pointer.id, offset, motion: first_motion(pointer) }
}

// Holds a piece that's being placed, which is dragged right under the pointer.
pub fn bring(fresh: Piece, pointer: Pointer) {
  @hold = Hold { piece: fresh, pointer_id: pointer.id, motion: first_motion(pointer) }
}

// Holds a piece that no drag can move, such as a sleeper's grass.
pub fn pin(found: Piece, pointer: Pointer) {
  @hold = Hold { piece: found, pointer_id: pointer.id, motion: :pinned }
}

fn first_motion(pointer: Pointer) -> Motion {
  if pointer.is_finger { :tapping(pointer.pixel) } else { :dragging }
}

pub fn follow(pointer: Pointer) {
  if edit @hold is some(held) and held.pointer_id == pointer.id {
    if held.motion is :tapping(landed) and has_strayed(landed, pointer.pixel) {
      held.motion = :dragging
    }

    if held.motion == :dragging {
      held.piece.at = nearest_spot(pointer.at.x + held.offset.0, pointer.at.y + held.offset.1)
    }
  }
}

// A browser's pixels aren't exact, so without rounding a slip of just 8 could come out as more.
fn has_strayed(from: (F64, F64), to: (F64, F64)) -> Bool {
  (to.0 - from.0).hypot(to.1 - from.1).round_to(2) > finger_tap_range
}

// A piece where a pointer has left it. One that's pinned is where it always was.
pub data Released { piece: Piece, is_pinned: Bool }

// This is none if that pointer isn't holding anything.
pub fn release(pointer_id: Int) -> Released? {
  held = try @hold
  if held.pointer_id != pointer_id { return none }
  @hold = none
  Released { piece: held.piece, is_pinned: held.motion == :pinned }
}

// The piece goes back where it came from.
pub fn cancel() { @hold = none }
