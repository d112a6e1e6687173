// What the keeper has put in a tank.
import json { Json }
import ./point { Point }
import ./water { Stream }

pub const current_flow = 45

pub table Kind | title: Str {
  grass        | "Grass"
  current      | "Current"
  feeder       | "Feeder"
}

pub Kind is Json

// For grass, `at` is the perch near its tip. Only a current has any use for `flows_left`.
pub data Piece is Json { key id: Int, kind: Kind, at: Point, flows_left: Bool = false }

pub fn Piece.stream(self) -> Stream {
  Stream { center: @at, flow: if @flows_left { -current_flow } else { current_flow } }
}

// Nobody looking at the tank could tell the two apart.
fn Piece.looks_like(self, other: Piece) -> Bool {
  @kind == other.kind and @at == other.at and (@kind != :current or @flows_left == other.flows_left)
}

pub type Layout { pub readonly pieces: List<Piece> = [] }
  // An id names just one piece.
  // allow(slow-guard): No tank supplies more than 11 pieces.
  claim every later in 0..@pieces.size {
    every earlier in 0..later { @pieces[earlier].id != @pieces[later].id }
  }

pub Layout is Json

pub fn Layout.new() -> Layout { Layout {} }

pub spec fn Layout.has_at(self, kind: Kind, place: Point) -> Bool {
  any piece in @pieces { piece.kind == kind and piece.at == place }
}

pub spec fn Layout.count(self, kind: Kind) -> Int { @pieces.count(piece => piece.kind == kind) }

pub fn Layout.of_kind(self, kind: Kind) -> List<Piece> {
  @pieces.filter(piece => piece.kind == kind)
}

pub fn Layout.find(self, id: Int) -> Piece? {
  claim match result {
    some(found) => found.id == id and @pieces.has(found)
    none => every piece in @pieces { piece.id != id }
  }

  @pieces.first_where(piece => piece.id == id)
}

// The two have the same pieces in the same places, whatever their ids and their order.
pub fn Layout.is_arranged_like(self, other: Layout) -> Bool {
  claim result == every piece: Piece { @count_like(piece) == other.count_like(piece) }

  (@pieces + other.pieces).all(piece => @count_like(piece) == other.count_like(piece))
}

fn Layout.count_like(self, piece: Piece) -> Int { @pieces.count(other => other.looks_like(piece)) }

// The id is the lowest that's free.
pub fn Layout.new_piece(self, kind: Kind, at: Point) -> Piece {
  claim every other in @pieces { other.id != result.id }

  var id = 1
  while @find(id) is not none { id += 1 }

  Piece { id, kind, at }
}

// Puts `piece` in the place of the one with its id, or else adds it.
pub fn Layout.put(edit self, piece: Piece) {
  match @pieces.find_where(other => other.id == piece.id) {
    some(position) => @pieces[position] = piece
    none => @pieces.push(piece)
  }
}

pub fn Layout.remove(edit self, id: Int) { @pieces.retain(piece => piece.id != id) }

// The nearest place that's clear of the glass and the sand, with room above it for a seahorse.
pub fn nearest_spot(x: Int, y: Int) -> Point { Point { x: x.clamp(40, 960), y: y.clamp(170, 420) } }
