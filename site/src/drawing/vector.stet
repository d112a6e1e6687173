// The drawings' own points. Unlike the rules' points, these can lie anywhere.
import ../rules/point { Point }

pub data Vector { x: F64 = 0.0, y: F64 = 0.0 }

pub fn Vector.of(point: Point) -> Vector { Vector { x: F64(point.x), y: F64(point.y) } }

pub fn Vector.moved(self, x: F64, y: F64) -> Vector { Vector { x: @x + x, y: @y + y } }

pub fn Vector.toward(self, other: Vector, share: F64) -> Vector {
  Vector { x: mix(@x, other.x, share), y: mix(@y, other.y, share) }
}

// The point as it's written in a path or a transform.
pub fn Vector.svg(self) -> Text { "{@x.to_fixed(1)} {@y.to_fixed(1)}" }

pub fn mix(from: F64, to: F64, share: F64) -> F64 { from + (to - from) * share }

pub fn polygon(corners: [Vector]) -> Text {
  "M {corners.map(corner => corner.svg()).join(" L ")} Z"
}

// A number from 0 to 1 that looks random, and is the same at every drawing.
pub fn scatter(seed: Int) -> F64 { ((F64(seed) * 12.9898).sin() * 43758.5453).floor_mod(1.0) }
