// Places in the tank, which is seen from the side. Lengths are in millimeters, and y grows
// downward.
import json { Json }

pub const tank_width = 1000
pub const tank_height = 500

pub type Across = Int where 0 <= it <= tank_width
pub type Down = Int where 0 <= it <= tank_height

pub data Point is Json { x: Across, y: Down }

// Distances are compared by their squares, so that the rules need only whole numbers.
pub fn Point.squared_distance(self, other: Point) -> Int {
  (@x - other.x) * (@x - other.x) + (@y - other.y) * (@y - other.y)
}

pub fn Point.is_within(self, distance: Int, other: Point) -> Bool {
  @squared_distance(other) <= distance * distance
}

// This rounds up, so that two different places are never said to be 0 cm apart.
pub fn Point.centimeters_to(self, other: Point) -> Int {
  (F64(@squared_distance(other)).sqrt() / 10.0).ceil().to_int_clamped()
}

test "distances are measured in a straight line" {
  corner = Point { x: 100, y: 100 }
  expect corner.centimeters_to(Point { x: 130, y: 140 }) == 5
  expect corner.centimeters_to(Point { x: 101, y: 100 }) == 1
  expect corner.is_within(50, Point { x: 70, y: 60 })
  expect not corner.is_within(49, Point { x: 70, y: 60 })
}
