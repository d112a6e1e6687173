// Places in the tank, which is seen from the side. Lengths are in millimeters, and y grows
// downward.
import json { Json }

pub const tank_width = 1000
pub const tank_height = 500

pub type Across = Int where 0 <= it <= tank_width
pub type Down = Int where 0 <= it <= tank_height

pub data Point is Json { x: Across, y: Down }

// Distances are compared by their squares, so that the rules need only whole numbers.
pub fn Point.squared_distance(self, other: Point) -> Int {
  spec across = (other.x - @x).abs()
  spec down = (other.y - @y).abs()
  claim result == across * across + down * down

  (@x - other.x) * (@x - other.x) + (@y - other.y) * (@y - other.y)
}

pub fn Point.is_within(self, distance: Int, other: Point) -> Bool {
  @squared_distance(other) <= distance * distance
}

// It's in the rectangle that has these two places at opposite corners.
pub spec fn Point.is_between(self, one: Point, other: Point) -> Bool {
  min(one.x, other.x) <= @x <= max(one.x, other.x)
    and min(one.y, other.y) <= @y <= max(one.y, other.y)
}

// This rounds up, so that two different places are never said to be 0 cm apart.
pub fn Point.centimeters_to(self, other: Point) -> Int {
  (F64(@squared_distance(other)).sqrt() / 10.0).ceil().to_int_clamped()
}

test "distances are measured in a straight line" {
  corner = Point { x: 100, y: 100 }
  expect corner.centimeters_to(Point { x: 130, y: 140 }) == 5
  expect corner.centimeters_to(Point { x: 101, y: 100 }) == 1
  expect corner.is_within(50, Point { x: 70, y: 60 })
  expect not corner.is_within(49, Point { x: 70, y: 60 })
}

test "every distance across the tank is rounded up to the next whole centimeter" {
  corner = Point { x: 0, y: 0 }
  for x in 0..=tank_width {
    for y in 0..=tank_height {
      millimeters = 10 * corner.centimeters_to(Point { x, y })
      expect x * x + y * y <= millimeters * millimeters
      expect (x, y) == (0, 0) or x * x + y * y > (millimeters - 10) * (millimeters - 10)
    }
  }
}
