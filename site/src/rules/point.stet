import math { pi, tau }

// A place or a step on the comb, with y pointing down.
pub data Point { x: F64 = 0.0, y: F64 = 0.0 }
pub Point is vector

pub fn polar(angle: F64, length: F64) -> Point {
  Point { x: angle.cos() * length, y: angle.sin() * length }
}

pub fn Point.length(self) -> F64 { (@x * @x + @y * @y).sqrt() }
pub fn Point.distance(self, other: Point) -> F64 { (other - self).length() }
pub fn Point.angle_to(self, other: Point) -> F64 { (other.y - @y).atan2(other.x - @x) }
pub fn Point.toward(self, other: Point, share: F64) -> Point { self + (other - self) * share }

pub fn Point.is_within(self, reach: F64, other: Point) -> Bool {
  across = other.x - @x
  down = other.y - @y
  across * across + down * down <= reach * reach
}

// The shorter turn from one heading to another, in radians.
pub fn turn_between(from: F64, to: F64) -> F64 { (to - from + pi).floor_mod(tau) - pi }

expect Point {}.is_within(5.0, Point { x: 3.0, y: 4.0 })
expect not Point {}.is_within(4.9, Point { x: 3.0, y: 4.0 })
expect turn_between(0.1, tau - 0.1).is_near(-0.2, 0.000001)
