// The units that the rules and the picture share. The cave is seen from the side, with its throat
// on the left and the open sky on the right.
pub const width = 1200.0
pub const height = 620.0

// The rules move in whole ticks, so a night plays out the same way on every screen.
pub const ticks_per_second = 60

// A place in the cave, with y pointing down.
pub data Point { x: F64, y: F64 }
pub Point is vector

pub fn Point.length(self) -> F64 { (@x * @x + @y * @y).sqrt() }

pub fn Point.distance_to(self, other: Point) -> F64 { (other - self).length() }

pub fn seconds(ticks: Int) -> F64 { F64(ticks) / F64(ticks_per_second) }

// Rises smoothly from 0 to 1 as `value` goes from `low` to `high`.
pub fn ease(value: F64, low: F64, high: F64) -> F64 {
  part = ((value - low) / (high - low)).clamp(0.0, 1.0)
  part * part * (3.0 - 2.0 * part)
}

pub fn mix(from: F64, to: F64, part: F64) -> F64 { from + (to - from) * part }

// A number from 0 to 1 that looks random, but is always the same for the same arguments. A
// different `salt` gives an unrelated one.
pub fn scatter(number: Int, salt: Int) -> F64 {
  ((F64(number) * 12.9898 + F64(salt) * 78.233).sin() * 43758.5453).floor_mod(1.0)
}

expect Point { x: 1.0, y: 2.0 }.distance_to(Point { x: 4.0, y: 6.0 }) == 5.0
expect [0.0, 10.0, 15.0, 20.0, 99.0].map(x => ease(x, 10.0, 20.0)) == [0.0, 0.0, 0.5, 1.0, 1.0]
