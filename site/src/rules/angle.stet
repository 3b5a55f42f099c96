// The rules count angles in whole thousandths of a degree, so that they can be proved exactly.

pub const degree = 1000
pub const full_turn = 360 * degree

// A direction around the compass, clockwise from north.
pub type Bearing = Int where 0 <= it < full_turn

pub fn bearing(angle: Int) -> Bearing { angle.floor_mod(full_turn) }

// The shorter way around, which is positive to the right.
pub fn turn_between(from: Bearing, to: Bearing) -> Int {
  claim -full_turn / 2 <= result < full_turn / 2
  claim (from + result).floor_mod(full_turn) == to

  (to - from + full_turn / 2).floor_mod(full_turn) - full_turn / 2
}

pub fn in_degrees(angle: Int) -> F64 { F64(angle) / F64(degree) }

// The nearest whole angle. No gesture turns as far as the limit, which only keeps sums small.
pub fn from_degrees(degrees: F64) -> Int {
  (degrees * F64(degree)).round().to_int_clamped(-100 * full_turn, 100 * full_turn)
}

expect turn_between(350 * degree, 10 * degree) == 20 * degree
expect turn_between(10 * degree, 350 * degree) == -20 * degree
expect bearing(-1) == 359_999
expect from_degrees(-1.2346) == -1235
