// Smooth, repeatable blotches, for clouds, turf and bark.

// A number from 0 to 1, whose bumps are about 1 apart.
pub fn noise(x: F64, y: F64) -> F64 {
  (column, row) = (x.floor(), y.floor())
  (across, down) = (ease(0, 1, x - column), ease(0, 1, y - row))
  (i, j) = (u32.wrap(column.to_int_clamped()), u32.wrap(row.to_int_clamped()))
  top = scramble(i, j) * (1.0 - across) + scramble(i +% 1, j) * across
  bottom = scramble(i, j +% 1) * (1.0 - across) + scramble(i +% 1, j +% 1) * across
  top * (1.0 - down) + bottom * down
}

// Noise with smaller bumps on its bumps.
pub fn billows(x: F64, y: F64) -> F64 {
  noise(x, y) * 0.53
    + noise(x * 2.1 + 5.0, y * 2.1) * 0.27
    + noise(x * 4.7, y * 4.7 + 9.0) * 0.13
    + noise(x * 11.3, y * 11.3) * 0.07
}

// Goes smoothly from 0 to 1 as `x` goes from `from` to `to`.
pub fn ease(from: F64, to: F64, x: F64) -> F64 {
  t = ((x - from) / (to - from)).clamp(0.0, 1.0)
  t * t * (3.0 - 2.0 * t)
}

fn scramble(i: u32, j: u32) -> F64 {
  mixed = (i *% 374_761_393) +% (j *% 668_265_263)
  stirred = (mixed ^ (mixed >> 13)) *% 1_274_126_177
  F64(stirred ^ (stirred >> 16)) / 4_294_967_296.0
}

test "noise stays from 0 to 1, and has no seam at a whole number" (x: i16, y: i16) {
  expect 0.0 <= billows(F64(x) / 7.0, F64(y) / 7.0) <= 1.0
  expect noise(F64(x) - 1e-6, F64(y) / 7.0).is_near(noise(F64(x), F64(y) / 7.0), 1e-4)
}
