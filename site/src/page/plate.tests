// How many degrees are hatched at each side, and the elevations that the rest reaches up and down
// to.
fn hatching(eyes: Animal, gaze: Gaze) -> (Int, Int, Int) {
  seen = seen_by(eyes, gaze.span)
  frame = seen.frame(gaze)
  bottom = frame.top - F64(frame.height) * frame.pixel
  (rounded(F64(seen.left) * frame.pixel), rounded(frame.top), rounded(bottom))
}

fn rounded(degrees: F64) -> Int { degrees.round().to_int_clamped() }

test "at 320° all but the pigeon are blind at the sides, and the snail above and below too" {
  widest = Gaze { bearing: 8000, elevation: -9000, span: 320_000 }
  expect seen_by(:pigeon, widest.span) == whole_plate
  expect Animal.all.map(eyes => hatching(eyes, widest))
    == [(0, 98, -116), (20, 98, -116), (40, 98, -116), (90, 61, -79)]
}

test "a picture has the view's middle, is as wide as its angle, and two thirds as tall" {
  expect whole_plate.frame(Gaze { bearing: 8000, elevation: -9000, span: 90_000 })
    == Frame { left: -37, top: 21, pixel: 0.125, width: 720, height: 480 }
}

test "each pixel that's seen is in just one patch, and a blind one is in none" (
  eyes: Animal,
  span: Span,
  spot: (u8, u8),
) {
  (x, y) = (Int(spot.0) * 719 / 255, Int(spot.1) * 479 / 255)
  seen = seen_by(eyes, span)
  count = seen.cut_up().count(it => it.left <= x < it.right and it.top <= y < it.bottom)
  expect count == if seen.left <= x < seen.right and seen.top <= y < seen.bottom { 1 } else { 0 }
}
