import ./light { even }

// Upright black and white bars, each `width` degrees wide.
fn bars(bearing: F64, width: F64) -> Light { even(F64(whole(bearing / width).floor_mod(2))) }

fn greens(bytes: [u8]) -> List<Int> { List.filled_by(bytes.size / 4, i => Int(bytes[i * 4 + 1])) }

// Whether the bars go from nearly black to nearly white in a picture that has pixels to spare.
fn resolves(eyes: Animal, width: F64) -> Bool {
  frame = Frame { left: 0, top: 0.5, pixel: width / 16.0, width: 64, height: 1 }
  row = greens(develop(eyes, frame, (bearing, _) => bars(bearing, width)))
  row.any(green => green < 40) and row.any(green => green > 215)
}

test "each eye blurs bars that the next sharper one resolves" {
  // The order is pigeon, bee, dog and snail.
  expect Animal.all.map(eyes => resolves(eyes, 0.08)) == [true, false, false, false]
  expect Animal.all.map(eyes => resolves(eyes, 0.4)) == [true, false, true, false]
  expect Animal.all.map(eyes => resolves(eyes, 1.6)) == [true, true, true, false]
  expect Animal.all.map(eyes => resolves(eyes, 6.0)) == [true, true, true, true]
}

test "east is to the right, and up is at the top" (eyes: Animal) {
  frame = Frame { left: -20, top: 20, pixel: 4, width: 10, height: 10 }
  picture =
    greens(develop(eyes, frame, (x, y) => even(if x > 0.0 and y > 0.0 { 1.0 } else { 0.0 })))
  expect [picture[0], picture[90], picture[99]] == [0, 0, 0] and picture[9] > 240
}

test "two pictures side by side are the same as one wide one" (eyes: Animal) {
  wide = Frame { left: -4, top: 3, pixel: 0.25, width: 32, height: 1 }
  halves = [Frame { ..wide, width: 16 }, Frame { ..wide, left: 0, width: 16 }]
  expect halves.flat_map(half => develop(eyes, half, (bearing, _) => bars(bearing, 1.3)))
    == develop(eyes, wide, (bearing, _) => bars(bearing, 1.3))
}
