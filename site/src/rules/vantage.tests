pub fn from(place: Animal, bearing: Int, elevation: Int, span: Int) -> Vantage {
  Vantage { place, gaze: Gaze { bearing, elevation, span } }
}

test "zooming in and out again is the same view, but the smallest turn by a key isn't" {
  expect from(:pigeon, 0, 0, 100_000).is_same_view(from(:pigeon, 359_999, 0, 99_999))
  expect not from(:pigeon, 0, 0, 100_000).is_same_view(from(:dog, 0, 0, 100_000))
  expect not from(:pigeon, 0, 0, 8000).is_same_view(from(:pigeon, 400, 0, 8000))
  expect not from(:pigeon, 0, 0, 8000).is_same_view(from(:pigeon, 0, 400, 8000))
  expect not from(:pigeon, 0, 0, 8000).is_same_view(from(:pigeon, 0, 0, 8779))
}
