import ./visit { first_gaze }

fn from(place: Animal, bearing: Int, elevation: Int, span: Int) -> Comparison {
  Comparison { place, gaze: Gaze { bearing, elevation, span } }
}

// What the pigeon's, the bee's, the dog's and the snail's eyes catch.
fn caught(it: Comparison) -> List<List<Find>> {
  Animal.all.map(eyes => Find.all.filter(find => it.catches(eyes, find)))
}

test "in the opening view the pigeon catches the windfalls, and the dog what's in the dark" {
  expect caught(Comparison(Visit())) == [[:windfalls], [], [:hedgehog, :owl], []]
}

test "one zoom in loses the windfalls and gains the ball, and the widest catches nothing" {
  expect caught(from(:pigeon, 8000, -9000, 66_666)) == [[:ball], [], [:hedgehog, :owl, :ball], []]
  expect caught(from(:pigeon, 8000, -9000, 320_000)) == [[], [], [], []]
}

test "only the bee catches anything in the view that she arrives in" {
  arrival = Comparison { place: :bee, gaze: first_gaze(:bee) }
  expect caught(arrival) == [[], [:bullseye, :spider, :brimstone], [], []]
}

test "a center on the picture's edge counts, also across north, and one just past it doesn't" {
  // The windfalls are at 333.734° and 23.936° down.
  expect from(:pigeon, 18_734, -23_936, 90_000).catches(:pigeon, :windfalls)
  expect not from(:pigeon, 18_735, -23_936, 90_000).catches(:pigeon, :windfalls)
  expect from(:pigeon, 333_734, 6064, 90_000).catches(:pigeon, :windfalls)
  expect not from(:pigeon, 333_734, 6065, 90_000).catches(:pigeon, :windfalls)
}

test "a center on the edge of the hatching counts, and one under it doesn't" {
  // The bee's bullseye is at 52.103°, and its eyes reach 140° each way.
  expect from(:bee, 192_103, 0, 280_000).catches(:bee, :bullseye)
  expect not from(:bee, 192_104, 0, 280_000).catches(:bee, :bullseye)
}

test "a tally names what's in the album, and counts the rest" {
  var album = Album(), visit = Visit()
  visit.face(:find(:ball))
  _ = album.discover(visit, :ball)
  closer = from(:pigeon, 8000, -9000, 66_666)
  expect closer.tally(:dog, album) == Tally { named: [:ball], not_found: 2 }
  expect closer.tally(:dog, Album()) == Tally { named: [], not_found: 3 }
  expect closer.tally(:bee, album) == Tally { named: [], not_found: 0 }
}

test "zooming in and out again is the same view, but the smallest turn by a key isn't" {
  expect from(:pigeon, 0, 0, 100_000).is_same_view(from(:pigeon, 359_999, 0, 99_999))
  expect not from(:pigeon, 0, 0, 100_000).is_same_view(from(:dog, 0, 0, 100_000))
  expect not from(:pigeon, 0, 0, 8000).is_same_view(from(:pigeon, 400, 0, 8000))
  expect not from(:pigeon, 0, 0, 8000).is_same_view(from(:pigeon, 0, 400, 8000))
  expect not from(:pigeon, 0, 0, 8000).is_same_view(from(:pigeon, 0, 0, 8779))
}
