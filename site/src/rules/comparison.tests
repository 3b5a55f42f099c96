import ./vantage { from }
import ./visit { Visit, first_gaze }

// What the pigeon's, the bee's, the dog's and the snail's eyes catch.
fn caught(it: Vantage) -> List<List<Find>> {
  Animal.all.map(eyes => Find.all.filter(find => catches(it, eyes, find)))
}

test "in the opening view the pigeon catches the windfalls, and the dog what's in the dark" {
  expect caught(Visit().vantage()) == [[:windfalls], [], [:hedgehog, :owl], []]
}

test "one zoom in loses the windfalls and gains the ball, and the widest catches nothing" {
  expect caught(from(:pigeon, 8000, -9000, 66_666)) == [[:ball], [], [:hedgehog, :owl, :ball], []]
  expect caught(from(:pigeon, 8000, -9000, 320_000)) == [[], [], [], []]
}

test "only the bee catches anything in the view that she arrives in" {
  arrival = Vantage { place: :bee, gaze: first_gaze(:bee) }
  expect caught(arrival) == [[], [:bullseye, :spider, :brimstone], [], []]
}

test "a center on the picture's edge counts, also across north, and one just past it doesn't" {
  // The windfalls are at 333.734° and 23.936° down.
  expect catches(from(:pigeon, 18_734, -23_936, 90_000), :pigeon, :windfalls)
  expect not catches(from(:pigeon, 18_735, -23_936, 90_000), :pigeon, :windfalls)
  expect catches(from(:pigeon, 333_734, 6064, 90_000), :pigeon, :windfalls)
  expect not catches(from(:pigeon, 333_734, 6065, 90_000), :pigeon, :windfalls)
}

test "a center on the edge of the hatching counts, and one under it doesn't" {
  // The bee's bullseye is at 52.103°, and its eyes reach 140° each way.
  expect catches(from(:bee, 192_103, 0, 280_000), :bee, :bullseye)
  expect not catches(from(:bee, 192_104, 0, 280_000), :bee, :bullseye)
}

test "a tally names what's in the album, and counts the rest" {
  var album = Album(), visit = Visit()
  visit.face(:find(:ball))
  _ = album.discover(visit, :ball)
  closer = from(:pigeon, 8000, -9000, 66_666)
  expect tally(closer, :dog, album) == Tally { named: [:ball], not_found: 2 }
  expect tally(closer, :dog, Album()) == Tally { named: [], not_found: 3 }
  expect tally(closer, :bee, album) == Tally { named: [], not_found: 0 }
}
