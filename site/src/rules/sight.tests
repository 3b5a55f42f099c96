fn thing(size: Int, contrast: Int) -> Sighting {
  Sighting {
    bearing: 1000,
    elevation: 0,
    half_width: size / 2,
    half_height: size,
    size,
    contrasts: [contrast; 4],
  }
}

fn facing(bearing: Int, span: Int) -> Gaze { Gaze { bearing, elevation: 0, span } }

test "the same thing is large enough for sharp eyes and too small for coarse ones" {
  expect Animal.all.map(animal => thing(800, 50).verdict_at_best(animal))
    == [:clear, :too_small, :clear, :too_small]
  expect thing(799, 50).verdict_at_best(:dog) == :too_small
}

test "a thing that's too like its background is lost, however large" {
  expect thing(90_000, 11).verdict_at_best(:pigeon) == :too_faint
  expect thing(90_000, 12).verdict_at_best(:pigeon) == :clear
}

test "zooming in helps with a speck, but not with what the eyes can't resolve" {
  expect thing(1000, 50).verdict(:dog, facing(1000, 50_001)) == :needs_zoom
  expect thing(1000, 50).verdict(:dog, facing(1000, 50_000)) == :clear
  expect thing(1000, 50).verdict(:bee, facing(1000, 40_000)) == :too_small
}

test "a thing has to be near the middle of the view, even across north" {
  // Its own 2° and the fingertip's 1° make 3° across, and it's 2° more upward.
  expect thing(4000, 50).is_made_out(:dog, facing(358_000, 50_000))
  expect not thing(4000, 50).is_made_out(:dog, facing(357_999, 50_000))
  expect thing(4000, 50).is_made_out(:dog, Gaze { ..facing(1000, 50_000), elevation: 5000 })
  expect not thing(4000, 50).is_made_out(:dog, Gaze { ..facing(1000, 50_000), elevation: 5001 })
  expect not thing(4000, 50).is_made_out(:dog, facing(181_000, 200_000))
}

test "the same margin holds to the right of a thing, and below it" {
  expect thing(4000, 50).is_made_out(:dog, facing(4000, 50_000))
  expect not thing(4000, 50).is_made_out(:dog, facing(4001, 50_000))
  expect thing(4000, 50).is_made_out(:dog, Gaze { ..facing(1000, 50_000), elevation: -5000 })
  expect not thing(4000, 50).is_made_out(:dog, Gaze { ..facing(1000, 50_000), elevation: -5001 })
}
