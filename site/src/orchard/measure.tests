import ../scene/light { color }
import ../scene/paint { matte }
import ../scene/scene { Shape }
import ../scene/solid { ball, block }
import ../scene/space { heading, vec }

// A ball with a radius of 1, 10 meters from the dog, is 2 asin(0.1) or 11.48° across.
const middle = eye_of(:dog) + heading(100, 30) * 10.0
const black_ball = Shape { solid: ball(middle, 1), paint: matte(0x000000), target: :find(:ball) }

test "a ball is measured where it is, and as large as it looks" {
  seen = try measure(Scene([black_ball], []), :dog, :find(:ball))
  expect (seen.bearing - 100_000).abs() < 300 and (seen.elevation - 30_000).abs() < 300
  expect (seen.size - 11_480).abs() < 150 and (seen.half_height - 5740).abs() < 300
  expect seen.contrasts.all(contrast => contrast > 60)
}

test "only the part that shows counts" {
  half = Shape {
    solid: block(
      eye_of(:dog) + heading(100) * 2.0 + heading(10) * 3.0,
      vec(3, 9, 0.001),
      facing: heading(100),
    ),
    paint: matte(0xffffff),
  }

  whole = Shape { ..half, solid: ball(middle, 1.5) }
  seen = try measure(Scene([black_ball, half], []), :dog, :find(:ball))
  expect (seen.size - 8120).abs() < 400  // 11.48° / √2
  expect measure(Scene([black_ball, whole], []), :dog, :find(:ball)) is none
}

test "a mark is compared with the surface that it's on" {
  marked = Shape {
    ..black_ball,
    paint: matte(0x808080, :mark(color(0x808080, ultraviolet: 0.9), 0.0)),
  }

  seen = try measure(Scene([marked], []), :dog, :find(:ball))
  expect Animal.all.filter(eyes => seen.contrast_for(eyes) >= 12) == [:bee]
}
