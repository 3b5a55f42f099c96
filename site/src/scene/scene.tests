import ./light { even }
import ./paint { matte }
import ./solid { ball }
import ./space { vec }

const straight_down = Ray { from: vec(0, 2, 0), toward: vec(0, -1, 0) }
const stone = Shape { solid: ball(vec(0, 1, 0), 0.2), paint: matte(0x808080), target: :find(:ball) }

fn brightness(scene: Scene) -> F64 { scene.glimpse(straight_down, :dog).light.total() }

test "a ray tells what it met, but never the animal that it starts in" {
  head = Shape { ..stone, solid: ball(vec(0, 1.7, 0), 0.1), target: :animal(:dog) }
  scene = Scene([stone, head], [])
  expect scene.glimpse(straight_down, :dog).target == Target.find(:ball)
  expect scene.glimpse(straight_down, :bee).target == Target.animal(:dog)
  expect scene.glimpse(Ray { from: vec(0, 2, 0), toward: up }, :dog).target is none
}

test "a shadow is dim, and a hollow is dimmer" {
  parasol = Shape { ..stone, solid: ball(vec(0, 1.2, 0) + sky.sun * 2.0, 0.5) }
  hollow = Hollow { space: ball(vec(0, 1, 0), 1), light: 0.01 }
  sunny = brightness(Scene([stone], []))
  expect sunny * 0.3 < brightness(Scene([stone, parasol], [])) < sunny * 0.6
  expect brightness(Scene([stone], [hollow])) < sunny * 0.02
}

test "only the marked part of a marked surface is the target" {
  petal = Shape { ..stone, paint: matte(0xffffff, :mark(even(0.1), 0.0)) }
  scene = Scene([petal], [])
  expect scene.glimpse(straight_down, :bee).target is none
  expect scene.glimpse(Ray { from: vec(0, 0.1, 0), toward: up }, :bee).target == Target.find(:ball)
}
