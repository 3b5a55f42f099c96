const north = Ray { from: vec(0, 0, 0), toward: vec(0, 0, 1) }

test "a ray meets the near side of each solid" {
  expect ball(vec(0, 0, 5), 2).distance_along(north).is_near(3, 1e-9)
  expect oval(vec(0, 0, 5), vec(1, 2, 3)).distance_along(north).is_near(2, 1e-9)
  expect block(vec(0, 0, 5), vec(1, 2, 0.5)).distance_along(north).is_near(4.5, 1e-9)

  // Halfway up, the cone's radius is 1.
  expect tube(vec(0, -1, 5), vec(0, 1, 5), 2, taper: 0).distance_along(north).is_near(4, 1e-9)
}

test "a ray misses what's beside it or behind it" {
  expect ball(vec(2.1, 0, 5), 2).distance_along(north) == far
  expect ball(vec(0, 0, -5), 2).distance_along(north) == far
  expect block(vec(1.1, 0, 5), vec(1, 1, 1)).distance_along(north) == far
  expect tube(vec(0, 0.1, 5), vec(0, 2, 5), 1).distance_along(north) == far
}

test "a tube is hollow" {
  expect tube(vec(0, -1, 0), vec(0, 1, 0), 2).distance_along(north).is_near(2, 1e-9)
}

test "a dome is round on top, and open underneath" {
  cap = dome(vec(0, 1, 0), 2, 5)
  expect cap.distance_along(Ray { from: vec(0, 4, -9), toward: vec(0, 0, 1) }).is_near(7.4, 1e-9)
  expect cap.distance_along(Ray { from: vec(0, -9, 0), toward: up }).is_near(15, 1e-9)
  expect cap.distance_along(Ray { from: vec(0, 0.9, -9), toward: vec(0, 0, 1) }) == far
}

test "a cone's side faces outward and up" {
  cone = tube(vec(0, 0, 0), vec(0, 2, 0), 2, taper: 0)
  expect (cone.normal(cone.own(vec(1, 1, 0))) - unit(vec(1, 1, 0))).length() < 1e-9
}

test "a solid can be mirrored, turned, scaled and moved" {
  // Facing east, a model's left is to the north.
  pose = Pose { at: vec(0, 0, 1), facing: vec(1, 0, 0), scale: 2 }
  expect oval(vec(3, 0, 0), vec(1, 9, 9))
    .mirrored()
    .moved(pose)
    .distance_along(north)
    .is_near(5, 1e-9)
}
