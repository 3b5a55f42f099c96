test "the pigeon has blue sky above it and green grass below" {
  scene = grow()
  (sky, grass) = (look(scene, :pigeon, 0, 35).light, look(scene, :pigeon, 0, -40).light)
  expect sky.blue > sky.green > sky.red
  expect grass.green > grass.red > grass.blue
}
