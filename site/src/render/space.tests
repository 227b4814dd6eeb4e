import math { pi }

test "rotations are made in the order that they're written" {
  // The nearest point goes to the right, and then clockwise to the bottom.
  turned = yaw(pi / 2.0).then(roll(pi / 2.0)).apply(Vector { z: 1.0 })
  expect turned.minus(Vector { y: -1.0 }).length() < 1e-9
}

test "a camera that looks down shows what's nearer lower on the screen" {
  camera = Camera { rotation: pitch(pi / 6.0), center: Point { x: 50.0, y: 50.0 }, scale: 2.0 }
  seen = camera.project(Vector { x: 3.0, z: 10.0 })
  expect seen.x == 56.0 and seen.y.is_near(60.0, 1e-9)
}
