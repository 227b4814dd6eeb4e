import ./texture { plain, rgb }

fn fill_square(edit picture: Picture, z: F64, texture: Texture) {
  (a, c) = (Corner { x: -2.0, y: -2.0, z }, Corner { x: 6.0, y: 6.0, z, u: 1.0 })
  picture.fill(a, Corner { x: -2.0, y: 6.0, z }, c, texture)
  picture.fill(a, c, Corner { x: 6.0, y: -2.0, z, u: 1.0 }, texture)
}

test "two triangles that share an edge cover each pixel once" {
  var picture = Picture(4, 4)
  fill_square(edit picture, 0.0, plain(rgb(10, 20, 30, opacity: 0.2)))
  for pixel in picture.pixels.chunks(4) { expect pixel == [10, 20, 30, 51] }
}

test "what's nearer hides what's behind it, unless it can be seen through" {
  var picture = Picture(4, 4)
  fill_square(edit picture, 5.0, plain(rgb(200, 0, 0)))
  fill_square(edit picture, 1.0, plain(rgb(0, 200, 0)))
  expect picture.pixels[..4] == [200, 0, 0, 255]
  fill_square(edit picture, 9.0, plain(rgb(0, 0, 200, opacity: 0.2)))
  expect picture.pixels[..4] == [160, 0, 40, 255]
}

test "a texture is stretched across a triangle" {
  var picture = Picture(4, 1)
  fill_square(edit picture, 0.0, Texture(8, 1, (u, _) => Color { ..rgb(0, 0, 0), red: u * 160.0 }))
  expect List.filled_by(4, x => picture.pixels[x * 4]) == [50, 70, 90, 110]
}

test "a triangle that faces away isn't drawn" {
  var picture = Picture(4, 4)
  (a, b, c) = (Corner { x: 0.0, y: 0.0 }, Corner { x: 4.0, y: 0.0 }, Corner { x: 0.0, y: 4.0 })
  picture.fill(a, b, c, plain(rgb(9, 9, 9)))
  expect picture.pixels.all(byte => byte == 0)
}
