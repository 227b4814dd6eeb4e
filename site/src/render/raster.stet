// A 2D canvas can't wrap paint round a curve or hide one surface behind another, so triangles are
// filled here, a pixel at a time.
import ./texture { Color, Pixels, Texture, read_color, write_color }

// `pixels` is laid out as a canvas wants it, and `depths` has the z of what each one shows.
pub data Picture { width: Pixels, height: Pixels, pixels: List<u8>, depths: List<F32> }

pub fn Picture.new(width: Pixels, height: Pixels) -> Picture {
  Picture {
    width,
    height,
    pixels: List.filled(width * height * 4, u8(0)),
    depths: List.filled(width * height, F32.min_value()),
  }
}

// A point of a triangle. The texture's color at `u` and `v` is multiplied by `light`, and then
// `shine` is added.
pub data Corner {
  x: F64,
  y: F64,
  z: F64 = 0.0,
  u: F64 = 0.0,
  v: F64 = 0.0,
  light: F64 = 1.0,
  shine: F64 = 0.0,
  opacity: F64 = 1.0,
}

// Draws a triangle if its corners run counterclockwise, which means that it faces the viewer.
pub fn Picture.fill(edit self, a: Corner, b: Corner, c: Corner, texture: Texture) {
  area = span(a, b, c.x, c.y)
  if area <= 0.0 { return }

  top = first_pixel(min(a.y, min(b.y, c.y)), @height)
  bottom = first_pixel(max(a.y, max(b.y, c.y)), @height)
  for row in top..bottom {
    y = F64(row) + 0.5
    left = first_pixel(crossing(a, b, c, y), @width)
    right = first_pixel(crossing(c, b, a, y), @width)
    for column in left..right {
      x = F64(column) + 0.5
      (of_b, of_c) = (span(c, a, x, y) / area, span(a, b, x, y) / area)
      of_a = 1.0 - of_b - of_c
      index = row * @width + column
      z = F32(a.z * of_a + b.z * of_b + c.z * of_c)
      if z < @depths[index] { continue }

      texel = texture.at(a.u * of_a + b.u * of_b + c.u * of_c, a.v * of_a + b.v * of_b + c.v * of_c)
      light = a.light * of_a + b.light * of_b + c.light * of_c
      shine = a.shine * of_a + b.shine * of_b + c.shine * of_c
      color = Color {
        red: texel.red * light + shine,
        green: texel.green * light + shine * 0.92,
        blue: texel.blue * light + shine * 0.8,
        opacity: texel.opacity * (a.opacity * of_a + b.opacity * of_b + c.opacity * of_c),
      }

      if color.opacity > 0.99 {
        @depths[index] = z
        write_color(edit @pixels, index, color)
      } else {
        write_color(edit @pixels, index, over(color, read_color(@pixels, index)))
      }
    }
  }
}

// Twice the area of the triangle that two corners make with a point.
inline fn span(from: Corner, to: Corner, x: F64, y: F64) -> F64 {
  (x - from.x) * (to.y - from.y) - (y - from.y) * (to.x - from.x)
}

// The first pixel whose middle is at or past an edge.
inline fn first_pixel(edge: F64, limit: Pixels) -> Pixels {
  (edge - 0.5).ceil().to_int_clamped(0, limit)
}

// Where a walk from a to b to c and back crosses a row on its way down. Two triangles work out an
// edge that they share in the same way, so they leave no gap and don't overlap.
inline fn crossing(a: Corner, b: Corner, c: Corner, y: F64) -> F64 {
  if a.y <= y < b.y { return x_between(a, b, y) }
  if b.y <= y < c.y { x_between(b, c, y) } else { x_between(c, a, y) }
}

inline fn x_between(from: Corner, to: Corner, y: F64) -> F64 {
  from.x + (to.x - from.x) * (y - from.y) / (to.y - from.y)
}

inline fn over(top: Color, under: Color) -> Color {
  opacity = top.opacity + under.opacity * (1.0 - top.opacity)
  Color { ..under.toward(top, top.opacity / max(opacity, 0.001)), opacity }
}
