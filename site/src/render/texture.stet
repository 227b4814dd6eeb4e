import ../rules/shape { mix }

// Red, green and blue run from 0 to 255, and the opacity from 0 to 1.
pub data Color { red: F64, green: F64, blue: F64, opacity: F64 = 1.0 }

pub fn rgb(red: Int, green: Int, blue: Int, opacity: F64 = 1.0) -> Color {
  Color { red: F64(red), green: F64(green), blue: F64(blue), opacity }
}

pub fn Color.toward(self, other: Color, share: F64) -> Color {
  Color {
    red: mix(@red, other.red, share),
    green: mix(@green, other.green, share),
    blue: mix(@blue, other.blue, share),
    opacity: mix(@opacity, other.opacity, share),
  }
}

// The limit lets JavaScript index pixels without big integers.
pub const max_pixels = 16_384
pub type Pixels = Int where 0 <= it <= max_pixels

// `texels` has four bytes for each color, a row at a time.
pub data Texture { width: Pixels, height: Pixels, texels: List<u8> }

// `color_at` is given how far across and up a texel is, each from 0 to 1.
pub fn Texture.new(width: Pixels, height: Pixels, color_at: fn(F64, F64) -> Color) -> Texture {
  var texels = List.filled(width * height * 4, u8(0))
  for y in 0..height {
    for x in 0..width {
      color = color_at((F64(x) + 0.5) / F64(width), (F64(y) + 0.5) / F64(height))
      write_color(edit texels, y * width + x, color)
    }
  }

  Texture { width, height, texels }
}

pub fn plain(color: Color) -> Texture { Texture(1, 1, (_, _) => color) }

// A texture repeats across, but not up.
pub inline fn Texture.at(self, u: F64, v: F64) -> Color {
  x = ((u - u.floor()) * F64(@width)).to_int_clamped(0, @width - 1)
  y = (v * F64(@height)).to_int_clamped(0, @height - 1)
  read_color(@texels, y * @width + x)
}

pub inline fn read_color(bytes: [u8], index: Int) -> Color {
  Color {
    red: F64(bytes[index * 4]),
    green: F64(bytes[index * 4 + 1]),
    blue: F64(bytes[index * 4 + 2]),
    opacity: F64(bytes[index * 4 + 3]) / 255.0,
  }
}

pub inline fn write_color(edit bytes: [u8], index: Int, color: Color) {
  bytes[index * 4] = to_byte(color.red)
  bytes[index * 4 + 1] = to_byte(color.green)
  bytes[index * 4 + 2] = to_byte(color.blue)
  bytes[index * 4 + 3] = to_byte(color.opacity * 255.0)
}

inline fn to_byte(level: F64) -> u8 { u8((level + 0.5).to_int_clamped(0, 255)) }
