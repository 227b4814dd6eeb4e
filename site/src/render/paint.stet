// The painted bands of each pot, and the other materials that it's drawn in.
import math { tau }
import ../rules/grid { rows }
import ../rules/pots { Pot }
import ../rules/shape { Shape }
import ./mesh { Material }
import ./surface { repeats }
import ./texture { Color, Texture, plain, rgb }

const clay = rgb(200, 104, 58)
const soot = rgb(50, 31, 28)
const chalk = rgb(246, 228, 192)
const ochre = rgb(232, 170, 56)
const green = rgb(44, 116, 88)
const red = rgb(150, 40, 34)

// The ghost shows only a band's `ground`, and leaves its pattern to the shards.
table Motif | ground: Color {
  line      | soot
  zigzag    | chalk
  teeth     | ochre
  beads     | red
  kente     | green
  webs      | soot
}

// A band covers the rows `from` one `to` another.
data Band { from: F64, to: F64, motif: Motif }

fn Band.new(from: F64, to: F64, motif: Motif) -> Band { Band { from, to, motif } }

fn bands_of(pot: Pot) -> List<Band> {
  match pot {
    :water => [
      Band(16.0, 19.5, :zigzag), Band(21.2, 21.8, :line), Band(23.5, 33.0, :webs),
      Band(35.5, 39.5, :kente), Band(42.0, 45.0, :teeth), Band(52.0, 55.0, :beads),
      Band(58.5, 60.0, :line),
    ]
    :wine => [
      Band(15.0, 18.0, :beads), Band(20.5, 25.0, :kente), Band(28.0, 35.5, :webs),
      Band(38.0, 41.5, :zigzag), Band(44.0, 44.6, :line), Band(49.5, 53.0, :teeth),
      Band(58.5, 60.0, :line),
    ]
    :wisdom => [
      Band(14.0, 17.0, :teeth), Band(18.5, 26.5, :webs), Band(28.5, 31.5, :zigzag),
      Band(35.0, 37.0, :beads), Band(41.0, 45.0, :kente), Band(47.0, 50.0, :zigzag),
      Band(54.5, 56.5, :teeth), Band(59.0, 60.0, :line),
    ]
  }
}

pub data Materials {
  outside: Material,
  inside: Material,
  edge: Material,
  silk: Material,
  ghost: Material,
}

pub fn Materials.new(pot: Pot) -> Materials {
  (shape, bands) = (pot.shape(), bands_of(pot))
  outside = Texture(768, 1024, (u, v) => weathered(paint_at(shape, bands, u, v * F64(rows)), u, v))
  Materials {
    outside: Material { texture: outside, gloss: 42.0 },
    inside: Material {
      texture: Texture(256, 512, (u, v) => weathered(ridged(v), u, v)),
      gloss: 8.0,
    },
    edge: Material { texture: plain(rgb(250, 188, 134)) },
    silk: Material { texture: plain(rgb(255, 220, 130)), gloss: 140.0 },
    ghost: Material {
      texture: Texture(1, 1024, (_, v) => ghost_at(bands, v * F64(rows))),
      gloss: 60.0,
      is_glassy: true,
    },
  }
}

fn ghost_at(bands: [Band], row: F64) -> Color {
  mist = rgb(196, 214, 255, opacity: 0.42)
  band = bands.first_where(it => it.from <= row < it.to) else return mist
  band.motif.ground.toward(mist, 0.08)
}

// The potter's fingers left ridges inside, which run level with the ground.
fn ridged(v: F64) -> Color {
  rgb(134, 70, 44).toward(soot, 0.28 + 0.09 * (v * 170.0).sin())
}

// Adds the grain of the clay, and clouds from the fire.
fn weathered(color: Color, u: F64, v: F64) -> Color {
  grain = fraction((u * 9_871.0 + v * 78_233.0).sin() * 43_758.5)
  cloud = (tau * u + 9.0 * v).sin() * (2.0 * tau * u - 14.0 * v).sin()
  color.toward(soot, 0.1 * grain + 0.06 * (1.0 + cloud))
}

fn fraction(x: F64) -> F64 { x - x.floor() }

fn paint_at(shape: Shape, bands: [Band], u: F64, row: F64) -> Color {
  band = bands.first_where(it => it.from <= row < it.to) else return clay

  // A band has an even number of cells, so that two signs can alternate, and they're nearly square.
  length = tau * shape.ring_at((band.from + band.to) / 2.0).radius / repeats
  cells = 2.0 * (length / ((band.to - band.from) * shape.row_length) / 2.0).round()
  motif_at(band.motif, u * cells, (row - band.from) / (band.to - band.from))
}

// `along` counts cells round the pot, and `y` runs from 0 to 1 up the band.
fn motif_at(motif: Motif, along: F64, y: F64) -> Color {
  x = fraction(along) - 0.5
  is_even = fraction(along / 2.0) < 0.5
  match motif {
    :zigzag if (y - 0.26 - x.abs()).abs() < 0.12 => soot
    :teeth if y < 0.9 - 1.8 * x.abs() => soot
    :beads if x.hypot(y - 0.5) < 0.24 => chalk
    :kente if (y - 0.5).abs() > 0.43 => chalk
    :kente if is_even and (x.abs() * 8.0).round() + ((y - 0.5).abs() * 8.0).round() < 3.0 => ochre
    :kente if not is_even and x.abs() < 0.3 and fraction(x * 4.0 + 0.2) < 0.4 => soot
    :webs if 0.44 < (y - 0.5).abs() < 0.47 => ochre
    :webs if is_even and is_on_web(x, y - 0.5) => chalk
    :webs if not is_even and is_on_rings(x.hypot(y - 0.5)) => ochre
    else => motif.ground
  }
}

// This is Ananse Ntontan, the Adinkra sign of the spider's web, which stands for wisdom.
fn is_on_web(x: F64, y: F64) -> Bool {
  radius = x.hypot(y)
  from_spoke = (fraction(x.atan2(y) / tau * 7.0 + 0.5) - 0.5).abs() * tau / 7.0
  is_on_spoke = from_spoke * radius < 0.017 and 0.07 < radius < 0.38
  is_on_spoke
    or (radius - 0.08).abs() < 0.017
    or (radius - 0.29 + 0.055 * (from_spoke * 3.5).sin()).abs() < 0.015
}

// This is Adinkrahene, the chief of the Adinkra signs.
fn is_on_rings(radius: F64) -> Bool { radius < 0.3 and fraction(radius * 10.0) > 0.55 }
