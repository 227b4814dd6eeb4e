// A pot is round, so one line from its base to its rim gives its whole shape. Lengths are in
// millimeters unless they say otherwise.
import math { pi }
import ./grid { rows }

// A circle round the outside of the pot. `lean` is how far the wall there faces up, in radians, so
// it's negative under the belly and positive on the shoulder.
pub data Ring { radius: F64, height: F64, lean: F64 = 0.0 }

// Ring n runs along the bottom of row n, and the last is the rim. They're `row_length` apart.
pub type Shape { rings: List<Ring>, pub readonly row_length: F64 }
  claim @rings.size == rows + 1

// The potter drew the clay up from the base, so the wall thins all the way to the rim.
pub fn wall_microns(row: Int) -> Int { 17_000 - 200 * row }

pub fn wall_at(row: F64) -> F64 {
  mix(F64(wall_microns(0)), F64(wall_microns(rows)), row / F64(rows)) / 1000.0
}

pub fn mix(from: F64, to: F64, share: F64) -> F64 { from + (to - from) * share }

fn Ring.toward(self, other: Ring, share: F64) -> Ring {
  Ring {
    radius: mix(@radius, other.radius, share),
    height: mix(@height, other.height, share),
    lean: mix(@lean, other.lean, share),
  }
}

fn Ring.distance_to(self, other: Ring) -> F64 {
  (other.radius - @radius).hypot(other.height - @height)
}

// Rounds off a rough outline, whose points are each a radius and a height.
pub fn Shape.new(outline: [(F64, F64)]) -> Shape {
  var line = outline.map(((radius, height)) => Ring { radius, height })
  for _ in 0..5 { line = cut_corners(line) }

  var lengths: List<F64> = [0.0]
  for i in 1..line.size {
    lengths.push(lengths[i - 1] + line[i - 1].distance_to(line[i]))
  }

  row_length = lengths[line.size - 1] / F64(rows)
  rings = List.filled_by(rows + 1, row => ring_along(line, lengths, F64(row) * row_length))
  Shape { rings, row_length }
}

fn cut_corners(line: [Ring]) -> List<Ring> {
  var rounder: List<Ring> = [line[0]]
  for i in 1..line.size {
    rounder.push(line[i - 1].toward(line[i], 0.25))
    rounder.push(line[i - 1].toward(line[i], 0.75))
  }

  rounder.push(line[line.size - 1])
  rounder
}

fn ring_along(line: [Ring], lengths: [F64], length: F64) -> Ring {
  end = lengths.partition_point(it => it <= length).clamp(1, line.size - 1)
  (from, to) = (line[end - 1], line[end])
  share = (length - lengths[end - 1]) / from.distance_to(to)
  Ring { ..from.toward(to, share), lean: (from.radius - to.radius).atan2(to.height - from.height) }
}

// The row may have a fraction. One that's past either end gives the ring at that end.
pub fn Shape.ring_at(self, row: F64) -> Ring {
  lower = row.to_int_clamped(0, rows - 1)
  @rings[lower].toward(@rings[lower + 1], (row - F64(lower)).clamp(0.0, 1.0))
}

// The ring on the inside of the wall, straight through from `ring_at`.
pub fn Shape.inner_ring_at(self, row: F64) -> Ring { @ring_at(row).raised(-wall_at(row)) }

pub fn Ring.raised(self, lift: F64) -> Ring {
  Ring {
    radius: max(0.0, @radius + lift * @lean.cos()),
    height: @height + lift * @lean.sin(),
    lean: @lean,
  }
}

pub fn Shape.height(self) -> F64 { @rings[rows].height }

pub fn Shape.widest_radius(self) -> F64 { @widest_between(0.0, F64(rows)) }

pub fn Shape.widest_between(self, low_row: F64, high_row: F64) -> F64 {
  var widest = max(@ring_at(low_row).radius, @ring_at(high_row).radius)
  for row, ring in @rings {
    if low_row < F64(row) < high_row { widest = max(widest, ring.radius) }
  }

  widest
}

// How much water the pot holds when it's filled to this row.
pub fn Shape.liters_below(self, row: F64) -> F64 {
  surface = @ring_at(row).height
  var volume = 0.0
  for slice in 0..rows {
    (low, high) = (@inner_ring_at(F64(slice)), @inner_ring_at(F64(slice + 1)))
    radius = (low.radius + high.radius) / 2.0
    volume += pi * radius * radius * (min(high.height, surface) - min(low.height, surface))
  }

  volume / 1_000_000.0
}
