// The clay's grain darkens its paint by up to a fifth.
fn looks_like(a: Color, b: Color) -> Bool {
  (a.red - b.red).hypot(a.green - b.green).hypot(a.blue - b.blue) < 50.0
}

test "the ghost has a band just where the shards do, and in a color that they have there" {
  set_time_limit(120s)
  materials = Materials(each(Pot.all))
  var banded = 0
  for line in 0..1024 {
    v = (F64(line) + 0.5) / 1024.0
    ghost = materials.ghost.texture.at(0.0, v)
    painted = List.filled_by(256, x => materials.outside.texture.at(F64(x) / 256.0, v))
    is_band = ghost.opacity > 0.5
    expect is_band == painted.any(color => not looks_like(color, clay))
    if is_band and painted.any(color => looks_like(color, ghost)) { banded += 1 }
  }

  // Some bands have a border of another color, so not every line of them matches.
  expect banded > 1024 / 3
}
