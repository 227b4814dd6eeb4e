import ../rules/pots { Pot }

test "every shard has a bed of its own, on the stage and clear of the pot" {
  pot = each(Pot.all)
  (width, height) = each((960.0, 620.0), (360.0, 480.0), (700.0, 700.0), (2200.0, 900.0))
  laid = Layout(width, height, pot.shape(), pot.loose_shards)
  half = laid.bed_size / 2.0
  expect laid.beds.size >= pot.loose_shards and laid.bed_size >= 40.0
  for i, bed in laid.beds {
    expect half <= bed.x <= width - half and half <= bed.y <= height - half
    expect laid.beds[..i].all(other => other.distance_to(bed) > laid.bed_size - 0.01)
    is_beside = (bed.x - laid.base.x).abs() - half > pot.shape().widest_radius() * laid.scale
    expect is_beside or bed.y - half > laid.base.y
  }
}
