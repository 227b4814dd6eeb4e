import json { Json }
import ./shape { Shape }

// `loose_shards` leaves out the foot, which lands upright and is where each mend begins. A wager
// begins with `stake` threads.
pub table Pot | title: Str      | loose_shards: Int | stake: Int {
  water       | "Water pot"     | 10                | 3
  wine        | "Palm-wine jar" | 16                | 4
  wisdom      | "Pot of wisdom" | 24                | 5
}

Pot is Json

pub fn Pot.next(self) -> Pot? { Pot.all.get(Int(self) + 1) }

pub fn Pot.shape(self) -> Shape {
  match self {
    :water => Shape([
      (0.0, 0.0), (70.0, 4.0), (150.0, 85.0), (172.0, 175.0), (128.0, 240.0), (66.0, 266.0),
      (68.0, 304.0), (98.0, 332.0),
    ])
    :wine => Shape([
      (0.0, 0.0), (62.0, 4.0), (112.0, 90.0), (168.0, 200.0), (122.0, 256.0), (54.0, 284.0),
      (50.0, 350.0), (80.0, 396.0),
    ])
    // A double gourd has the same girth at four heights, so its bend alone can mislead.
    :wisdom => Shape([
      (0.0, 0.0), (80.0, 4.0), (168.0, 80.0), (180.0, 165.0), (124.0, 218.0), (78.0, 244.0),
      (130.0, 292.0), (118.0, 346.0), (58.0, 378.0), (62.0, 404.0), (84.0, 426.0),
    ])
  }
}
