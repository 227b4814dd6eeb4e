// Plays generated moves, in any order that buttons, keys and a pointer could give them.
import ../render/space { Point }
import ../rules/grid { Patch }
import ../rules/pots { Pot }
import ./advice { advice_for }
import ./grip { Grip, take_hold }
import ./layout { Layout }
import ./mender { through_json, try_to_seat }
import ./play { Play }
import ./pose { resting_pose }
import ./shelf { Shelf }

type Step =
  | seat(u8)
  | next
  | hint
  | put_down
  | press
  | spin(i8)
  | slide(i8)
  | turn(i8)
  | grab(u8, u8)
  | drag(u8, u8)
  | pour
  | wait(u8)

type Steps = List<Step> where it.size <= 40

// These two are a plain model, which reads only the lists of the shards' patches.
fn touches_seated(game: Play, shard: Int) -> Bool {
  var is_clay = List.filled(62, List.filled(120, false))
  for other, patches in game.mend.fracture.shards {
    for patch in patches {
      is_clay[patch.row + 1][patch.column] = game.mend.seated[other]
    }
  }

  game.mend.fracture.shards[shard].any(patch => {
    [(0, 0), (2, 0), (1, 1), (1, 119)].any(
      ((up, on)) => is_clay[patch.row + up][(patch.column + on) % 120]
    )
  })
}

fn most_water(game: Play) -> Int {
  var lowest = 60
  for shard, patches in game.mend.fracture.shards {
    if game.mend.seated[shard] { continue }
    for patch in patches { lowest = min(lowest, patch.row) }
  }

  100 * lowest
}

// A drag can leave the stage, which is 900 by 600.
fn point_at(x: u8, y: u8) -> Point { Point { x: 4.0 * F64(x) - 60.0, y: 3.0 * F64(y) - 80.0 } }

fn take_step(edit game: Play, edit held: Grip, stage: Layout, step: Step) {
  match step {
    :seat(choice) => {
      shard = 1 + Int(choice) % game.pot.loose_shards
      if game.mend.seated[shard] { return }
      has_neighbor = touches_seated(game, shard)
      expect try_to_seat(edit game, shard) == has_neighbor
    }
    :next => game.pick_next()
    :hint => game.hint()
    :put_down => game.put_down()
    :press => _ = game.press()
    :spin(twelfths) => game.spin(twelfths)
    :slide(rise) => game.slide(F64(rise))
    :turn(columns) => game.turn_pot(F64(columns))
    :grab(x, y) => held = take_hold(edit game, stage, point_at(x, y))
    :drag(x, y) => held.drag(edit game, stage, point_at(x, y), F64(x))
    :pour => game.start_pouring()
    :wait(eighths) => {
      // Anansi pours twelve rows a second.
      poured = if game.pouring == :idle { 0 } else { 150 * Int(eighths) }
      level = min(game.mend.water + poured, most_water(game))
      game.pour_for(F64(eighths) / 8.0)
      expect game.mend.water == level
    }
  }
}

test "any moves agree with a plain model, can be shown, and come back from a save" (
  pot: Pot,
  seed: u32,
  head_start: u8,
  steps: Steps,
) {
  set_time_limit(120s)
  var game = Play.dropped(pot, seed), held = Grip.pot, kept = Shelf()
  for _ in 0..Int(head_start) % pot.loose_shards {
    expect try_to_seat(edit game, game.mend.leaks()[0])
  }

  stage = Layout(900.0, 600.0, game.mend.shape, pot.loose_shards)
  kept.keep(game)
  for step in steps {
    take_step(edit game, edit held, stage, step)
    kept.keep(game)
    expect not advice_for(game).is_blank()
    for shard in game.scattered {
      expect resting_pose(game, stage, shard).center.distance_to(stage.base) < 1000.0
    }
  }

  expect through_json(kept).resume(pot).mend == game.mend
}
