// Steps that the page tests share. They find things on the canvas by breaking a twin of its pot.
import json
import test_tabs { BrowserTab, TestColor, css, open_blank_tab, wait }
import ./play/aim { point_of }
import ./play/layout { Layout }
import ./play/play { Play }
import ./play/shelf { Shelf }
import ./render/space { Point }
import ./render/surface { Spot }
import ./rules/pots { Pot }

pub data Player { tab: BrowserTab, twin: Play }

pub fn Player.new(width: Int = 920, height: Int = 560) -> Player {
  tab = open_blank_tab()
  tab.resize(width, height)
  tab.set_frame_rate(4)
  tab.visit("/")
  wait(3s)
  Player { tab, twin: Play(:water, 1) }
}

pub fn Player.choose(edit self, pot: Pot) {
  @tab.click(pot.title)
  @twin = Play(pot, 1)
  wait(3s)
}

// Comes back to a pot that has its lowest shards in, which is quicker than seating them.
pub fn Player.resume(edit self, pot: Pot, seated: Int, water: Int = 0) {
  @twin = Play(pot, 1)
  for _ in 0..seated { @twin.replay([@lowest_shard()], 0) }
  @twin.replay([], water)
  var kept = Shelf()
  kept.keep(@twin)
  @tab.store(:local, "shelf", json.encode(kept))
  @tab.reload()
  wait(1s)
}

pub fn Player.stage(self) -> Layout {
  box = @tab.bounding_box(css("#stage"))
  Layout(box.width, box.height, @twin.mend.shape, @twin.pot.loose_shards)
}

pub fn Player.advice(self) -> Text { @tab.texts(css(".advice"))[0] }

pub fn Player.color_at(self, point: Point) -> TestColor {
  @tab.color_at(css("#stage"), point.x, point.y)
}

pub fn Player.sees_water_at(self, point: Point) -> Bool {
  color = @color_at(point)
  color.a > 200 and color.b > color.r + 30 and color.b > color.g
}

pub fn Player.bed_of(self, shard: Int) -> Point {
  @stage().beds[@twin.scattered.find(shard) else panic("no such shard")]
}

// The point of a row that's nearest to the viewer.
pub fn Player.front_of(self, row: F64) -> Point {
  point_of(@stage(), @twin.mend.shape, Spot { row, column: 0.0 })
}

pub fn Player.place_of(self, shard: Int) -> Point { @front_of(@twin.models[shard].middle.row) }

pub fn Player.lowest_shard(self) -> Int {
  @twin.mend.fracture.owner(@twin.mend.lowest_hole() else panic("the pot is whole"))
}

pub fn Player.point_at(self, point: Point) { @tab.point_at(css("#stage"), point.x, point.y) }

pub fn Player.hold(self, from: Point, to: Point) {
  @point_at(from)
  @tab.pointer_down()
  @point_at(to)
}

pub fn Player.drag(self, from: Point, to: Point) {
  @hold(from, to)
  @tab.pointer_up()
}

pub fn Player.face(edit self, shard: Int) { @turn_to(@twin.models[shard].middle.column) }

// Drags across the sky until a column is in front.
pub fn Player.turn_to(edit self, column: F64) {
  turn = (@twin.facing - column).floor_mod(120.0)
  pixels = (3.0 * turn).to_radians() * @twin.mend.shape.widest_radius() * @stage().scale
  strokes = (pixels / (@stage().width - 10.0)).ceil().to_int_clamped()
  for _ in 0..strokes {
    @drag(Point { x: 5.0, y: 5.0 }, Point { x: 5.0 + pixels / F64(strokes), y: 5.0 })
  }

  @twin.turn_pot(turn)
}

pub fn Player.seat_lowest(edit self) { @seat(@lowest_shard()) }

// Carries a shard to its place, and spins it upright on the way.
pub fn Player.seat(edit self, shard: Int) {
  @face(shard)
  @hold(@bed_of(shard), @place_of(shard))
  for _ in 0..@twin.twists[shard] { @tab.press("q") }
  @tab.pointer_up()

  @twin.pick_up(shard)
  @twin.spin(-@twin.twists[shard])
  @twin.move_to(:laid(Spot { row: @twin.models[shard].middle.row, column: 0.0 }))
  expect @twin.press()
}

pub fn Player.pour(edit self, watching: Duration = 9s) {
  @tab.click("Pour water")
  @twin.start_pouring()
  wait(watching)
}
