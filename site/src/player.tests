// Steps that the page tests share. They find things on the canvas by breaking a twin of its pot.
import json
import test_tabs { BrowserTab, TestColor, css, open_blank_tab, wait }
import ./play/aim { point_of }
import ./play/layout { Layout }
import ./play/mender { lowest_shard, mend_to, shelf_of, try_to_seat, wager_on, zone_of }
import ./play/play { Play }
import ./play/shelf { Shelf }
import ./render/space { Point }
import ./render/surface { Spot }
import ./rules/pots { Pot }

pub data Player { tab: BrowserTab, twin: Play }

pub fn Player.new(
  width: Int = 920,
  height: Int = 560,
  has_touch: Bool = false,
  browser: Str = "tab",
) -> Player {
  tab = open_blank_tab(browser: browser)
  if has_touch { tab.add_touch_screen() }
  tab.resize(width, height)
  tab.set_frame_rate(4)
  tab.visit("/")
  wait(3s)
  Player { tab, twin: Play(:water, 1) }
}

pub fn Player.choose(edit self, pot: Pot) {
  @tab.click(pot.title)
  @twin = Play(pot, 1)
  wait(3s)
}

// Comes back to a pot that has its lowest shards in, which is quicker than seating them.
pub fn Player.resume(edit self, pot: Pot, seated: Int, water: Int = 0) {
  @twin = Play(pot, 1)
  for _ in 0..seated { @twin.replay([lowest_shard(@twin)], 0) }
  @twin.replay([], water)
  @open_twin()
}

// Opens a wager on a pot's first break, which is mended without a mistake up to this row.
pub fn Player.resume_wager(edit self, pot: Pot, row: Int = 0) {
  @twin = wager_on(pot)
  mend_to(edit @twin, row)
  @open_twin()
}

pub fn Player.open_twin(self) {
  for name in @copies() { @tab.store(:local, name, none, is_heard: false) }
  @leave_copy(shelf_of(@twin), is_heard: false)
  @tab.store(:local, "last-pot", json.encode(@twin.pot))
  @tab.store(:tab, "own-pot", json.encode(@twin.pot))
  @tab.reload()
  wait(1s)
}

pub fn Player.copies(self) -> List<Text> {
  @tab.stored_keys(:local).filter(name => name.starts_with("shelf"))
}

pub fn Player.saved(self) -> Shelf {
  var kept = Shelf()
  for name in @copies() {
    kept.add(json.decode<Shelf>(@tab.stored(:local, name) else panic("it was just listed")))
  }

  kept
}

// Saves a mend as another tab would, having read the save and broken the pot again if need be.
pub fn Player.save_elsewhere(self, game: Play, is_heard: Bool = true) {
  var kept = @saved()
  if kept.resume(game.pot).seed != game.seed { kept.break_again(game.pot, game.seed) }
  kept.keep(game)
  @leave_copy(kept, is_heard: is_heard)
}

// Puts just this copy in the storage. A tab that's asleep doesn't hear of it.
pub fn Player.leave_copy(self, kept: Shelf, is_heard: Bool = true) {
  @tab.store(:local, "shelf/{Random.below(1_000_000_000)}", json.encode(kept), is_heard: is_heard)
}

pub fn Player.take_wager(edit self, is_asked: Bool = false) {
  @tab.click("Take the wager")
  if is_asked { @tab.click("Drop it") }
  wait(3s)
  @twin = @saved().resume(@twin.pot)
}

pub fn Player.start_over(edit self, is_asked: Bool = true) {
  @tab.click("Start over")
  if is_asked { @tab.click("Take it apart") }
  @twin = Play(@twin.pot, @twin.seed)
}

pub fn Player.threads(self) -> Text { @tab.texts(css(".threads")).join("") }

pub fn Player.news(self) -> Text { @tab.texts(css(".news")).join("") }

// The gauge's reading, such as "0.2 of 13.4 liters". Its first figure is the large one.
pub fn Player.liters(self) -> Text {
  [reading] = @tab.texts(css(".liters")) else panic("there's one gauge")
  expect @tab.texts(css(".liters strong")) == [reading.cut(' ').0]
  reading
}

pub fn Player.tap(self, shard: Int) { @drag(@bed_of(shard), @bed_of(shard)) }

// Takes a shard from the ground, and calls it with a button.
pub fn Player.call(self, shard: Int, is_right: Bool = true) {
  @tap(shard)
  @tab.click(css(".calls button", showing: zone_of(@twin, shard, is_right: is_right).label))
}

pub fn Player.stage(self) -> Layout {
  box = @tab.bounding_box(css("#stage"))
  Layout(box.width, box.height, @twin.mend.shape, @twin.pot.loose_shards)
}

pub fn Player.advice(self) -> Text { @tab.texts(css(".advice"))[0] }

pub fn Player.color_at(self, point: Point) -> TestColor {
  @tab.color_at(css("#stage"), point.x, point.y)
}

pub fn Player.sees_water_at(self, point: Point) -> Bool {
  color = @color_at(point)
  color.a > 200 and color.b > color.r + 30 and color.b > color.g
}

pub fn Player.bed_of(self, shard: Int) -> Point {
  @stage().beds[@twin.scattered.find(shard) else panic("no such shard")]
}

// The point of a row that's nearest to the viewer.
pub fn Player.front_of(self, row: F64) -> Point {
  point_of(@stage(), @twin.mend.shape, Spot { row, column: 0.0 })
}

pub fn Player.place_of(self, shard: Int) -> Point { @front_of(@twin.models[shard].middle.row) }

pub fn Player.point_at(self, point: Point) { @tab.point_at(css("#stage"), point.x, point.y) }

pub fn Player.hold(self, from: Point, to: Point) {
  @point_at(from)
  @tab.pointer_down()
  @point_at(to)
}

pub fn Player.drag(self, from: Point, to: Point) {
  @hold(from, to)
  @tab.pointer_up()
}

pub fn Player.face(edit self, shard: Int) { @turn_to(@twin.models[shard].middle.column) }

// Drags across the sky until a column is in front.
pub fn Player.turn_to(edit self, column: F64) {
  turn = (@twin.facing - column).floor_mod(120.0)
  pixels = (3.0 * turn).to_radians() * @twin.mend.shape.widest_radius() * @stage().scale
  strokes = (pixels / (@stage().width - 10.0)).ceil().to_int_clamped()
  for _ in 0..strokes {
    @drag(Point { x: 5.0, y: 5.0 }, Point { x: 5.0 + pixels / F64(strokes), y: 5.0 })
  }

  @twin.turn_pot(turn)
}

pub fn Player.seat_lowest(edit self) { @seat(lowest_shard(@twin)) }

// Carries a shard to its place, and spins it upright on the way.
pub fn Player.seat(edit self, shard: Int) {
  @face(shard)
  @bring(shard)
  expect try_to_seat(edit @twin, shard)
}

// Lets go of a shard at the front of the pot, upright and at its height.
pub fn Player.bring(self, shard: Int) {
  @hold(@bed_of(shard), @place_of(shard))
  for _ in 0..@twin.twists[shard] { @tab.press("q") }
  @tab.pointer_up()
}

// Seats a shard in a wager, at no cost. It's called first if it has to be.
pub fn Player.press_in(edit self, shard: Int) {
  @tab.press("escape")
  @tap(shard)
  @tab.press("{Int(zone_of(@twin, shard)) + 1}")
  @tab.press("escape")
  @seat(shard)
  @tab.press("s")
}

pub fn Player.pour(edit self, watching: Duration = 9s) {
  @tab.click("Pour water")
  @twin.start_pouring()
  wait(watching)
}
