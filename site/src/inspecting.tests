import test_tabs { TestColor, css, wait }
import ./play/mender { lowest_shard }
import ./player { Player }

with test_tabs

// The section's color at this many millimeters from the water pot's axis, and above its base.
fn section_at(ama: Player, radius: F64, height: F64) -> TestColor {
  box = ama.tab.bounding_box(css("#section"))
  scale = 0.88 * box.height / 332.0
  ama.tab.color_at(
    css("#section"),
    box.width / 2.0 + radius * scale,
    0.95 * box.height - height * scale,
  )
}

test "the calipers and the section compare the shard with the ghost under it" {
  set_time_limit(120s)
  ama = Player()
  shard = lowest_shard(ama.twin)
  expect ama.twin.models[shard].middle.row == 22.0
  ama.drag(ama.bed_of(shard), ama.front_of(40.0))
  expect ama.tab.texts(css(".calipers dd"))
    == ["29 cm across", "12.6 mm wall", "28 cm across", "9.0 mm wall"]
  expect section_at(ama, 138.0, 216.0) == TestColor { r: 255, g: 148, b: 102, a: 255 }

  for _ in 0..6 { ama.tab.press("down") }
  expect ama.tab.texts(css(".calipers dd"))[2..] == ["29 cm across", "12.6 mm wall"]
  expect section_at(ama, 141.0, 89.0) == TestColor { r: 165, g: 232, b: 176, a: 255 }
}

test "the section shows water up to the lowest hole, and none above" {
  set_time_limit(120s)
  var ama = Player()
  expect ama.twin.mend.lowest_hole()?.row == 13  // That row is 31.5 mm up.
  expect section_at(ama, 0.0, 27.0).a == 0
  ama.pour()
  expect section_at(ama, 0.0, 27.0).b == 224 and section_at(ama, 0.0, 36.0).a == 0
}

test "the section's water is level with the lowest hole higher up, too" {
  set_time_limit(120s)
  var ama = Player()
  ama.resume(:water, 5)
  ama.pour(watching: 3s)
  expect ama.advice().starts_with("The water runs out 7.3 cm up.")
  expect section_at(ama, 0.0, 68.0).b == 224 and section_at(ama, 0.0, 78.0).a == 0
}

fn close_up(ama: Player) -> List<TestColor> {
  wait(2s)
  List.filled_by(5, i => ama.tab.color_at(css("#close-up"), 92.0 + 20.0 * F64(i), 85.0))
}

test "a shard can be turned over in the hand, without moving it on the ghost" {
  set_time_limit(120s)
  ama = Player()
  ama.tab.click("Next shard")
  (painted, advice) = (close_up(ama), ama.advice())
  ama.tab.point_at(css("#close-up"), 40.0, 40.0)
  ama.tab.pointer_down()
  ama.tab.point_at(css("#close-up"), 200.0, 90.0)
  ama.tab.pointer_up()
  expect close_up(ama) != painted and ama.advice() == advice
  ama.tab.click("Paint")
  expect close_up(ama) == painted
  ama.tab.click("Inside")
  expect close_up(ama) != painted
}

test "Edge, Inside and Paint each show their own side, and Paint is the one that it began with" {
  set_time_limit(120s)
  ama = Player()
  ama.tab.click("Next shard")
  (first, advice) = (close_up(ama), ama.advice())
  sides = ["Edge", "Inside", "Paint"].map(button => {
    ama.tab.click(button)
    expect ama.advice() == advice
    close_up(ama)
  })

  expect sides[0] != sides[1] and sides[0] != first and sides[1] != first
  expect sides[2] == first
}

test "the keyboard can tip the shard in the hand, to look at its top edge" {
  set_time_limit(120s)
  ama = Player()
  ama.tab.press("n")
  (painted, advice) = (close_up(ama), ama.advice())
  ama.tab.focus("Paint")
  ama.tab.press("shift+tab")
  expect ama.tab.is_focused(css("#close-up"))
  for _ in 0..4 { ama.tab.press("down") }
  expect close_up(ama) != painted and ama.advice() == advice
}

fn drag_close_up(ama: Player, across: F64, down: F64) {
  ama.tab.point_at(css("#close-up"), 120.0, 70.0)
  ama.tab.pointer_down()
  ama.tab.point_at(css("#close-up"), 120.0 + across, 70.0 + down)
  ama.tab.pointer_up()
}

const arrows: List<(Text, F64, F64)> = [
  ("left", -20.0, 0.0), ("up", 0.0, -20.0), ("right", 20.0, 0.0), ("down", 0.0, 20.0),
]

test "each way that a drag turns the close-up, an arrow key does too, and nothing else moves" {
  set_time_limit(180s)
  ama = Player()
  ama.tab.press("h")
  for _ in 0..ama.twin.twists[lowest_shard(ama.twin)] { ama.tab.press("q") }
  for _ in 0..2 { ama.tab.press("down") }

  // Each path turns about both axes, which between them reach any view.
  for i, first in arrows {
    path = [first, arrows[(i + 1) % 4], first]
    ama.tab.click("Paint")
    for (_, across, down) in path { drag_close_up(ama, across, down) }
    dragged = close_up(ama)
    ama.tab.click("Paint")
    expect close_up(ama) != dragged
    for (key, _, _) in path { ama.tab.press_in(css("#close-up"), key) }
    expect close_up(ama) == dragged and ama.advice().ends_with("Press it in!")
  }
}

test "after a drag of the close-up, the arrows still slide the shard on the ghost" {
  set_time_limit(120s)
  ama = Player()
  ama.tab.press("n")
  measures = ama.tab.texts(css(".calipers dd"))
  drag_close_up(ama, 40.0, 0.0)
  ama.tab.press("down")
  expect ama.tab.texts(css(".calipers dd")) != measures
}
