// Whether the page fits its window, at any size, with a mouse or with touch.
import random
import test_tabs { BoundingBox, css, wait }
import ./game { Move }
import ./play/mender { mend_to, miscall, spill, wager_on }
import ./play/play { Play }
import ./play/pose { resting_pose }
import ./play/proverbs { proverbs_in }
import ./player { Player }
import ./render/model { Model }
import ./render/space { Camera, Rotation }
import ./sizes { is_within, window_of, windows, windows_and_drawn }

with test_tabs

const notice = ".recital p"

// Each of these parts lies within the bounds, if there are any, and none lies over another.
fn expect_apart(ama: Player, parts: Str, within: BoundingBox? = none) {
  boxes = ama.tab.bounding_boxes(css(parts))
  for i, box in boxes {
    if within is some(bounds) { expect is_within(box, bounds) }
    expect boxes[..i].filter(other => other.overlaps(box)) == []
  }
}

test "a whole pot fills in plain view, and each proverb shows for long enough to read" {
  set_time_limit(300s)
  (width, height) = each((360, 740), (1280, 800))
  var ama = Player(width: width, height: height)
  ama.resume(:water, 9)
  ama.seat_lowest()
  ama.pour(watching: 0s)

  var each_second = List<Text>()
  for _ in 0..22 {
    wait(1s)
    each_second.append(ama.tab.texts(css(notice)))
    stage = ama.tab.bounding_box(css("#stage"))
    expect is_within(stage, window_of(width, height))
    if not ama.tab.is_visible(css(notice)) { continue }
    for box in ama.tab.bounding_boxes(css(notice)) {
      expect is_within(box, window_of(width, height))
      expect not box.overlaps(stage) and not box.overlaps(ama.tab.bounding_box(css(".proverbs")))
    }
  }

  for proverb in proverbs_in(:water) {
    expect each_second.count(shown => shown.contains(proverb.words)) >= 6
  }
}

test "in any window, nothing lies over the stage, a button or any text while a proverb shows" {
  set_time_limit(180s)
  var ama = Player(has_touch: each(false, true))
  ama.resume(:wine, 13)
  ama.pour(watching: 4s)
  for (width, height) in windows {
    ama.tab.resize(width, height)
    expect_apart(ama, "#stage, #section, button, h1, h2, li, p, small")
    expect ama.tab.is_visible(css(notice))
  }
}

fn is_on_stage(solid: Model, camera: Camera, stage: BoundingBox) -> Bool {
  solid.outside.vertices.all(vertex => {
    seen = camera.project(vertex.position)
    0.0 <= seen.x <= stage.width and 0.0 <= seen.y <= stage.height
  })
}

fn expect_playable_in(window: BoundingBox, ama: Player) {
  moves = Move.all.filter(move => move is not (:call_low | :call_middle | :call_high))
  for target in [css("#stage"), css(".advice"), "Take the wager", "Start over", "Break it again"]
      + moves.map(move => "{move.label}") {
    expect is_within(ama.tab.bounding_box(target), window)
  }

  (canvas, stage) = (ama.tab.bounding_box(css("#stage")), ama.stage())
  for shard, solid in ama.twin.models.value {
    expect is_on_stage(solid, stage.camera(ama.twin.facing), canvas)
    if ama.twin.mend.is_loose(shard) {
      lying = resting_pose(ama.twin, stage, shard).camera(solid, Rotation {})
      expect is_on_stage(solid, lying, canvas)
    }
  }
}

test "on a phone held sideways, the pot, its shards, the advice and the moves are all in view" {
  set_time_limit(120s)
  var ama = Player(width: 800, height: 380)
  ama.choose(:wisdom)
  ama.tab.finger_down(css("#stage"), ama.bed_of(1).x, ama.bed_of(1).y)
  ama.tab.finger_up()
  wait(1s)
  expect ama.advice().starts_with("It rocks.")
  expect_playable_in(window_of(800, 380), ama)
  for shard in 2..=24 { expect ama.color_at(ama.bed_of(shard)).a == 255 }

  ama.tab.click("Put down")
  ama.seat_lowest()
  expect ama.advice().ends_with(" 23 shards to go.")
}

// The first visit has the longest advice, and the palm-wine jar has the longest proverb.
test "in any window, the game can be played and read without scrolling" {
  set_time_limit(300s)
  var ama = Player(has_touch: each(false, true))
  has_poured = each(false, true)
  if has_poured {
    ama.resume(:wine, 13)
    ama.pour(watching: 4s)
  } else {
    ama.choose(:wisdom)
  }

  for (width, height) in windows {
    ama.tab.resize(width, height)
    expect_playable_in(window_of(width, height), ama)
    expect not ama.tab.overflows_horizontally(css("html"))
    expect is_within(
      ama.tab.bounding_box(css(".advice span")),
      ama.tab.bounding_box(css(".advice")),
    )
    if has_poured {
      row = ama.tab.bounding_box(css(".recital"))
      expect is_within(row, window_of(width, height))
      expect is_within(ama.tab.bounding_box(css(notice)), row)
    }
  }
}

test "on a phone held sideways, the help opens at its first step" {
  set_time_limit(120s)
  tab = Player(width: 568, height: 320).tab
  tab.click("How to mend")
  wait(1s)
  expect is_within(tab.bounding_box(css(".help ol li:first-child")), tab.bounding_box(css(".help")))
}

test "in any window, each dialog opens at its heading, and can be closed" {
  set_time_limit(300s)
  var ama = Player(has_touch: each(false, true))
  ama.resume(:water, 1)
  for (width, height) in windows {
    ama.tab.resize(width, height)
    for (open, close) in [
      ("How to mend", "Back to the pot"), ("Break it again", "Cancel"), ("Start over", "Cancel"),
    ] {
      ama.tab.click(open)
      wait(500ms)
      box = ama.tab.bounding_box(css("dialog"))
      expect is_within(box, window_of(width, height))
      expect is_within(ama.tab.bounding_box(css("dialog h2")), box)
      ama.tab.click(close)
      wait(500ms)
    }
  }
}

test "in any window, a waiting shard is shown large beside its marks, its calls and the threads" {
  set_time_limit(300s)
  var ama = Player(has_touch: each(false, true))
  ama.resume_wager(each(:water, :wisdom))
  ama.tab.press("n")
  for (width, height) in windows {
    ama.tab.resize(width, height)
    wait(500ms)
    expect_apart(
      ama,
      "#close-up, .reading h2, .threads, .news, button",
      within: window_of(width, height),
    )

    // The shard has more room than the pot has for its girth, or for its height.
    (close_up, stage, shape) =
      (ama.tab.bounding_box(css("#close-up")), ama.stage(), ama.twin.mend.shape)
    expect min(close_up.width, close_up.height)
      >= min(2.0 * shape.widest_radius(), shape.height()) * stage.scale

    (canvas, shown) = (ama.tab.bounding_box(css("#stage")), ama.tab.bounding_box(css(".stage")))
    for row in [13.0, 30.0, 45.0, 60.0] {
      (ring, at) = (shape.ring_at(row), ama.front_of(row))
      radius = ring.radius * stage.scale
      line = BoundingBox {
        x: canvas.x + at.x - radius,
        y: canvas.y + at.y,
        width: 2.0 * radius,
        height: 1.0,
      }

      expect is_within(line, shown) and is_within(line, window_of(width, height))
      expect not line.overlaps(ama.tab.bounding_box(css(".reading")))
    }
  }
}

// A loss by a wrong call has the longest news.
test "in any window, a wager's end and a best score can be read, and nothing overlaps" {
  set_time_limit(300s)
  var ama = Player(has_touch: each(false, true))
  ama.twin = wager_on(:water)
  is_won = each(true, false)
  for shard in [1, 2, 3, 5][..if is_won { 3 } else { 4 }] { miscall(edit ama.twin, shard) }
  mend_to(edit ama.twin, 60)
  spill(edit ama.twin)
  ama.open_twin()
  for (width, height) in windows {
    ama.tab.resize(width, height)
    expect not ama.tab.overflows_horizontally(css("html"))
    expect_apart(
      ama,
      "#stage, .tally, .news, .advice, button, h1",
      within: window_of(width, height),
    )

    for box in ama.tab.bounding_boxes(css(".tally, .news")) {
      expect is_within(box, ama.tab.bounding_box(css(".silk")))
    }

    if is_won {
      expect is_within(ama.tab.bounding_box(css(".best")), ama.tab.bounding_box(css(".segmented")))
    }
  }
}

test "on a phone, the threads stay in view when the page is scrolled to its end" {
  set_time_limit(120s)
  (width, height) = each((320, 568), (568, 320))
  var ama = Player(width: width, height: height)
  ama.resume_wager(:water)
  ama.tab.scroll_by(css(".advice"), 0.0, 2000.0)
  wait(1s)
  expect is_within(ama.tab.bounding_box(css(".proverbs")), window_of(width, height))
  expect is_within(ama.tab.bounding_box(css(".threads")), window_of(width, height))
}

test "on the smallest phones, Start over is in view and in words, and the keys can press it" {
  set_time_limit(120s)
  (width, height) = each((320, 568), (568, 320))
  var ama = Player(width: width, height: height, has_touch: each(false, true))
  ama.resume(:water, 1)
  box = ama.tab.bounding_box("Start over")
  expect is_within(box, window_of(width, height)) and ama.tab.texts("Start over") == ["Start over"]
  header = css(".game > header")
  expect not ama.tab.overflows_horizontally(header)
  expect is_within(ama.tab.bounding_box(css("h1")), ama.tab.bounding_box(header))
  others = ama.tab.bounding_boxes(css("#stage, h1, .segmented, button"))
  expect others.filter(other => other.overlaps(box)) == [box]

  // It comes after the three pots.
  for _ in 0..4 { ama.tab.press("tab") }
  expect ama.tab.is_focused("Start over")
  for key in ["enter", "tab", "enter"] { ama.tab.press(key) }
  expect ama.advice().starts_with("Anansi’s pot has fallen")
}

// "Play again" is the widest of the buttons that take turns, and a wager has the most to show.
test "in windows of any size, touch has every button in view, and no smaller than a mouse has it" {
  set_time_limit(300s)
  var mouse = Player(browser: "desk"), touch = Player(has_touch: true), rng = random.new(1)
  if each(false, true) {
    mouse.resume_wager(:water)
    touch.resume_wager(:water)
  } else {
    mouse.resume(:wisdom, 24, water: 6000)
    touch.resume(:wisdom, 24, water: 6000)
  }

  for (width, height) in windows_and_drawn(60, edit rng) {
    for player in [mouse, touch] {
      player.tab.resize(width, height)
      expect not player.tab.overflows_horizontally(css("html"))
      expect_apart(player, "#stage, .recital, .advice, button", within: window_of(width, height))
    }

    least = mouse.tab.bounding_boxes(css("button"))
    for i, box in touch.tab.bounding_boxes(css("button")) {
      expect box.width >= least[i].width and box.height >= least[i].height
    }
  }
}

test "a touch screen that has room for them keeps its larger buttons" {
  set_time_limit(120s)
  tab = Player(has_touch: true).tab
  for (width, height) in [(320, 600), (360, 640), (390, 844), (844, 390), (768, 1024)] {
    tab.resize(width, height)
    for box in tab.bounding_boxes(css(".moves button")) { expect box.height >= 44.0 }
  }
}
