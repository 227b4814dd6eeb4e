import random
import test_tabs { BoundingBox, css, wait }
import ./game { Move }
import ./play/mender { mend_to, miscall, spill, wager_on }
import ./play/play { Play }
import ./play/pose { resting_pose }
import ./play/proverbs { proverbs_in }
import ./player { Player }
import ./render/model { Model }
import ./render/space { Camera, Rotation }

with test_tabs

const notice = ".recital p"

fn is_within(box: BoundingBox, outer: BoundingBox) -> Bool {
  outer.x <= box.x
    and box.x + box.width <= outer.x + outer.width
    and outer.y <= box.y
    and box.y + box.height <= outer.y + outer.height
}

fn window_of(width: Int, height: Int) -> BoundingBox {
  BoundingBox { x: 0.0, y: 0.0, width: F64(width), height: F64(height) }
}

test "a whole pot fills in plain view, and each proverb shows for long enough to read" {
  set_time_limit(300s)
  (width, height) = each((360, 740), (1280, 800))
  var ama = Player(width: width, height: height)
  ama.resume(:water, 9)
  ama.seat_lowest()
  ama.pour(watching: 0s)

  var each_second = List<Text>()
  for _ in 0..22 {
    wait(1s)
    each_second.append(ama.tab.texts(css(notice)))
    stage = ama.tab.bounding_box(css("#stage"))
    expect is_within(stage, window_of(width, height))
    if not ama.tab.is_visible(css(notice)) { continue }
    for box in ama.tab.bounding_boxes(css(notice)) {
      expect is_within(box, window_of(width, height))
      expect not box.overlaps(stage) and not box.overlaps(ama.tab.bounding_box(css(".proverbs")))
    }
  }

  for proverb in proverbs_in(:water) {
    expect each_second.count(shown => shown.contains(proverb.words)) >= 6
  }
}

// Phones both ways up, tablets and desktops, and each side of the style sheet's thresholds.
const windows = [
  (320, 568), (360, 640), (360, 740), (430, 932), (568, 320), (667, 375), (800, 380), (932, 430),
  (700, 545), (705, 545), (864, 545), (865, 545), (1280, 544), (768, 1024), (1280, 800),
  (1920, 1080), (360, 560), (375, 553), (600, 545), (640, 360), (740, 360), (844, 340),
  (320, 592), (353, 592), (369, 591), (568, 376), (568, 377),
]

test "in any window, nothing lies over the stage, a button or any text while a proverb shows" {
  set_time_limit(180s)
  var ama = Player(has_touch: each(false, true))
  ama.resume(:wine, 13)
  ama.pour(watching: 4s)
  for (width, height) in windows {
    ama.tab.resize(width, height)
    boxes = ama.tab.bounding_boxes(css("#stage, #section, button, h1, h2, li, p, small"))
    for i, box in boxes { expect boxes[..i].filter(other => other.overlaps(box)) == [] }
    expect ama.tab.is_visible(css(notice))
  }
}

fn is_on_stage(solid: Model, camera: Camera, stage: BoundingBox) -> Bool {
  solid.outside.vertices.all(vertex => {
    seen = camera.project(vertex.position)
    0.0 <= seen.x <= stage.width and 0.0 <= seen.y <= stage.height
  })
}

fn expect_playable_in(window: BoundingBox, ama: Player) {
  moves = Move.all.filter(move => move is not (:call_low | :call_middle | :call_high))
  for target in [css("#stage"), css(".advice"), "Take the wager", "Start over", "Break it again"]
      + moves.map(move => "{move.label}") {
    expect is_within(ama.tab.bounding_box(target), window)
  }

  (canvas, stage) = (ama.tab.bounding_box(css("#stage")), ama.stage())
  for shard, solid in ama.twin.models.value {
    expect is_on_stage(solid, stage.camera(ama.twin.facing), canvas)
    if ama.twin.mend.is_loose(shard) {
      lying = resting_pose(ama.twin, stage, shard).camera(solid, Rotation {})
      expect is_on_stage(solid, lying, canvas)
    }
  }
}

test "on a phone held sideways, the pot, its shards, the advice and the moves are all in view" {
  set_time_limit(120s)
  var ama = Player(width: 800, height: 380)
  ama.choose(:wisdom)
  ama.tab.finger_down(css("#stage"), ama.bed_of(1).x, ama.bed_of(1).y)
  ama.tab.finger_up()
  wait(1s)
  expect ama.advice().starts_with("It rocks.")
  expect_playable_in(window_of(800, 380), ama)
  for shard in 2..=24 { expect ama.color_at(ama.bed_of(shard)).a == 255 }

  ama.tab.click("Put down")
  ama.seat_lowest()
  expect ama.advice().ends_with(" 23 shards to go.")
}

// The first visit has the longest advice, and the palm-wine jar has the longest proverb.
test "in any window, the game can be played and read without scrolling" {
  set_time_limit(300s)
  var ama = Player(has_touch: each(false, true))
  has_poured = each(false, true)
  if has_poured {
    ama.resume(:wine, 13)
    ama.pour(watching: 4s)
  } else {
    ama.choose(:wisdom)
  }

  for (width, height) in windows {
    ama.tab.resize(width, height)
    expect_playable_in(window_of(width, height), ama)
    expect not ama.tab.overflows_horizontally(css("html"))
    expect is_within(
      ama.tab.bounding_box(css(".advice span")),
      ama.tab.bounding_box(css(".advice")),
    )
    if has_poured {
      row = ama.tab.bounding_box(css(".recital"))
      expect is_within(row, window_of(width, height))
      expect is_within(ama.tab.bounding_box(css(notice)), row)
    }
  }
}

test "on a phone held sideways, the help opens at its first step" {
  set_time_limit(120s)
  tab = Player(width: 568, height: 320).tab
  tab.click("How to mend")
  wait(1s)
  expect is_within(tab.bounding_box(css(".help ol li:first-child")), tab.bounding_box(css(".help")))
}

test "in any window, each dialog opens at its heading, and can be closed" {
  set_time_limit(300s)
  var ama = Player(has_touch: each(false, true))
  ama.resume(:water, 1)
  for (width, height) in windows {
    ama.tab.resize(width, height)
    for (open, close) in [
      ("How to mend", "Back to the pot"), ("Break it again", "Cancel"), ("Start over", "Cancel"),
    ] {
      ama.tab.click(open)
      wait(500ms)
      box = ama.tab.bounding_box(css("dialog"))
      expect is_within(box, window_of(width, height))
      expect is_within(ama.tab.bounding_box(css("dialog h2")), box)
      ama.tab.click(close)
      wait(500ms)
    }
  }
}

test "in any window, a waiting shard is shown large beside its marks, its calls and the threads" {
  set_time_limit(300s)
  var ama = Player(has_touch: each(false, true))
  ama.resume_wager(each(:water, :wisdom))
  ama.tab.press("n")
  for (width, height) in windows {
    ama.tab.resize(width, height)
    wait(500ms)
    boxes = ama.tab.bounding_boxes(css("#close-up, .reading h2, .threads, .news, button"))
    for i, box in boxes {
      expect is_within(box, window_of(width, height))
      expect boxes[..i].filter(other => other.overlaps(box)) == []
    }

    // The shard has more room than the pot has for its girth, or for its height.
    (close_up, stage, shape) =
      (ama.tab.bounding_box(css("#close-up")), ama.stage(), ama.twin.mend.shape)
    expect min(close_up.width, close_up.height)
      >= min(2.0 * shape.widest_radius(), shape.height()) * stage.scale

    (canvas, shown) = (ama.tab.bounding_box(css("#stage")), ama.tab.bounding_box(css(".stage")))
    for row in [13.0, 30.0, 45.0, 60.0] {
      (ring, at) = (shape.ring_at(row), ama.front_of(row))
      radius = ring.radius * stage.scale
      line = BoundingBox {
        x: canvas.x + at.x - radius,
        y: canvas.y + at.y,
        width: 2.0 * radius,
        height: 1.0,
      }

      expect is_within(line, shown) and is_within(line, window_of(width, height))
      expect not line.overlaps(ama.tab.bounding_box(css(".reading")))
    }
  }
}

// A loss by a wrong call has the longest news.
test "in any window, a wager's end and a best score can be read, and nothing overlaps" {
  set_time_limit(300s)
  var ama = Player(has_touch: each(false, true))
  ama.twin = wager_on(:water)
  is_won = each(true, false)
  for shard in [1, 2, 3, 5][..if is_won { 3 } else { 4 }] { miscall(edit ama.twin, shard) }
  mend_to(edit ama.twin, 60)
  spill(edit ama.twin)
  ama.open_twin()
  for (width, height) in windows {
    ama.tab.resize(width, height)
    expect not ama.tab.overflows_horizontally(css("html"))
    boxes = ama.tab.bounding_boxes(css("#stage, .tally, .news, .advice, button, h1"))
    for i, box in boxes {
      expect is_within(box, window_of(width, height))
      expect boxes[..i].filter(other => other.overlaps(box)) == []
    }

    for box in ama.tab.bounding_boxes(css(".tally, .news")) {
      expect is_within(box, ama.tab.bounding_box(css(".silk")))
    }

    if is_won {
      expect is_within(ama.tab.bounding_box(css(".best")), ama.tab.bounding_box(css(".segmented")))
    }
  }
}

test "on a phone, the threads stay in view when the page is scrolled to its end" {
  set_time_limit(120s)
  (width, height) = each((320, 568), (568, 320))
  var ama = Player(width: width, height: height)
  ama.resume_wager(:water)
  ama.tab.scroll_by(css(".advice"), 0.0, 2000.0)
  wait(1s)
  expect is_within(ama.tab.bounding_box(css(".proverbs")), window_of(width, height))
  expect is_within(ama.tab.bounding_box(css(".threads")), window_of(width, height))
}

test "on the smallest phones, Start over is in view and in words, and the keys can press it" {
  set_time_limit(120s)
  (width, height) = each((320, 568), (568, 320))
  var ama = Player(width: width, height: height, has_touch: each(false, true))
  ama.resume(:water, 1)
  box = ama.tab.bounding_box("Start over")
  expect is_within(box, window_of(width, height)) and ama.tab.texts("Start over") == ["Start over"]
  header = css(".game > header")
  expect not ama.tab.overflows_horizontally(header)
  expect is_within(ama.tab.bounding_box(css("h1")), ama.tab.bounding_box(header))
  others = ama.tab.bounding_boxes(css("#stage, h1, .segmented, button"))
  expect others.filter(other => other.overlaps(box)) == [box]

  // It comes after the three pots.
  for _ in 0..4 { ama.tab.press("tab") }
  expect ama.tab.is_focused("Start over")
  for key in ["enter", "tab", "enter"] { ama.tab.press(key) }
  expect ama.advice().starts_with("Anansi’s pot has fallen")
}

// A window that's at least as large as one of the smallest, and most often not by much.
fn draw_window(edit rng: random.Rng) -> (Int, Int) {
  (width, height) = [(320, 568), (360, 560), (375, 553), (568, 320)][rng.below(4)]
  (width + rng.below([1, 60, 600][rng.below(3)]), height + rng.below([1, 80, 400][rng.below(3)]))
}

// "Play again" is the widest of the buttons that take turns, and a wager has the most to show.
test "in windows of any size, touch has every button in view, and no smaller than a mouse has it" {
  set_time_limit(300s)
  var mouse = Player(browser: "desk"), touch = Player(has_touch: true), rng = random.new(1)
  if each(false, true) {
    mouse.resume_wager(:water)
    touch.resume_wager(:water)
  } else {
    mouse.resume(:wisdom, 24, water: 6000)
    touch.resume(:wisdom, 24, water: 6000)
  }

  parts = css("#stage, .recital, .advice, button")
  for (width, height) in windows.map(it => it) + List.filled_by(60, _ => draw_window(edit rng)) {
    for player in [mouse, touch] {
      player.tab.resize(width, height)
      expect not player.tab.overflows_horizontally(css("html"))
      boxes = player.tab.bounding_boxes(parts)
      for i, box in boxes {
        expect is_within(box, window_of(width, height))
        expect boxes[..i].filter(other => other.overlaps(box)) == []
      }
    }

    least = mouse.tab.bounding_boxes(css("button"))
    for i, box in touch.tab.bounding_boxes(css("button")) {
      expect box.width >= least[i].width and box.height >= least[i].height
    }
  }
}

test "a touch screen that has room for them keeps its larger buttons" {
  set_time_limit(120s)
  tab = Player(has_touch: true).tab
  for (width, height) in [(320, 600), (360, 640), (390, 844), (844, 390), (768, 1024)] {
    tab.resize(width, height)
    for box in tab.bounding_boxes(css(".moves button")) { expect box.height >= 44.0 }
  }
}

// A browser gives a tap to a button that's this near, since a finger is wide.
const finger_reach = 24.0

test "in any window, the button that throws a mend away opens well clear of the one that asked" {
  set_time_limit(300s)
  var ama = Player(has_touch: each(false, true)), rng = random.new(2)
  ama.tab.set_frame_rate(1)
  var askers: List<Text> = [css(".silk button"), css(".start-over"), css(".start-over + button")]
  if each(false, true) {
    ama.resume_wager(:water, row: 20)
  } else {
    ama.resume(:wisdom, 24, water: 6000)
    askers.push(css(".deeds .primary"))
  }

  for asker in askers {
    ama.tab.click(asker)
    wait(1s)
    for (width, height) in windows.map(it => it) + List.filled_by(15, _ => draw_window(edit rng)) {
      ama.tab.resize(width, height)
      (asked, agree) = (ama.tab.bounding_box(asker), ama.tab.bounding_box(css("dialog .danger")))
      reach = BoundingBox {
        x: asked.x - finger_reach,
        y: asked.y - finger_reach,
        width: asked.width + 2.0 * finger_reach,
        height: asked.height + 2.0 * finger_reach,
      }

      expect is_within(agree, window_of(width, height)) and not agree.overlaps(reach)
    }

    ama.tab.click("Cancel")
    wait(1s)
  }
}
