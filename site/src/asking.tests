// The question that comes before a mend is thrown away.
import test_tabs { BoundingBox, css, role, wait }
import ./player { Player }

with test_tabs

const askers = ["Take the wager", "Break it again", "Start over", "Play again"]
const agree = "dialog .danger"

// The point is from the window's corner, and may be outside the target.
fn tap_at(ama: Player, target: Str, x: F64, y: F64) {
  box = ama.tab.bounding_box(target)
  ama.tab.finger_down(target, x - box.x, y - box.y)
  ama.tab.finger_up()
}

fn middle_and_corners(box: BoundingBox) -> List<(F64, F64)> {
  [(0.5, 0.5), (0.1, 0.1), (0.9, 0.1), (0.1, 0.9), (0.9, 0.9)].map(
    ((across, down)) => (box.x + across * box.width, box.y + down * box.height)
  )
}

test "a second tap on the same spot keeps the mend, and moving to Drop it drops the pot" {
  set_time_limit(300s)
  var ama = Player(has_touch: true)
  ama.resume(:wisdom, 24, water: 6000)
  ama.tab.set_frame_rate(1)
  asker = role(:button, each(askers))
  for (width, height) in [
    (375, 553), (320, 568), (360, 560), (360, 640), (600, 545), (568, 320), (640, 360), (740, 360),
    (844, 340),
  ] {
    ama.tab.resize(width, height)
    for (x, y) in middle_and_corners(ama.tab.bounding_box(asker)) {
      tap_at(ama, asker, x, y)
      wait(700ms)
      tap_at(ama, css("dialog"), x, y)
      expect ama.advice().starts_with("It holds to the rim.")
      ama.tab.press("escape")
      wait(700ms)
    }
  }

  ama.tab.tap(asker)
  wait(700ms)
  ama.tab.tap(css(agree))
  expect ama.tab.count(css(".regained")) == 0
}
