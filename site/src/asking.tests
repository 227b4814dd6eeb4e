// The question that comes before a mend is thrown away.
import random
import test_tabs { BoundingBox, css, role, wait }
import ./player { Player }
import ./sizes { is_within, short_phones, window_of, windows_and_drawn }

with test_tabs

// Only a full Pot of wisdom has the last of these.
const askers = ["Take the wager", "Break it again", "Start over", "Play again"]
const agree = "dialog .danger"

// The point is from the window's corner, and may be outside the target.
fn tap_at(ama: Player, target: Str, x: F64, y: F64) {
  box = ama.tab.bounding_box(target)
  ama.tab.finger_down(target, x - box.x, y - box.y)
  ama.tab.finger_up()
}

fn middle_and_corners(box: BoundingBox) -> List<(F64, F64)> {
  [(0.5, 0.5), (0.1, 0.1), (0.9, 0.1), (0.1, 0.9), (0.9, 0.9)].map(
    ((across, down)) => (box.x + across * box.width, box.y + down * box.height)
  )
}

test "a second tap on the same spot keeps the mend, and moving to Drop it drops the pot" {
  set_time_limit(300s)
  var ama = Player(has_touch: true)
  ama.resume(:wisdom, 24, water: 6000)
  ama.tab.set_frame_rate(1)
  asker = role(:button, each(askers))
  for (width, height) in short_phones {
    ama.tab.resize(width, height)
    for (x, y) in middle_and_corners(ama.tab.bounding_box(asker)) {
      tap_at(ama, asker, x, y)
      wait(700ms)
      tap_at(ama, css("dialog"), x, y)
      expect ama.advice().starts_with("It holds to the rim.")
      ama.tab.press("escape")
      wait(700ms)
    }
  }

  ama.tab.tap(asker)
  wait(700ms)
  ama.tab.tap(css(agree))
  expect ama.tab.count(css(".regained")) == 0
}

// A browser gives a tap to a button that's this near, since a finger is wide.
const finger_reach = 24.0

test "in any window, the button that throws a mend away opens well clear of the one that asked" {
  set_time_limit(300s)
  var ama = Player(has_touch: each(false, true)), rng = random.new(2)
  ama.tab.set_frame_rate(1)
  is_wager = each(false, true)
  if is_wager { ama.resume_wager(:water, row: 20) } else { ama.resume(:wisdom, 24, water: 6000) }

  for label in askers[..if is_wager { 3 } else { 4 }] {
    asker = role(:button, label)
    ama.tab.click(asker)
    wait(1s)
    for (width, height) in windows_and_drawn(15, edit rng) {
      ama.tab.resize(width, height)
      (asked, agreed) = (ama.tab.bounding_box(asker), ama.tab.bounding_box(css(agree)))
      reach = BoundingBox {
        x: asked.x - finger_reach,
        y: asked.y - finger_reach,
        width: asked.width + 2.0 * finger_reach,
        height: asked.height + 2.0 * finger_reach,
      }

      expect is_within(agreed, window_of(width, height)) and not agreed.overlaps(reach)
    }

    ama.tab.click("Cancel")
    wait(1s)
  }
}
