// The windows that the page tests try.
import random
import test_tabs { BoundingBox }

// The buttons are most crowded in these, so a test that's too slow for every window tries them.
pub const short_phones: List<(Int, Int)> = [
  (375, 553), (320, 568), (360, 560), (360, 640), (600, 545), (568, 320), (640, 360), (740, 360),
  (844, 340),
]

// With other phones both ways up, tablets and desktops, and each side of the style sheet's
// thresholds.
pub const windows: List<(Int, Int)> = short_phones + [
  (360, 740), (430, 932), (667, 375), (800, 380), (932, 430), (700, 545), (705, 545), (864, 545),
  (865, 545), (1280, 544), (768, 1024), (1280, 800), (1920, 1080), (320, 592), (353, 592),
  (369, 591), (568, 376), (568, 377),
]

pub fn windows_and_drawn(count: Int, edit rng: random.Rng) -> List<(Int, Int)> {
  windows + List.filled_by(count, _ => draw_window(edit rng))
}

// A window that's at least as large as one of the smallest, and most often not by much.
fn draw_window(edit rng: random.Rng) -> (Int, Int) {
  (width, height) = [(320, 568), (360, 560), (375, 553), (568, 320)][rng.below(4)]
  (width + rng.below([1, 60, 600][rng.below(3)]), height + rng.below([1, 80, 400][rng.below(3)]))
}

pub fn is_within(box: BoundingBox, outer: BoundingBox) -> Bool {
  outer.x <= box.x
    and box.x + box.width <= outer.x + outer.width
    and outer.y <= box.y
    and box.y + box.height <= outer.y + outer.height
}

pub fn window_of(width: Int, height: Int) -> BoundingBox {
  BoundingBox { x: 0.0, y: 0.0, width: F64(width), height: F64(height) }
}
