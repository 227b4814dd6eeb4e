// The two marks that divide the ghost into a wager's zones.
import browser
import math { pi }
import ../play/aim { lowest_row, point_of }
import ../play/layout { Layout, view_pitch }
import ../render/surface { Spot }
import ../rules/shape { Shape }
import ../rules/zones { Zone }
import ./canvas { Pen }

const silk = "#ffe9bb"
const night = "#170f19"

// Each is a thread tied round the pot, with a dark edge so that it shows on any paint.
pub fn draw_marks(pen: Pen, shape: Shape, stage: Layout) {
  for zone in [Zone.middle, Zone.high] {
    ring = shape.ring_at(F64(zone.bottom))
    (center, radius) = (stage.axis_at(ring.height), ring.radius * stage.scale)
    pen.begin_path()
    pen.ellipse(center.x, center.y, radius, radius * view_pitch.sin(), 0, 0, pi)
    for (color, width) in [(night, 4.0), (silk, 2.0)] {
      pen.stroke_style = color
      pen.line_width = width
      pen.stroke()
    }
  }
}

pub fn draw_zone_names(pen: Pen, shape: Shape, stage: Layout) {
  pen.save()
  pen.font = "600 {max(12.0, 20.0 * stage.scale)}px Palatino, Georgia, serif"
  pen.text_align = :center
  pen.text_baseline = :middle
  pen.stroke_style = night
  pen.line_width = 4
  pen.fill_style = silk
  for zone in Zone.all {
    row = F64(max(zone.bottom, lowest_row) + zone.top) / 2.0
    at = point_of(stage, shape, Spot { row, column: 0.0 })
    pen.stroke_text(zone.label, at.x, at.y)
    pen.fill_text(zone.label, at.x, at.y)
  }

  pen.restore()
}
