// Anansi hangs over the pot by a thread. He's drawn from the lip of the calabash that he holds.
import browser
import ../render/space { Point }
import ./canvas { Pen, fill_oval, glow }

const black = "#130b14"
const cream = "#f6e4c0"

// `tilt` is 0 while he waits, and 1 while he pours.
pub fn draw_anansi(pen: Pen, spout: Point, size: F64, tilt: F64, seconds: F64) {
  pen.save()
  pen.translate(spout.x, spout.y)
  pen.scale(size, size)
  pen.translate(0, (1.0 - tilt) * (2.5 * (1.4 * seconds).sin() - 14.0))
  glow(pen, Point { x: 78.0, y: -26.0 }, 80.0, 80.0, "255 190 130", 0.4)
  stroke(pen, "M78 -50 V{-spout.y / size}", "#ffe9bbaa", 1.0)
  draw_legs(pen, tilt, 3.0 * (2.1 * seconds).sin())
  draw_body(pen, is_blinking: seconds.floor_mod(4.7) > 4.55)
  draw_calabash(pen, tilt)
  pen.restore()
}

fn stroke(pen: Pen, path: Str, color: Str, width: F64) {
  pen.stroke_style = color
  pen.line_width = width
  pen.stroke(Path2D(path))
}

fn draw_legs(pen: Pen, tilt: F64, wave: F64) {
  on_thread = "M72 -12 Q40 -30 53 -52 L77 -68 M84 -12 Q116 -30 103 -50 L79 -61"
  on_calabash = "M70 -7 Q46 {-26.0 - 16.0 * tilt} {37.0 - 8.0 * tilt} {-27.0 * tilt}"
    + " M70 0 Q58 24 {32.0 - 3.0 * tilt} {12.0 - 14.0 * tilt}"
  free = "M86 -7 Q116 {wave - 30.0} 122 {wave} M86 -2 Q110 {-8.0 - wave} 110 {20.0 - wave}"
    + " M83 3 Q100 14 {90.0 + wave} 32 M73 3 Q60 20 {70.0 - wave} 33"
  for path in [on_thread, on_calabash, free] { stroke(pen, path, black, 3.0) }
}

fn draw_body(pen: Pen, is_blinking: Bool = false) {
  fill_oval(pen, 78.0, -32.0, 18.0, 22.0, "#e8aa38")
  fill_oval(pen, 78.0, -32.0, 16.8, 20.8, black)
  stroke(pen, "M68 -41 l5 -4 l5 4 l5 -4 l5 4", "#e8aa38", 2.5)
  stroke(pen, "M65 -33 H91", "#3c9a74", 3.0)
  stroke(pen, "M68 -26 l5 4 l5 -4 l5 4 l5 -4", "#d2503c", 2.5)
  fill_oval(pen, 78.0, -4.0, 13.0, 11.5, black)
  for x in [72.5, 82.0] {
    fill_oval(pen, x, -5.0, 4.0, if is_blinking { 0.6 } else { 4.6 }, cream)
    fill_oval(pen, x - 1.2, -3.8, 2.0, 2.2, black)
  }

  stroke(pen, "M74 2.5 q3.5 2.5 7 0", cream, 1.0)
}

fn draw_calabash(pen: Pen, tilt: F64) {
  pen.rotate(-0.75 * tilt)
  pen.fill_style = "#d9a04c"
  pen.fill(Path2D("M0 0 A20 21 0 0 0 40 0 Z"))
  stroke(pen, "M0 0 A20 21 0 0 0 40 0 M5 9 l5 5 l5 -4 l5 5 l5 -5 l5 4 l5 -5", "#5e3418", 1.2)
  fill_oval(pen, 20.0, 0.0, 20.5, 5.0, "#f3d391")
  fill_oval(pen, 20.0 - 2.0 * tilt, 0.0, 18.0, 3.4, "#56b0e0")
}
