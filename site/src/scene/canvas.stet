import browser
import math { tau }
import ../render/space { Point }

pub type Pen = CanvasRenderingContext2D

// Wipes a canvas and gives it the screen's own pixels. The pen then draws in the page's pixels.
pub fn fresh_pen(canvas: HTMLCanvasElement) -> Pen? {
  ratio = min(window.device_pixel_ratio, 2.0)
  width = (F64(canvas.client_width) * ratio).round().to_int_clamped()
  height = (F64(canvas.client_height) * ratio).round().to_int_clamped()
  if width == 0 or height == 0 { return none }
  if canvas.width != width or canvas.height != height {
    canvas.width = width
    canvas.height = height
  }

  pen = try canvas.get_context("2d")
  pen.set_transform(ratio, 0, 0, ratio, 0, 0)
  pen.clear_rect(0, 0, canvas.client_width, canvas.client_height)
  pen.line_cap = :round
  pen.line_join = :round
  pen
}

pub fn fill_oval(pen: Pen, x: F64, y: F64, across: F64, down: F64, color: Str) {
  pen.fill_style = color
  pen.begin_path()
  pen.ellipse(x, y, across, down, 0, 0, tau)
  pen.fill()
}

// An oval that fades out toward its edge. `rgb` is three numbers, such as "0 0 0".
pub fn glow(pen: Pen, center: Point, across: F64, down: F64, rgb: Str, opacity: F64) {
  fade = pen.create_radial_gradient(0, 0, 0, 0, 0, 1)
  fade.add_color_stop(0, "rgb({rgb} / {opacity})")
  fade.add_color_stop(1, "rgb({rgb} / 0)")
  pen.save()
  pen.translate(center.x, center.y)
  pen.scale(across, down)
  pen.fill_style = fade
  pen.fill_rect(-1, -1, 2, 2)
  pen.restore()
}

// Has `draw` fill a canvas at every frame. It's given a pen, and the canvas's width and height.
pub fn keep_drawing(canvas: HTMLCanvasElement, draw: fn(Pen, F64, F64)) {
  loop {
    _ = await Window.next_frame()
    if fresh_pen(canvas) is some(pen) {
      draw(pen, F64(canvas.client_width), F64(canvas.client_height))
    }
  }
}
