import browser
import ../render/raster { Picture }
import ../render/space { Camera, Point }
import ../render/texture { max_pixels }

// A picture that's kept from one frame to the next, since it's slow to draw and quick to copy.
pub type Sprite {
  canvas: OffscreenCanvas,
  corner: Point = Point { x: 0.0, y: 0.0 },
  detail: F64 = 1.0,
}

pub fn Sprite.new() -> Sprite { Sprite { canvas: OffscreenCanvas(1, 1) } }

// The part of the screen that a sprite covers.
pub data Frame { center: Point, width: F64, height: F64 }

// Has `draw` make a new picture of what `camera` sees in the frame. It has `detail` pixels across
// each of the page's.
pub fn Sprite.redraw(
  edit self,
  camera: Camera,
  frame: Frame,
  detail: F64,
  draw: fn(edit Picture, Camera),
) {
  @detail = detail
  @corner = Point {
    x: (frame.center.x - frame.width / 2.0).round(),
    y: (frame.center.y - frame.height / 2.0).round(),
  }

  var picture = Picture(
    (frame.width * detail).to_int_clamped(1, max_pixels),
    (frame.height * detail).to_int_clamped(1, max_pixels),
  )
  center = Point {
    x: (camera.center.x - @corner.x) * detail,
    y: (camera.center.y - @corner.y) * detail,
  }

  draw(edit picture, Camera { ..camera, center, scale: camera.scale * detail })

  @canvas.width = picture.width
  @canvas.height = picture.height
  pen = @canvas.get_context("2d") else return
  pen.put_image_data(ImageData(Uint8ClampedArray(picture.pixels), picture.width), 0, 0)
}

pub fn Sprite.show(self, pen: CanvasRenderingContext2D) {
  (width, height) = (F64(@canvas.width) / @detail, F64(@canvas.height) / @detail)
  pen.draw_image(@canvas, @corner.x, @corner.y, width, height)
}
