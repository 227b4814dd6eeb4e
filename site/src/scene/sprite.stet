import browser
import ../render/raster { Picture }
import ../render/space { Camera, Point }
import ../render/texture { max_pixels }

// A still picture has this many pixels across each of the page's. One that's moving has to be
// quick, so it has no more than `moving_scale` to a millimeter.
const full_detail = 2.0
const moving_scale = 1.3

// A slow drag pauses for a frame or two, and sharpening the picture each time would make it jerk.
const frames_before_sharpening = 4

// A browser wipes its canvases when it resets its graphics. This counts those that it's given back.
var restorations = 0

// A picture that's kept from one frame to the next, since it's slow to draw and quick to copy.
// `look` has all that it depends on.
pub type Sprite<Look: Equal + Copy + Owned> {
  canvas: OffscreenCanvas,
  look: Look? = none,
  corner: Point = Point { x: 0.0, y: 0.0 },
  detail: F64 = 1.0,
  still_frames: Int = 0,
  restorations_seen: Int = 0,
}

pub fn Sprite.new() -> Sprite<Look> {
  canvas = OffscreenCanvas(1, 1)
  canvas.on_contextrestored(_ => @restorations += 1)
  Sprite { canvas }
}

// The part of the screen that a sprite covers.
pub data Frame { center: Point, width: F64, height: F64 }

// If the look has changed, or has just stopped changing, or the picture may have been wiped, has
// `draw` make a new picture of what `camera` sees in the frame.
pub fn Sprite.update(
  edit self,
  look: Look,
  camera: Camera,
  frame: Frame,
  draw: fn(edit Picture, Camera),
) {
  is_still = @look == look and @restorations_seen == sprite.restorations
  @restorations_seen = sprite.restorations
  @still_frames = if is_still { @still_frames + 1 } else { 0 }
  if is_still and (@detail == full_detail or @still_frames < frames_before_sharpening) { return }
  detail = if is_still {
    full_detail
  } else {
    min(moving_scale / camera.scale, min(window.device_pixel_ratio, full_detail))
  }

  @look = look
  @detail = detail
  @corner = Point {
    x: (frame.center.x - frame.width / 2.0).round(),
    y: (frame.center.y - frame.height / 2.0).round(),
  }

  var picture = Picture(
    (frame.width * detail).to_int_clamped(1, max_pixels),
    (frame.height * detail).to_int_clamped(1, max_pixels),
  )
  center = Point {
    x: (camera.center.x - @corner.x) * detail,
    y: (camera.center.y - @corner.y) * detail,
  }

  draw(edit picture, Camera { ..camera, center, scale: camera.scale * detail })

  @canvas.width = picture.width
  @canvas.height = picture.height
  pen = @canvas.get_context("2d") else return
  pen.put_image_data(ImageData(Uint8ClampedArray(picture.pixels), picture.width), 0, 0)
}

pub fn Sprite.show(self, pen: CanvasRenderingContext2D) {
  (width, height) = (F64(@canvas.width) / @detail, F64(@canvas.height) / @detail)
  pen.draw_image(@canvas, @corner.x, @corner.y, width, height)
}
