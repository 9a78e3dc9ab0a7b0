// Puts developed pictures on a canvas.
import browser
import math { tau }
import ./film { Pixels }
import ./layer
import ./lens
import ./patch { Patch }

pub fn pen_of(id: HtmlName) -> CanvasRenderingContext2D {
  canvas = document.element("#{id}").as<HTMLCanvasElement>() else panic("that isn't a canvas")
  canvas.get_context("2d") else panic("a canvas of ours has no other kind of context")
}

// Makes an image that can be turned, scaled and clipped as it's drawn.
pub fn image_of(pixels: Pixels, width: Int) -> OffscreenCanvas {
  data = ImageData(Uint8ClampedArray(pixels), width)
  image = OffscreenCanvas(data.width, data.height)
  pen = image.get_context("2d") else panic("a new canvas has a 2D context")
  pen.put_image_data(data, 0, 0)
  image
}

// A picture of the sky has only its right half, so the left is that in a mirror.
pub fn draw_sky(pen: CanvasRenderingContext2D, half: Pixels) {
  image = image_of(half, layer.width)
  for side in [1, -1] {
    pen.set_transform(side, 0, 0, 1, layer.width, 0)
    pen.draw_image(image, 0, 0)
  }

  pen.reset_transform()
}

// Lays a photograph on the dome, just where it was cut from.
pub fn draw_print(pen: CanvasRenderingContext2D, print: Pixels, patch: Patch) {
  (circle, up) = (patch.circle(), patch.upward())
  pen.save()
  pen.scale(layer.width, layer.width)
  pen.translate(circle.center.x + 1.0, circle.center.y + 1.0)
  pen.rotate(up.x.atan2(-up.y))
  pen.scale(circle.radius, circle.radius)
  pen.begin_path()
  pen.arc(0, 0, 1, 0, tau)
  pen.clip()
  pen.draw_image(image_of(print, lens.size), -1, -1, 2, 2)
  pen.restore()
}
