// Puts developed pictures on a canvas.
import browser
import ./film { Pixels }
import ./layer

pub type Side = left | right

// Makes an image that can be turned, scaled and clipped as it's drawn.
pub fn image_of(pixels: Pixels, width: Int) -> OffscreenCanvas {
  data = ImageData(Uint8ClampedArray(pixels), width)
  image = OffscreenCanvas(data.width, data.height)
  pen = image.get_context("2d") else panic("a new canvas has a 2D context")
  pen.put_image_data(data, 0, 0)
  image
}

// A picture of the sky has only its right half, so the left is that in a mirror.
pub fn draw_half(pen: CanvasRenderingContext2D, half: OffscreenCanvas, side: Side) {
  pen.save()
  pen.translate(layer.width, 0)
  if side == :left { pen.scale(-1, 1) }
  pen.draw_image(half, 0, 0)
  pen.restore()
}
