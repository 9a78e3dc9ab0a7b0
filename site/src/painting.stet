// Puts developed pictures on a canvas.
import browser
import math { tau }
import ./cloud { Cloud }
import ./film { Pixels }
import ./layer
import ./lens
import ./patch { Patch }
import ./sky { Sky }

// A photograph that lies on the dome, over the patch of sky that it was cut from.
pub data Overlay { print: Pixels, patch: Patch }

// A sky has too many pixels to copy and compare, so it's developed only as it's painted.
pub type Picture =
  | print(Pixels)
  | sky(sky: Frozen<Sky>, cloud: Cloud, overlays: Frozen<List<Overlay>>)

pub fn paint(id: HtmlName, picture: Picture) {
  canvas = document.element("#{id}").as<HTMLCanvasElement>() else panic("that isn't a canvas")
  pen = canvas.get_context("2d") else panic("a canvas of ours has no other kind of context")
  image = match picture {
    :print(pixels) => image_of(pixels, canvas.width)
    :sky(sky, cloud, overlays) => dome_of(sky.light.develop(cloud), overlays.value)
  }

  pen.draw_image(image, 0, 0)
}

// An image is made without the GPU, which blends in its own way, and may be gone after a reset.
// It isn't an OffscreenCanvas, since that would leave a photograph's edge jagged.
fn blank_image(width: Int, height: Int) -> CanvasRenderingContext2D {
  image = document.create_element("canvas")
  image.width = width
  image.height = height
  image.get_context("2d", will_read_frequently: true) else panic("a new canvas has a 2D context")
}

fn dome_of(half: Pixels, overlays: [Overlay]) -> HTMLCanvasElement {
  pen = blank_image(layer.height, layer.height)
  draw_sky(pen, half)
  for overlay in overlays { draw_print(pen, overlay.print, overlay.patch) }
  pen.canvas
}

// Makes an image that can be turned, scaled and clipped as it's drawn.
fn image_of(pixels: Pixels, width: Int) -> HTMLCanvasElement {
  data = ImageData(Uint8ClampedArray(pixels), width)
  pen = blank_image(data.width, data.height)
  pen.put_image_data(data, 0, 0)
  pen.canvas
}

// A picture of the sky has only its right half, so the left is that in a mirror.
fn draw_sky(pen: CanvasRenderingContext2D, half: Pixels) {
  image = image_of(half, layer.width)
  for side in [1, -1] {
    pen.set_transform(side, 0, 0, 1, layer.width, 0)
    pen.draw_image(image, 0, 0)
  }

  pen.reset_transform()
}

// Lays a photograph on the dome, just where it was cut from.
fn draw_print(pen: CanvasRenderingContext2D, print: Pixels, patch: Patch) {
  (circle, up) = (patch.circle(), patch.upward())
  pen.save()
  pen.scale(layer.width, layer.width)
  pen.translate(circle.center.x + 1.0, circle.center.y + 1.0)
  pen.rotate(up.x.atan2(-up.y))
  pen.scale(circle.radius, circle.radius)
  pen.begin_path()
  pen.arc(0, 0, 1, 0, tau)
  pen.clip()
  pen.draw_image(image_of(print, lens.size), -1, -1, 2, 2)
  pen.restore()
}
