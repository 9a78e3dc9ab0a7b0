// A developed photograph. Its size on the screen is for the caller's style sheet to set.
import browser
import ./film { Pixels }
import ./lens
import ./painting

pub view Print(id: HtmlName, pixels: Pixels?, side: Size = lens.size, ...canvas) {
  task repaint {
    restart on pixels

    await next_draw()
    print = pixels else return
    pen = painting.pen_of(id)
    pen.draw_image(painting.image_of(print, side), 0, 0)
  }

  <canvas id={id} width={side} height={side} ...></canvas>
}
