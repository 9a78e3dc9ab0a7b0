// A square canvas, which keeps its picture when the browser loses the pixels. Its size on the
// screen is for the caller's style sheet to set.
import browser
import ./painting { Picture }

// While there's no picture, the one before stays.
pub view KeptCanvas(id: HtmlName, side: Size, picture: Picture?, ...canvas) {
  var painted: Picture? = none

  task follow_picture {
    restart on picture

    await next_draw()
    @painted = picture else return
    paint()
  }

  fn paint() { painting.paint(id, @painted else return) }

  <canvas
    id={id}
    width={side}
    height={side}
    on.mount={element.on_contextrestored(_ => paint())}
    ...
  ></canvas>
}
