// The dome in the middle of the page. It shows the test cloud's sky, with the photographs of the
// hidden cloud laid over it.
import browser
import vectors { vec2 }
import ./chart { Border, Chart, HintRing, Viewfinder }
import ./layer
import ./painting { Side }
import ./patch { Patch }
import ./skies
import ./watch

pub view SkyView() {
  var is_pressed = false

  task repaint {
    restart on skies.current?.sun, watch.game

    await next_draw()
    paint(painting.pen_of("dome"))
  }

  // A finger aims only when it's lifted, so that it can still scroll the page.
  fn follow(event: PointerEvent) {
    if @is_pressed and not event.touch { aim(event) }
  }

  <div
    class="dome"
    class.waiting={skies.current is none}
    role="application"
    aria-label="The sky. The arrow keys aim, and Enter takes a photograph."
    tabindex="0"
    on.pointerdown={
      @is_pressed = event.button == 0
      follow(event)
    }
    on.pointermove={follow(event)}
    on.pointerup={
      if @is_pressed { aim(event) }
      @is_pressed = false
    }
    on.pointercancel={@is_pressed = false}
    on.keydown.left.prevent={watch.aim_at(watch.aim.turned(-1, 0))}
    on.keydown.right.prevent={watch.aim_at(watch.aim.turned(1, 0))}
    on.keydown.up.prevent={watch.aim_at(watch.aim.turned(0, 1))}
    on.keydown.down.prevent={watch.aim_at(watch.aim.turned(0, -1))}
    on.keydown.enter={watch.photograph()}
  >
    <canvas id="dome" width={layer.height} height={layer.height}></canvas>
    <Chart>
      for index, photo in watch.game.photos key index {
        if photo.sun == watch.sun { <Border patch={photo.patch} number={index + 1}/> }
      }
      if watch.hinted_patch is some(patch) { <HintRing patch={patch}/> }
      <Viewfinder patch={watch.aim}/>
    </Chart>
    if skies.current is none { <Progress/> }
  </div>
}

fn aim(event: PointerEvent) {
  point = vec2(event.x, event.y) * (2.0 / event.width) - vec2(1.0, 1.0)
  watch.aim_at(Patch.near(point))
}

fn paint(pen: CanvasRenderingContext2D) {
  sky = skies.current else return
  half = painting.image_of(sky.light.develop(watch.game.test_cloud), layer.width)
  for side in Side.all { painting.draw_half(pen, half, side) }

  for index, photo in watch.game.photos {
    if photo.sun == sky.sun and watch.prints[index] is some(prints) {
      painting.draw_print(pen, prints.hidden, photo.patch)
    }
  }
}

view Progress() {
  <div class="progress" role="status">
    if skies.has_failed {
      <p>"The ray tracer couldn't be loaded."</p>
      <button on.click={skies.try_again()}>"Try again"</button>
    } else {
      <span class="spinner"></span>
      <p>"Tracing light with the sun at {watch.sun}°…"</p>
    }
  </div>
}
