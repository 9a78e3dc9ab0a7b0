// The dome of the sky, in the middle of the page.
import browser
import ./layer
import ./painting { Side }
import ./skies
import ./watch

pub view SkyView() {
  task paint {
    restart on skies.current?.sun, watch.test_cloud

    await next_draw()
    sky = skies.current else return
    pen = document.element("canvas#dome").get_context("2d") else return
    half = painting.image_of(sky.light.develop(watch.test_cloud), layer.width)
    for side in Side.all { painting.draw_half(pen, half, side) }
  }

  <div class="dome" class.waiting={skies.current is none}>
    <canvas id="dome" width={layer.height} height={layer.height}></canvas>
    if skies.current is none { <Progress/> }
  </div>
}

view Progress() {
  <div class="progress" role="status">
    if skies.has_failed {
      <p>"The ray tracer couldn't be loaded."</p>
      <button on.click={skies.try_again()}>"Try again"</button>
    } else {
      <span class="spinner"></span>
      <p>"Tracing light with the sun at {watch.sun}°…"</p>
    }
  </div>
}
