// The controls for choosing when and where to photograph.
import ./patch
import ./watch

pub view Camera() {
  <section class="panel" aria-label="Camera">
    <h2>"Photograph the hidden cloud"</h2>
    <SunSlider/>
  </section>
}

view SunSlider() {
  <label class="sun">
    <span>"Sun height" <output>"{watch.sun}°"</output></span>
    <input
      type="range"
      aria-label="Sun height"
      min={patch.lowest_sun}
      max={patch.highest_sun}
      step={patch.sun_step}
      value={watch.sun}
      on.input={watch.move_sun(value)}
    />
  </label>
}
