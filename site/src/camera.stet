// The controls for choosing when and where to photograph.
import icons { Icon }
import ./game { Refusal }
import ./patch
import ./skies
import ./watch

pub view Camera() {
  <section class="panel" aria-label="Camera">
    <h2>"Photograph the hidden cloud"</h2>
    <SunSlider/>
    <p class="setting">"Aim" <output id="aim">{watch.aim.describe()}</output></p>
    <div class="buttons">
      <button
        class="primary"
        disabled={watch.refusal is not none or skies.current is none}
        on.click={watch.photograph()}
      >
        <Icon name={icons.camera}/>
        "Take photograph"
      </button>
    </div>
    <p id="advice" role="status">{advice(watch.refusal)}</p>
  </section>
}

fn advice(refusal: Refusal?) -> Text {
  reached = watch.game.photos.last()?.sun else patch.lowest_sun
  match refusal {
    none => "Click the sky to aim. After a photograph, the sun can only stay or climb."
    some(:already_taken) => "You have this one. Aim somewhere else, or let the sun climb."
    some(:sun_has_passed) => "You're looking back. The sun has already climbed to {reached}°."
    some(:no_film) => "That's all six. Match the photographs, then unveil the sky."
    some(:unveiled) => ""
  }
}

view SunSlider() {
  <label>
    <span class="setting">"Sun height" <output>"{watch.sun}°"</output></span>
    <input
      type="range"
      aria-label="Sun height"
      min={patch.lowest_sun}
      max={patch.highest_sun}
      step={patch.sun_step}
      value={watch.sun}
      on.input={watch.move_sun(value)}
    />
  </label>
}
