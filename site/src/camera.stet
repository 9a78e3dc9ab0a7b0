// The controls for choosing when and where to photograph.
import icons { Icon }
import ./controls
import ./game { Refusal }
import ./patch
import ./skies
import ./watch

pub view Camera() {
  <section class="panel" aria-label="Camera">
    <h2>"Photograph the hidden cloud"</h2>
    <SunSlider/>
    <p class="setting">"Aim" <output id="aim">{watch.aim.describe()}</output></p>
    <div class="buttons">
      <button
        class="primary"
        disabled={watch.refusal is not none or skies.current is none}
        on.click={watch.photograph()}
      >
        <Icon name={icons.camera}/>
        "Take photograph"
      </button>
      <button
        disabled={watch.refusal is some(:sun_has_passed) or skies.current is none}
        on.click={watch.ask_for_hint()}
      >
        <Icon name={icons.lightbulb}/>
        "Hint"
      </button>
    </div>
    <p id="advice" role="status">
      if watch.mirrored_photo is some(index) {
        <span class="warning">
          "This mirrors photograph {index + 1}. Halos are the same on both sides of the sun, so it "
          "would show nothing new."
        </span>
      } else if shows_hint() {
        <span class="hint">{hint_text(watch.leading.size)}</span>
      } else {
        {advice(watch.refusal)}
      }
    </p>
  </section>
}

// A hint's words give way to the reason that the shutter won't work, if the player can mend that.
fn shows_hint() -> Bool {
  if not watch.is_hinting or skies.current is none { return false }
  match watch.refusal {
    some(:sun_has_passed) => false
    some(:already_taken) => watch.hinted_patch is none
    else => true
  }
}

fn hint_text(count: Int) -> Text {
  if count == 1 {
    evidence = if watch.candidates.size == 1 {
      "every reading"
    } else {
      "the readings and your notes"
    }

    return "Only one mixture fits {evidence}. It's lit in the triangle."
  }

  lit = "The {count} leading mixtures are lit in the triangle."
  if watch.game.exposures_left() == 0 { return "{lit} Let your eyes choose." }
  if watch.hinted_patch is none { return "{lit} No patch parts them at this height." }
  "{lit} They differ most in the green ring."
}

fn advice(refusal: Refusal?) -> Text {
  reached = watch.game.photos.last()?.sun else patch.lowest_sun
  match refusal {
    none => "Click the sky to aim. After a photograph, the sun can only stay or climb."
    some(:already_taken) => "You have this one. Aim somewhere else, or let the sun climb."
    some(:sun_has_passed) => "You're looking back. The sun has already climbed to {reached}°."
    some(:no_film) => "That's all six. Match the photographs, then unveil the sky."
    some(:unveiled) => ""
  }
}

pub view SunSlider() {
  <label>
    <span class="setting">"Sun height" <output>"{watch.sun}°"</output></span>
    <input
      type="range"
      aria-label="Sun height"
      min={patch.lowest_sun}
      max={patch.highest_sun}
      step={patch.sun_step}
      value={watch.sun}
      on.input={controls.ask(:sun(value))}
    />
  </label>
}
