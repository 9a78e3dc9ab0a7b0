// The controls for choosing when and where to photograph.
import icons { Icon }
import ./controls
import ./game { Refusal }
import ./hinting
import ./moves
import ./patch
import ./skies
import ./viewpoint
import ./watch

pub view Camera() {
  // There's nothing to warn of until the sky is traced, since the shutter waits for that.
  live mirrored_photo = if skies.current is none {
    none
  } else {
    watch.game.mirrored_photo(viewpoint.sun, viewpoint.aim)
  }

  <section class="panel" aria-label="Camera">
    <h2>"Photograph the hidden cloud"</h2>
    <SunSlider/>
    <p class="setting">"Aim" <output id="aim">{viewpoint.aim.describe()}</output></p>
    <div class="buttons">
      <button
        class="primary"
        disabled={viewpoint.refusal is not none or skies.current is none}
        on.click={moves.press(:shutter)}
      >
        <Icon name={icons.camera}/>
        "Take photograph"
      </button>
      <button
        disabled={viewpoint.refusal is some(:sun_has_passed) or skies.current is none}
        on.click={moves.press(:hint)}
      >
        <Icon name={icons.lightbulb}/>
        "Hint"
      </button>
    </div>
    <p id="advice" role="status">
      if @mirrored_photo is some(index) {
        <span class="warning">
          "This mirrors photograph {index + 1}. Halos are the same on both sides of the sun, so it "
          "would show nothing new."
        </span>
      } else if shows_hint() {
        <span class="hint">{hint_text(hinting.leading.size)}</span>
      } else {
        {advice(viewpoint.refusal)}
      }
    </p>
  </section>
}

// A hint's words give way to the reason that the shutter won't work, if the player can mend that.
fn shows_hint() -> Bool {
  if not hinting.is_on or skies.current is none { return false }
  match viewpoint.refusal {
    some(:sun_has_passed) => false
    some(:already_taken) => hinting.patch is none
    else => true
  }
}

fn hint_text(count: Int) -> Text {
  if count == 1 {
    evidence = if hinting.candidates.size == 1 {
      "every reading"
    } else {
      "the readings and your notes"
    }

    return "Only one mixture fits {evidence}. It's lit in the triangle."
  }

  lit = "The {count} leading mixtures are lit in the triangle."
  if watch.game.exposures_left() == 0 { return "{lit} Let your eyes choose." }
  if hinting.patch is none { return "{lit} No patch parts them at this height." }
  "{lit} They differ most in the green ring."
}

fn advice(refusal: Refusal?) -> Text {
  reached = watch.game.photos.last()?.sun else patch.lowest_sun
  match refusal {
    none => "Click the sky to aim. After a photograph, the sun can only stay or climb."
    some(:already_taken) => "You have this one. Aim somewhere else, or let the sun climb."
    some(:sun_has_passed) => "You're looking back. The sun has already climbed to {reached}°."
    some(:no_film) => "That's all six. Match the photographs, then unveil the sky."
    some(:unveiled) => ""
  }
}

pub view SunSlider() {
  <label>
    <span class="setting">"Sun height" <output>"{viewpoint.sun}°"</output></span>
    <input
      type="range"
      aria-label="Sun height"
      min={patch.lowest_sun}
      max={patch.highest_sun}
      step={patch.sun_step}
      value={viewpoint.sun}
      on.input={controls.ask(:sun(value))}
    />
  </label>
}
