// Unveiling the hidden sky, and what there is to see afterward.
import icons { Icon }
import widgets/dialog
import ./camera { SunSlider }
import ./cloud { Cloud }
import ./crystals { ShareRow }
import ./moves
import ./notes { MarkedNotes }
import ./viewpoint { Showing }
import ./watch

pub view UnveilButton() {
  <button class="unveil" on.click={unveil()}>
    <Icon name={icons.eye}/>
    "Give my answer and unveil the sky"
  </button>
}

action unveil() {
  skip if running

  seen = watch.game
  if doubt() is some(reason) {
    is_sure = await dialog.confirm(
      "Unveil the sky now?",
      detail: "{reason} Your test cloud will be your answer.",
      accept: "Unveil it",
      decline: "Keep looking",
    )

    if not is_sure { return }
  }

  watch.unveil(seen)
  if not watch.game.is_unveiled { return }
  Window.focus("result")
  Window.scroll_into_view("sky")
}

// If another tab plays on, the question is about a game that's gone.
task withdraw_question {
  restart on watch.game

  unveil.stop()
}

fn start_again() {
  watch.start_again()
  Window.focus("sky")
}

// A reason to think that the player isn't ready.
fn doubt() -> Text? {
  if watch.game.photos.is_empty() { return "You haven't taken a photograph." }
  misfits = watch.game.photos.count(photo => not photo.fits(watch.game.test_cloud))
  if misfits > 0 {
    return "The meters disagree in {misfits.with_noun("photograph", "photographs")}."
  }

  against = watch.game.notes_against(watch.game.test_cloud)
  if against == 0 { return none }
  "Your answer goes against {against.with_noun("note", "notes")}."
}

table headline(shares_wrong: Int) -> Str {
  0     => "You read it exactly"
  1     => "So very close"
  2..=3 => "A fair reading"
  else  => "The ice had other ideas"
}

pub view Result(answer: Cloud) {
  wrong = watch.game.test_cloud.shares_from(answer)
  photos = watch.game.photos.size.with_noun("photograph", "photographs")
  hints = watch.game.hints.size.with_noun("hint", "hints")

  <section class="panel" id="result" aria-label="Result" tabindex="-1">
    <h2 class.exact={wrong == 0}>{headline(wrong)}</h2>
    <p id="score">
      "{cloud.total_shares - wrong} of {cloud.total_shares} shares right, with {photos} and {hints}."
    </p>
    <Recipe title="Hidden" cloud={answer}/>
    <Recipe title="Yours" cloud={watch.game.test_cloud}/>
    if not watch.game.notes.is_empty() { <MarkedNotes answer={answer}/> }
    <button class="primary" on.click={start_again()}>"Watch a new sky"</button>
  </section>
}

view Recipe(title: Str, cloud: Cloud) {
  <figure>
    <figcaption><b>{title}</b> <span class="recipe">{cloud.describe()}</span></figcaption>
    <ShareRow cloud={cloud}/>
  </figure>
}

pub view Explorer() {
  <section class="panel" aria-label="The whole sky">
    <h2>"Explore the whole sky"</h2>
    <div class="segmented" role="group" aria-label="Which cloud to show">
      for choice in Showing.all {
        <button aria-pressed={choice == viewpoint.showing} on.click={moves.press(:show(choice))}>
          {choice.label}
        </button>
      }
    </div>
    <SunSlider/>
  </section>
}
