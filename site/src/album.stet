// The six exposures, each beside the same patch as the test cloud would show it.
import ./darkroom
import ./game { Photo, exposures }
import ./hinting
import ./light_table { StudyButton }
import ./meter
import ./moves
import ./print { Print }
import ./watch

pub view Album() {
  <section class="panel album" aria-label="Photographs">
    <h2>
      "Photographs" <small id="film">"{watch.game.exposures_left()} of {exposures} left"</small>
    </h2>
    <div class="headings" aria-hidden="true">
      <span>"Hidden"</span>
      <span>"Test"</span>
      <span>"Light meter"</span>
    </div>
    <ol>
      for index in 0..exposures {
        <li>
          if watch.game.photos.get(index) is some(photo) {
            <Exposure index={index} photo={photo}/>
          } else {
            <Unused index={index}/>
          }
        </li>
      }
    </ol>
    <p id="candidates">
      {candidates_text(hinting.candidates.size)}
      if not watch.game.notes.is_empty() {
        " " <span>{noted_text(watch.game.noted_candidates().size)}</span>
      }
    </p>
  </section>
}

fn candidates_text(count: Int) -> Text {
  if watch.game.photos.is_empty() {
    if watch.game.is_unveiled { return "No photographs were taken." }
    return "It could be any of {count} mixtures."
  }

  "{count.with_noun("mixture fits", "mixtures fit")} the meter readings."
}

fn noted_text(count: Int) -> Text {
  if count == 0 { return "None fits your notes, so hints ignore them." }
  "{count.with_noun("fits", "fit")} your notes too."
}

view Exposure(index: Size, photo: Photo) {
  live test_reading = photo.glow.reading(watch.game.test_cloud)
  live prints = darkroom.prints.get(index) else none

  <button
    class="plain exposure"
    title="Show this on the sky"
    on.click={moves.press(:look_back(photo))}
  >
    <span class="tag">"{index + 1}"</span>
    <Print id="hidden-{index + 1}" class="print" pixels={@prints?.hidden}/>
    <Print id="test-{index + 1}" class="print" pixels={@prints?.test}/>
    <span class="readings">
      <small class="when">"Sun at {photo.sun}°"</small>
      <Meter label="Hidden" reading={photo.reading}/>
      <Meter label="Test" reading={@test_reading}/>
      <small class="verdict" class.agrees={@test_reading == photo.reading}>
        {verdict(@test_reading - photo.reading)}
      </small>
    </span>
  </button>
  <StudyButton class="study" index={index} is_ready={@prints is not none}/>
}

fn verdict(extra_bars: Int) -> Str {
  if extra_bars > 0 {
    "Test is too bright"
  } else if extra_bars < 0 {
    "Test is too dim"
  } else {
    "Meters agree"
  }
}

view Meter(label: Str, reading: Int) {
  <span class="meter" role="img" aria-label="{label}: {reading} of {meter.bar_count} bars">
    <small>{label}</small>
    for bar in 0..meter.bar_count { <i class.lit={bar < reading}></i> }
  </span>
}

view Unused(index: Size) {
  <div class="exposure unused">
    <span class="print">"{index + 1}"</span>
    <span class="print"></span>
    if index == 0 and not watch.game.is_unveiled {
      <small>"Your first photograph will show here, beside your test cloud."</small>
    }
  </div>
}
