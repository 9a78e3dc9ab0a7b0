// One photograph as a large print, in the dome's place.
import ./cloud { Kind }
import ./controls
import ./film { most_stops }
import ./game { Photo }
import ./lens
import ./mixer { Divider }
import ./notes { NoteButtons }
import ./print { Print }
import ./study
import ./watch

pub view StudyButton(index: Size, is_ready: Bool, ...button) {
  <button
    id="study-{index + 1}"
    aria-label="Study photograph {index + 1}"
    disabled={not is_ready}
    on.click={open(index)}
    ...
  >
    "Study"
  </button>
}

fn open(index: Size) {
  study.open(index)
  Window.focus("viewer")
  Window.scroll_into_view("viewer")
}

// The focus doesn't go to the dome, where another Enter would spend an exposure.
fn leave(index: Size) {
  study.close()
  Window.focus("study-{index + 1}")
  Window.scroll_into_view("sky")
}

pub view LightTable(index: Size, photo: Photo) {
  <section id="light-table" aria-label="Light table" on.keydown.escape={leave(index)}>
    <div id="viewer" tabindex="-1">
      <header>
        <h2>
          "Photograph {index + 1}" <small>"Sun at {photo.sun}° · {photo.patch.describe()}"</small>
        </h2>
        <button on.click={leave(index)}>"Back to the sky"</button>
      </header>
      <LargePrint/>
      <div class="choices">
        <div class="segmented" role="group" aria-label="Which print to show">
          for choice in study.choices {
            <button aria-pressed={choice == study.choice} on.click={study.choose(choice)}>
              {choice.label}
            </button>
          }
        </div>
        <label>
          <input
            type="checkbox"
            role="switch"
            checked={study.is_wide}
            on.change={study.set_wide(checked)}
          />
          "Wider"
        </label>
      </div>
      if not watch.game.is_unveiled {
        <div class="near-mixer"><Divider/><small>{watch.game.test_cloud.describe()}</small></div>
      }
    </div>
    <ExposureSlider/>
    <ul>
      for kind in Kind.all { <SmallPrint kind={kind}/> }
    </ul>
    if not watch.game.is_unveiled {
      <p>
        <small>
          "Has the hidden cloud more of a kind than your test cloud, or fewer? Note it under that kind's print."
        </small>
      </p>
    }
  </section>
}

view LargePrint() {
  live side = if study.is_wide { lens.wide_size } else { lens.size }
  live has_two_clouds = study.is_wide and not study.shows_test and not watch.game.is_unveiled

  <figure>
    <div class="mount">
      <Print id="large-print" class="print" pixels={study.large_print} side={@side}/>
      if study.is_wide { <div id="ring"></div> }
    </div>
    <figcaption>
      if study.shows_test { "Your test cloud" } else { "The hidden cloud" }
      if @has_two_clouds {
        " " <small>"inside the ring, " <br/> "test cloud outside"</small>
      }
    </figcaption>
  </figure>
}

view ExposureSlider() {
  sign = if study.stops > 0 { "+" } else if study.stops < 0 { "−" } else { "" }

  <label>
    "Exposure"
    <input
      type="range"
      aria-label="Exposure"
      min={-most_stops}
      max={most_stops}
      value={study.stops}
      on.input={controls.ask(:exposure(value))}
    />
    <output id="stops">"{sign}{study.stops.abs().with_noun("stop", "stops")}"</output>
  </label>
}

// The patch as one kind would light it alone.
view SmallPrint(kind: Kind) {
  live pixels = study.small_print(kind)

  <li class="kind-{kind.name}">
    <Print id="only-{kind.name}" class="print" pixels={@pixels}/>
    <span>{kind.counted(cloud.total_shares)}</span>
    if not watch.game.is_unveiled { <NoteButtons kind={kind}/> }
  </li>
}
