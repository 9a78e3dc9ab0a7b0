// The dome in the middle of the page. It shows the test cloud's sky, with the photographs of the
// hidden cloud laid over it.
import vectors { vec2 }
import ./canvas { KeptCanvas }
import ./chart { Border, Chart, HaloName, HintRing, MirrorOutline, Viewfinder }
import ./cloud { Cloud }
import ./controls
import ./darkroom
import ./dome
import ./halos
import ./hinting
import ./layer
import ./moves
import ./painting { Overlay, Picture }
import ./patch { Patch, SunHeight }
import ./pointer
import ./skies
import ./viewpoint
import ./watch

pub view SkyView() {
  var shows_names = true

  live press = pointer.follow(:dome, on.point: aim(value))
  live overlays = Frozen.of(overlays_at(viewpoint.sun))
  live picture = skies.current.map(sky => Picture.sky(sky, watch.game.test_cloud, @overlays))

  <Captions/>
  <div
    id="sky"
    class="dome"
    class.waiting={skies.current is none}
    class.unveiled={watch.game.is_unveiled}
    role="application"
    aria-label={
      if watch.game.is_unveiled {
        "The sky."
      } else {
        "The sky. The arrow keys aim, and Enter takes a photograph."
      }
    }
    tabindex="0"
    on.pointerdown={@press.land(event)}
    on.pointermove={@press.move(event)}
    on.pointerup={@press.lift(event)}
    on.pointercancel={@press.cancel()}
    on.keydown.left.prevent={controls.ask(:aim(viewpoint.aim.turned(-1, 0)))}
    on.keydown.right.prevent={controls.ask(:aim(viewpoint.aim.turned(1, 0)))}
    on.keydown.up.prevent={controls.ask(:aim(viewpoint.aim.turned(0, 1)))}
    on.keydown.down.prevent={controls.ask(:aim(viewpoint.aim.turned(0, -1)))}
    // A held Enter may have begun on a button that has since handed the focus to the dome.
    on.keydown.enter={if not event.repeat { moves.press(:shutter) }}
  >
    <div class="skies">
      <KeptCanvas id="dome" class="test-sky" side={layer.height} picture={@picture}/>
      if watch.game.answer() is some(answer) { <Unveiled answer={answer}/> }
    </div>
    <Chart>
      if @shows_names and skies.current is not none { <Names/> }
      for index, patch in watch.game.mirror_images(viewpoint.sun) key index {
        <MirrorOutline patch={patch}/>
      }
      if hinting.patch is some(patch) { <HintRing patch={patch}/> }
      if not watch.game.is_unveiled { <Viewfinder patch={viewpoint.aim}/> }
      for index, photo in watch.game.photos key index {
        if photo.sun == viewpoint.sun { <Border patch={photo.patch} number={index + 1}/> }
      }
    </Chart>
    if skies.current is none { <Progress/> }
  </div>
  <label class="names">
    <input type="checkbox" role="switch" checked={edit @shows_names}/>
    "Name the halos"
  </label>
}

view Names() {
  for name in halos.names(viewpoint.sun, viewpoint.halves) { <HaloName name={name}/> }
}

fn aim(event: PointerEvent) {
  point = vec2(event.x, event.y) * (2.0 / event.width) - vec2(1.0, 1.0)
  controls.ask(:aim(Patch.near(point)))
}

fn overlays_at(sun: SunHeight) -> List<Overlay> {
  var overlays = List<Overlay>()
  if watch.game.is_unveiled { return overlays }

  for index, photo in watch.game.photos {
    if photo.sun == sun and darkroom.prints[index] is some(prints) {
      overlays.push(Overlay { print: prints.hidden, patch: photo.patch })
    }
  }

  overlays
}

// The hidden cloud's whole sky lies over the test cloud's. The style sheet opens it out from the
// sun, with a rim at its edge, which is all there is to see if the answer is right.
view Unveiled(answer: Cloud) {
  live picture = skies.current.map(sky => Picture.sky(sky, answer, Frozen.of([])))

  sun = dome.project(dome.direction(0.0, F64(viewpoint.sun)))
  from_top = (sun.y + 1.0) * 50.0

  <KeptCanvas
    id="unveiled"
    class="shows-{viewpoint.showing.name}"
    style.--sun="{from_top}%"
    side={layer.height}
    picture={@picture}
  />

  // The rim stays here, unseen, under the other choices. Drawn afresh, it would start again.
  <div class="rim shows-{viewpoint.showing.name}" style.--sun="{from_top}%"></div>
  if viewpoint.showing == :halves { <div class="seam"></div> }
}

// Says whose sky this is.
view Captions() {
  <div class="captions">
    if not watch.game.is_unveiled {
      <p><b>"Your test cloud"</b> <small>"makes this sky"</small></p>
      if watch.game.photos.any(photo => photo.sun == viewpoint.sun) {
        <p><b>"The hidden cloud"</b> <small>"shows in solid circles"</small></p>
      }
    } else {
      if viewpoint.showing != :test { <p><b>"The hidden cloud"</b></p> }
      if viewpoint.showing != :hidden { <p><b>"Your test cloud"</b></p> }
    }
  </div>
}

view Progress() {
  <div class="progress" role="status">
    if skies.has_failed {
      <p>"The ray tracer couldn't be loaded."</p>
      // The dome would take this press for an aim.
      <button on.pointerdown={event.stop_propagation()} on.click={skies.try_again()}>
        "Try again"
      </button>
    } else {
      <span class="spinner"></span>
      <p>"Tracing light with the sun at {viewpoint.sun}°…"</p>
    }
  </div>
}
