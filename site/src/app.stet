// A game in which the player photographs patches of sky, and works out the ice that made its halos.
import site
import widgets/dialog
import ./watch
import ./album { Album }
import ./camera { Camera }
import ./ending
import ./guide { Masthead }
import ./mixer { Mixer }
import ./sky_view { SkyView }

const config = site.Config { base: "./", wasm: ["site/src/sky"] }

view Page() {
  <main class="dark">
    <div class="controls">
      <Masthead/>
      if watch.game.answer() is some(answer) {
        <ending.Result answer={answer}/>
        <ending.Explorer/>
      } else {
        <Camera/>
        <Mixer/>
      }
    </div>
    <div class="stage"><SkyView/></div>
    <div class="controls">
      <Album/>
      if not watch.game.is_unveiled { <ending.UnveilButton/> }
    </div>
    <dialog.ConfirmDialog/>
  </main>
}
