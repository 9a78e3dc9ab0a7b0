// A game in which the player photographs patches of sky, and works out the ice that made its halos.
import site
import widgets/dialog
import ./study
import ./watch
import ./album { Album }
import ./camera { Camera }
import ./ending
import ./guide { Masthead }
import ./light_table { LightTable }
import ./mixer { Mixer }
import ./sky_view { SkyView }

const config = site.Config { base: "./", wasm: ["site/src/sky"] }

view Page() {
  <main class="dark" on.keydown.escape={study.close()}>
    <div class="controls">
      <Masthead/>
      if watch.game.answer() is some(answer) {
        <ending.Result answer={answer}/>
        <ending.Explorer/>
      } else {
        <Camera/>
        <Mixer/>
      }
    </div>
    <div class="stage" class.studying={study.is_open}>
      // The dome stays here, unseen, behind the table. Drawn afresh, it would be unveiled again.
      <div class="sky-view"><SkyView/></div>
      if study.studied is some(index) and study.photo is some(photo) {
        <LightTable index={index} photo={photo}/>
      }
    </div>
    <div class="controls">
      <Album/>
      if not watch.game.is_unveiled { <ending.UnveilButton/> }
    </div>
    <dialog.ConfirmDialog/>
  </main>
}
