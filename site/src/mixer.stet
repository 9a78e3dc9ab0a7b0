// The controls for dividing the test cloud's ten shares.
import widgets/range_slider { Range }
import ./cloud { Cloud, Kind }
import ./controls
import ./crystals { ShareRow }
import ./notes { NoteList }
import ./triangle { Triangle }
import ./watch

pub view Mixer() {
  <section class="panel" aria-label="Test cloud">
    <h2>"Mix your test cloud"</h2>
    <Divider/>
    <ul class="kinds">
      for kind in Kind.all {
        <li class="kind-{kind.name}">
          <b>"{watch.game.test_cloud.shares(kind)}"</b>
          <span>{kind.title}</span>
        </li>
      }
    </ul>
    <Triangle/>
    <NoteList/>
  </section>
}

// Two thumbs cut the row of shares into three.
pub view Divider() {
  var cuts = cuts_of(watch.game.test_cloud)

  task follow_cloud {
    restart on watch.game.test_cloud

    @cuts = cuts_of(watch.game.test_cloud)
  }

  // The thumbs go back if the move isn't made.
  fn divide() {
    controls.ask(:mix(Cloud.cut_at(@cuts.low, @cuts.high)))
    @cuts = cuts_of(watch.game.test_cloud)
  }

  <div class="divider" on.input={divide()}>
    <div class="row-of-shares"><ShareRow cloud={watch.game.test_cloud}/></div>
    <range_slider.Slider
      aria-label="Shares"
      low_label="Plates"
      high_label="Plates and columns"
      max={cloud.total_shares}
      value={edit @cuts}
    />
  </div>
}

fn cuts_of(mixture: Cloud) -> Range {
  Range { low: mixture.plates, high: mixture.plates + mixture.columns }
}
