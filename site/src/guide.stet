// The page's title, and the instructions that open from it.
import widgets/dialog
import ./cloud { Kind }
import ./crystals { Crystal }

table story_of(kind: Kind) -> Str {
  :plates   => "sink like leaves. They make the sundogs, and a rainbow-colored arc near the top of the sky while the sun is low."
  :columns  => "drift like logs. They put wings on the ring above the sun, which close into an oval as it climbs."
  :tumbling => "point every way, and make plain rings that are 22° and 46° from the sun."
}

pub view Masthead() {
  var is_open = false

  <header>
    <h1>"Read the Ice Halos"</h1>
    <p class="muted">
      "A hidden cloud is bending the sunlight. You have six photographs to find out what's in it. "
      <button class="link" on.click={@is_open = true}>"How to play"</button>
    </p>
    if @is_open { <Instructions on.close={@is_open = false}/> }
  </header>
}

view Instructions(on.close) {
  <dialog.Dialog aria-label="How to play" class="guide" on.close={on.close()}>
    // If the button at the foot had the focus, a small window would open scrolled down to it.
    <h2 tabindex="-1" autofocus>"How to play"</h2>
    <p>"A cloud is ten shares of ice, and each kind of crystal draws its own halos."</p>
    <ul>
      for kind in Kind.all {
        <li>
          <Crystal kind={kind}/>
          <span><b class="kind-{kind.name}">{kind.title}</b> " {story_of(kind)}"</span>
        </li>
      }
    </ul>
    <ol>
      <li>
        <b>"Photograph. "</b>
        "The big circle is the whole sky, as your test cloud would light it. Set the sun, aim at a "
        "halo, and take a photograph to see the hidden cloud there. The sun never goes back down. "
        "The two sides of the sun are alike, so a photograph's mirror image shows nothing new."
      </li>
      <li>
        <b>"Mix. "</b>
        "Change your test cloud until the photographs melt into its sky. Both clouds get the same "
        "exposure. The meter is coarse, since each bar is twice the light, so trust your eyes too."
      </li>
      <li>
        <b>"Study. "</b>
        "Open a photograph on the light table, and switch between the two clouds' prints. Lower the "
        "exposure to see into a bright spot. The small prints show which kind makes which arc. "
        "Turn on “Wider” to follow an arc beyond the photograph. Until the unveiling, the sky "
        "outside the ring is your test cloud's."
      </li>
      <li>
        <b>"Note. "</b>
        "If the hidden cloud has more or fewer of a kind than yours, say so under its small print. "
        "Mixtures that go against a note turn hollow. Nothing checks your notes until the end."
      </li>
      <li>
        <b>"Unveil. "</b>
        "Give your test cloud as the answer, and see the whole hidden sky."
      </li>
    </ol>
    <p>
      "A hint lights the mixtures that fit all your meter readings and notes, and rings the patch "
      "where they differ most at this height of the sun."
    </p>
    <footer><button class="primary" on.click={on.close()}>"Back to the sky"</button></footer>
  </dialog.Dialog>
}
