// A map of all 66 mixtures. Each corner is a cloud of just one kind.
import vectors { vec2 }
import ./cloud { Cloud, Kind }
import ./controls
import ./dome { Point }
import ./hinting
import ./pointer
import ./watch

const width = 280.0
const height = 176.0

table corner_of(kind: Kind) -> Point {
  :plates   => vec2(48.0, 164.0)
  :columns  => vec2(140.0, 12.0)
  :tumbling => vec2(232.0, 164.0)
}

fn place_of(mixture: Cloud) -> Point {
  var place = vec2(0.0, 0.0)
  for kind in Kind.all { place += corner_of(kind) * F64(mixture.shares(kind)) }
  place / F64(cloud.total_shares)
}

fn pick(event: PointerEvent) {
  pointer = vec2(event.x, event.y) * (width / event.width)
  nearest = cloud.all_clouds().min_by(mixture => (place_of(mixture) - pointer).length())
  controls.ask(:mix(nearest else panic("there are always clouds")))
}

// The slider above does the same job for a keyboard.
pub view Triangle() {
  live press = pointer.follow(:triangle, on.point: pick(value))

  chosen = place_of(watch.game.test_cloud)

  <svg
    id="mixtures"
    viewBox="0 0 {width} {height}"
    role="img"
    aria-label="A map of all the mixtures"
    on.pointerdown={@press.land(event)}
    on.pointermove={@press.move(event)}
    on.pointerup={@press.lift(event)}
    on.pointercancel={@press.cancel()}
  >
    for index, mixture in cloud.all_clouds() key index { <Dot mixture={mixture}/> }
    <circle class="chosen" cx={chosen.x} cy={chosen.y} r="8.5"/>
    <text class="kind-plates" x="37" y="168" text-anchor="end">"plates"</text>
    <text class="kind-columns" x="153" y="16">"columns"</text>
    <text class="kind-tumbling" x="232" y="150">"tumbling"</text>
  </svg>
}

// The style sheet blends a dot's color from its shares.
view Dot(mixture: Cloud) {
  place = place_of(mixture)

  <circle
    class="dot"
    class.ruled-out={hinting.is_on and not hinting.leading.has(mixture)}
    class.hollow={watch.game.notes_against(mixture) > 0}
    cx={place.x}
    cy={place.y}
    r="4"
    style.--plate-shares={mixture.plates}
    style.--column-shares={mixture.columns}
  />
}
