// Little drawings of the crystals.
import ./cloud { Cloud, Kind }

// A prism's outline, and the edges that can be seen inside that.
data Drawing { outline: Str, edges: Str }

table drawing_of(kind: Kind) -> Drawing {
  :plates   => Drawing { outline: "M-11-1.5-5.5-5H5.5L11-1.5V1.5L5.5 5H-5.5L-11 1.5Z", edges: "M-11-1.5-5.5 2H5.5L11-1.5M-5.5 2V5M5.5 2V5" }
  :columns  => Drawing { outline: "M-9-4.5H9L11-2.2V2.2L9 4.5H-9L-11 2.2V-2.2Z", edges: "M9-4.5 7-2.2V2.2L9 4.5M-11-2.2H7M-11 2.2H7" }
  :tumbling => Drawing { outline: "M-5-6.5H5L8-3.2V3.2L5 6.5H-5L-8 3.2V-3.2Z", edges: "M5-6.5 2-3.2V3.2L5 6.5M-8-3.2H2M-8 3.2H2" }
}

// `place` sets the crystal's motion apart from its neighbors'.
pub view Crystal(kind: Kind, place: Int = 0) {
  <svg class="crystal kind-{kind.name}" viewBox="-12 -12 24 24" aria-hidden="true">
    <g style.animation-delay="{place * -1700 - 900}ms">
      <path class="outline" d={drawing_of(kind).outline}/>
      <path d={drawing_of(kind).edges}/>
    </g>
  </svg>
}

// A cloud's ten shares in a row, with a crystal for each.
pub view ShareRow(cloud: Cloud) {
  kinds = Kind.all.flat_map(kind => List.filled(cloud.shares(kind), kind))

  <div class="shares" role="img" aria-label={cloud.describe()}>
    for place, kind in kinds key place { <Crystal kind={kind} place={place}/> }
  </div>
}
