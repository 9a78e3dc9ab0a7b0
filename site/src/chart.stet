// The lines and marks that are drawn over the sky.
import vectors { vec2 }
import ./dome { Circle, Point }
import ./halos { Name }
import ./forest
import ./patch { Patch }

// The dome's radius, in the drawing's units.
const scale = 350.0

const treeline = forest.outline(scale)

pub view Chart(children: view()) {
  <svg class="chart" viewBox="{-scale} {-scale} {2.0 * scale} {2.0 * scale}" aria-hidden="true">
    <path class="trees" d={treeline}/>
    <circle class="horizon" r={scale}/>
    <Ring class="grid" circle={dome.ring_around(dome.direction(0.0, 90.0), 30.0)}/>
    <Ring class="grid" circle={dome.ring_around(dome.direction(0.0, 90.0), 60.0)}/>
    <Label at={dome.project(dome.direction(0.0, 90.0))} class="place">"overhead"</Label>
    <Label at={dome.project(dome.direction(135.0, 30.0))} class="place">"30°"</Label>
    <Label at={dome.project(dome.direction(135.0, 60.0))} class="place">"60°"</Label>
    <Label at={vec2(0.0, -1.03)} class="place outside">"horizon behind you"</Label>
    <Label at={vec2(0.0, 1.035)} class="place outside">"horizon ahead"</Label>
    children()
  </svg>
}

// The camera's frame.
pub view Viewfinder(patch: Patch) {
  circle = patch.circle()
  reach = circle.radius * scale

  <g class="viewfinder" transform="translate({circle.center.x * scale} {circle.center.y * scale})">
    <circle r={reach}/>
    <path d="M {-reach} 0 h -9 M {reach} 0 h 9 M 0 {-reach} v -9 M 0 {reach} v 9"/>
  </g>
}

// A halo's name, in the color of the crystals that make it, on a short line from the halo.
pub view HaloName(name: Name) {
  (from, to) = (name.from * scale, name.to * scale)

  <g class="name kind-{name.halo.kind.name}">
    <path d="M {from.x} {from.y} L {to.x} {to.y}"/>
    <Label at={name.words_at}>{name.halo.title}</Label>
  </g>
}

pub view HintRing(patch: Patch) {
  circle = patch.circle()

  <Ring class="hint" circle={Circle { ..circle, radius: circle.radius + 0.014 }}/>
}

// The edge of a photograph that lies on the dome, with its number.
pub view Border(patch: Patch, number: Int) {
  circle = patch.circle()
  corner = circle.center + vec2(0.7, -0.7) * circle.radius

  <Ring class="border" circle={circle}/>
  <Ring class="tag" circle={Circle { center: corner, radius: 0.028 }}/>
  <Label at={corner} class="number">"{number}"</Label>
}

// A photograph's mirror image, where another would show nothing new.
pub view MirrorOutline(patch: Patch) { <Ring class="mirror" circle={patch.circle()}/> }

view Ring(circle: Circle, ...circle) {
  <circle cx={circle.center.x * scale} cy={circle.center.y * scale} r={circle.radius * scale} .../>
}

view Label(at: Point, children: view(), ...text) {
  <text x={at.x * scale} y={at.y * scale} ...>children()</text>
}
