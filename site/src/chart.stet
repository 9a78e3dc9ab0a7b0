// The lines and marks that are drawn over the sky.
import vectors { vec2 }
import ./dome { Circle, Point }
import ./halos { Half, Halo }
import ./forest
import ./patch { Patch, SunHeight }

// The dome's radius, in the drawing's units.
const scale = 350.0

const treeline = forest.outline(scale)

pub view Chart(children: view()) {
  <svg class="chart" viewBox="{-scale} {-scale} {2.0 * scale} {2.0 * scale}" aria-hidden="true">
    <path class="trees" d={treeline}/>
    <circle class="horizon" r={scale}/>
    <Ring class="grid" circle={dome.ring_around(dome.direction(0.0, 90.0), 30.0)}/>
    <Ring class="grid" circle={dome.ring_around(dome.direction(0.0, 90.0), 60.0)}/>
    <Note at={dome.project(dome.direction(0.0, 90.0))} class="place">"overhead"</Note>
    <Note at={dome.project(dome.direction(135.0, 30.0))} class="place">"30°"</Note>
    <Note at={dome.project(dome.direction(135.0, 60.0))} class="place">"60°"</Note>
    <Note at={vec2(0.0, -1.03)} class="place outside">"horizon behind you"</Note>
    <Note at={vec2(0.0, 1.035)} class="place outside">"horizon ahead"</Note>
    children()
  </svg>
}

// The camera's frame.
pub view Viewfinder(patch: Patch) {
  circle = patch.circle()
  reach = circle.radius * scale

  <g class="viewfinder" transform="translate({circle.center.x * scale} {circle.center.y * scale})">
    <circle r={reach}/>
    <path d="M {-reach} 0 h -9 M {reach} 0 h 9 M 0 {-reach} v -9 M 0 {reach} v 9"/>
  </g>
}

// A halo's name, in the color of the crystals that make it, on a short line from the halo.
// If it has to keep to one half of the dome, it may go to the halo's mirror image.
pub view Name(halo: Halo, sun: SunHeight, half: Half?) {
  usual = dome.project(halo.place(sun))
  is_mirrored = (half == some(:left) and usual.x > 0.0) or (half == some(:right) and usual.x < 0.0)
  offset = if half is none { offset_of(halo, sun) } else { offset_in_half(halo, sun, is_mirrored) }
  mirror = vec2(if is_mirrored { -1.0 } else { 1.0 }, 1.0)
  (from, to) = (usual * mirror, (usual + offset) * mirror)

  <g class="name kind-{halo.kind.name}">
    <path d="M {from.x * scale} {from.y * scale} L {to.x * scale} {to.y * scale}"/>
    <Note at={to + vec2(0.0, 0.025 * offset.y.sign())}>{halo.title}</Note>
  </g>
}

// Each name goes toward dark sky, and away from the others.
fn offset_of(halo: Halo, sun: SunHeight) -> Point {
  match halo {
    :small_ring => vec2(-0.1, -0.03)
    :large_ring => vec2(0.04, -0.07)
    :sundog => vec2(-0.09, 0.05)
    :far_sundog => vec2(-0.05, -0.07)
    :parhelic_circle => if sun > 30 { vec2(0.08, -0.07) } else { vec2(-0.17, 0.02) }
    :circumzenithal => vec2(0.0, -0.11)
    :upper_tangent | :circumhorizontal => vec2(0.0, 0.06)
    :circumscribed => vec2(0.0, 0.1)
    :supralateral => vec2(0.04, -0.09)
    :infralateral => vec2(-0.02, 0.08)
  }
}

// The usual offset would put these on other words, or over the seam.
fn offset_in_half(halo: Halo, sun: SunHeight, is_mirrored: Bool) -> Point {
  match halo {
    :large_ring | :supralateral if is_mirrored and sun <= 15 => vec2(0.0, 0.07)
    :far_sundog if is_mirrored and 25 <= sun <= 40 => vec2(-0.1, 0.05)
    :parhelic_circle if sun == 30 => vec2(-0.17, 0.005)
    :parhelic_circle if sun >= 60 => vec2(0.11, -0.07)
    else => offset_of(halo, sun)
  }
}

pub view HintRing(patch: Patch) {
  circle = patch.circle()

  <Ring class="hint" circle={Circle { ..circle, radius: circle.radius + 0.014 }}/>
}

// The edge of a photograph that lies on the dome, with its number.
pub view Border(patch: Patch, number: Int) {
  circle = patch.circle()
  corner = circle.center + vec2(0.7, -0.7) * circle.radius

  <Ring class="border" circle={circle}/>
  <Ring class="tag" circle={Circle { center: corner, radius: 0.028 }}/>
  <Note at={corner} class="number">"{number}"</Note>
}

// A photograph's mirror image, where another would show nothing new.
pub view MirrorOutline(patch: Patch) { <Ring class="mirror" circle={patch.circle()}/> }

view Ring(circle: Circle, ...circle) {
  <circle cx={circle.center.x * scale} cy={circle.center.y * scale} r={circle.radius * scale} .../>
}

view Note(at: Point, children: view(), ...text) {
  <text x={at.x * scale} y={at.y * scale} ...>children()</text>
}
