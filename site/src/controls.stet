// Passes on what the sliders, the triangle and the dome ask for, unless the finger that's on them
// is scrolling the page.
import browser
import vectors { vec2 }
import ./dome { Point }
import ./moves
import ./touch { Move, Touch }

var finger = Touch.lifted

// Whether the page is still moving from the last swipe.
var is_gliding = false

pub fn ask(move: Move) { make(@finger.ask(move)) }

fn make(move: Move?) { moves.make(move else return) }

// These hear touch events, since a slider goes on following a finger after its pointer is canceled.
// The first that tells of a move is also the one by which Chromium decides whether to scroll.
task follow_finger {
  document.on_touchstart(event => land(event), passive: true)
  document.on_touchmove(event => make(@finger.slide(place_of(event))), passive: true)
  document.on_touchend(event => if event.touches.is_empty() { lift(event) })
  document.on_touchcancel(_ => @finger.abandon())
  document.on_pointercancel(_ => @finger.give_way())
  document.on_scroll(_ => if @finger is :scrolling { @is_gliding = true })
  document.on_scrollend(_ => @is_gliding = false)

  // A touch's end isn't heard if what it began on has gone. That mustn't stop the mouse or the
  // keys.
  document.on_keydown(_ => @finger.abandon(), capture: true)
  document.on_pointerdown(
    event => if event.pointer_type == "mouse" { @finger.abandon() },
    capture: true,
  )
}

fn land(event: TouchEvent) {
  if event.touches.size == 1 {
    @finger.land(place_of(event), @is_gliding)
    @is_gliding = false
  } else {
    @finger.add_finger()
  }
}

// The browser may not have told of a short move.
fn lift(event: TouchEvent) {
  make(@finger.slide(place_of(event)))
  make(@finger.lift())
}

fn place_of(event: TouchEvent) -> Point {
  first = event.changed_touches.first() else panic("a touch event is about a finger")
  vec2(first.client_x, first.client_y)
}
