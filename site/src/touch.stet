// Tells a finger that sets a control from one that scrolls the page. Every change to a touch is
// one of the methods here, so their claims cover them all. controls.stet only says which to call.
import ./cloud { Cloud }
import ./dome { Point }
import ./patch { Patch }

// What a control can ask for.
pub type Move = sun(Int) | exposure(Int) | mix(Cloud) | aim(Patch)

// A control asks for its move as soon as a finger lands, so that's held until the touch is decided.
// A finger that lands on a gliding page is there to stop it, and can't tap.
pub type Touch = lifted | undecided(from: Point, can_tap: Bool, held: Move?) | dragging | scrolling

// A finger hasn't started in any direction until it's gone this many pixels.
const wobble = 8.0

// The only finger on the screen starts a new touch, whatever became of the last.
pub fn Touch.land(edit self, at: Point, is_gliding: Bool) {
  claim identical(self, Touch.undecided(at, not is_gliding, none))

  self = :undecided(at, not is_gliding, none)
}

// Two fingers pan and zoom, unless the first is already dragging.
pub fn Touch.add_finger(edit self) {
  claim if old self is :dragging { self is :dragging } else { self is :scrolling }

  if self is not :dragging { self = :scrolling }
}

// The browser has taken the finger over, even if it was dragging.
pub fn Touch.give_way(edit self) {
  claim if old self is :lifted { self is :lifted } else { self is :scrolling }

  if self is not :lifted { self = :scrolling }
}

// Ends a touch without making the move that it held.
pub fn Touch.abandon(edit self) {
  claim self is :lifted

  self = :lifted
}

// This and the next two return the move that's to be made now.
pub fn Touch.ask(edit self, move: Move) -> Move? {
  claim result == if old self is :lifted | :dragging { some(move) } else { none }
  claim if old self is :undecided(from, can_tap, _) {
    identical(self, Touch.undecided(from, can_tap, move))
  } else {
    identical(self, old self)
  }

  match self {
    :lifted | :dragging => return move
    :undecided(from, can_tap, _) => self = :undecided(from, can_tap, move)
    :scrolling => {}
  }

  none
}

pub fn Touch.slide(edit self, to: Point) -> Move? {
  claim if old self is not :undecided(_, _, _) { identical(self, old self) and result is none }
  claim if result is not none { self is :dragging }
  claim if old self is :undecided(from, _, held) {
    (sideways, upright) = ((to.x - from.x).abs(), (to.y - from.y).abs())
    (if upright >= 8.0 and upright >= sideways { self is :scrolling })
      and (if sideways >= 8.0 and sideways > upright { self is :dragging and result == held })
      and (if sideways < 8.0 and upright < 8.0 { identical(self, old self) })
  }

  :undecided(from, _, held) = self else return none
  (across, down) = ((to.x - from.x).abs(), (to.y - from.y).abs())
  if across < wobble and down < wobble { return none }

  // The browser scrolls at a tie.
  is_sideways = across > down
  self = if is_sideways { :dragging } else { :scrolling }
  if is_sideways { held } else { none }
}

pub fn Touch.lift(edit self) -> Move? {
  claim self is :lifted
  claim result == if old self is :undecided(_, true, held) { held } else { none }

  :undecided(_, true, held) = replace(edit self, :lifted) else return none
  held
}
