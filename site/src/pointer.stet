// Follows a press of the mouse, a finger or a pen on one of the two drawings that can be pressed.

pub type Drawing = dome | triangle
type Stage = lands | moves | lifts

// A pen counts as a finger.
type Device = mouse | finger

// When a press tells a drawing where it is. What a finger asks for then has to get past touch.stet.
table is_heard(device: Device, stage: Stage, drawing: Drawing) -> Bool {
  :mouse  | :lands or :moves | _         => true
  // This shows only if something else has moved the aim or the mixture since the mouse last did.
  :mouse  | :lifts           | :dome     => true
  :mouse  | :lifts           | :triangle => false
  // A finger's pointer lands before its touch begins, which is too soon for a move to be held.
  :finger | :lands           | _         => false
  // A finger can drag across the triangle, but on the dome it scrolls, whichever way it goes.
  :finger | :moves           | :dome     => false
  :finger | :moves           | :triangle => true
  :finger | :lifts           | _         => true
}

// The drawing passes on its four pointer events, and gets back those that it should act on.
pub helper follow(drawing: Drawing, on.point: PointerEvent) {
  var is_pressed = false

  pub fn land(event: PointerEvent) {
    @is_pressed = event.button == 0
    report(event, :lands)
  }

  pub fn move(event: PointerEvent) { report(event, :moves) }

  pub fn lift(event: PointerEvent) {
    report(event, :lifts)
    @is_pressed = false
  }

  pub fn cancel() { @is_pressed = false }

  fn report(event: PointerEvent, stage: Stage) {
    device: Device = if event.touch or event.pen { :finger } else { :mouse }
    if @is_pressed and is_heard(device, stage, drawing) { on.point(event) }
  }
}
