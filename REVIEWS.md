# Reviews

## 2027-01-09, of 273d022

One bug, and it's a small one. Nothing was found that gives away the hidden cloud, or gets a reading,
a candidate or the score wrong.

### Bug: "Half and half" names halos on the half that doesn't have them

- **Input.** The hidden cloud is 0/6/4 (plates/columns/tumbling). Give 1/5/4 as the answer, and choose
  "Half and half", with the sun at 20° and "Name the halos" on, as it is at first.
- **The right answer.** The half under "The hidden cloud" has no "sundog" or "120° parhelion", since
  that cloud has no plates. "Hidden" rightly names neither. README.md says that each name points at
  real light, and this is the screen on which a player learns what their answer got wrong.
- **What it did.** Both names stand on the hidden half, in the plates' color, and point at places with
  no such spot. The real sundog and parhelion, on the test half, have no name.
- It happens on the other half too. With 0/0/10 hidden and 10/0/0 as the answer, "46° halo" points at
  empty blue sky under "Your test cloud".

### For the owner to decide

- **If the browser's storage is full, a reload gives the film back, for the same hidden cloud.** Two
  photographs were taken, and after a reload there were 6 of 6 left. The page does warn that it
  couldn't save. README.md didn't name this gap, and now does.
- **A save that can't be read gives way to a new game without a word.** That was so for one that was
  cut short, and one from a later version, as after a rollback. README.md allows it, but the player
  isn't told where their game went.
- **A tab that has missed the start of a new game charges its "Hint" to that game,** which the player
  hasn't yet seen. A photograph or a note would be dropped. README.md allows it, and it took blocking
  the tab's storage events to see it.

The other gaps that README.md names are unlikely to hurt anyone. Two tabs that fired their shutters at
one instant lost one photograph, 10 times in 10, but spent no film on it, and agreed afterward. Under
a sun of 5°, the clipped sundog still tells one plate from two at −2 stops.

### What was tried

All of it was on the built site in Chromium, with real mouse, key and touch events.

- 29 random games, of 754 moves in two tabs, against a separate model of the photographs, refusals,
  notes, candidates, lit and hollow dots, count of hints and score. They included repeats, mirror
  images, the patch overhead, a lowered sun and a seventh photograph.
- In those games, every pixel of wide prints at random exposures: the photograph inside the ring, the
  test cloud outside it, and no difference with the right mixture. By eye, wide prints at the horizon,
  opposite the sun and overhead, under suns of 5° and 65°.
- Double clicks and taps on the buttons that end and begin a game, in windows of many sizes. Escape
  after clicking things that take no focus. Dragging the thumbs together and apart, and off the dome.
- The light table's fit in 11 windows, from 320 by 568 up, and reaching its controls in short ones.
- Saves that were cut short, edited or cleared, leaving the page and coming back to another game, and
  losing the connection before and after the first sky was traced.
