# Reviews

## 2027-01-09, of 273d022

One bug, and it's a small one. Nothing was found that gives away the hidden cloud, or gets a reading,
a candidate or the score wrong.

### Bug: "Half and half" names halos on the half that doesn't have them

- **Input.** The hidden cloud is 0/6/4 (plates/columns/tumbling). Give 1/5/4 as the answer, and choose
  "Half and half", with the sun at 20° and "Name the halos" on, as it is at first.
- **The right answer.** The half under "The hidden cloud" has no "sundog" or "120° parhelion", since
  that cloud has no plates. "Hidden" rightly names neither. README.md says that each name points at
  real light, and this is the screen on which a player learns what their answer got wrong.
- **What it did.** Both names stand on the hidden half, in the plates' color, and point at places with
  no such spot. The real sundog and parhelion, on the test half, have no name.
- It happens on the other half too. With 0/0/10 hidden and 10/0/0 as the answer, "46° halo" points at
  empty blue sky under "Your test cloud".

### For the owner to decide

- **If the browser's storage is full, a reload gives the film back, for the same hidden cloud.** Two
  photographs were taken, and after a reload there were 6 of 6 left. The page does warn that it
  couldn't save. README.md didn't name this gap, and now does.
- **A save that can't be read gives way to a new game without a word.** That was so for one that was
  cut short, and one from a later version, as after a rollback. README.md allows it, but the player
  isn't told where their game went.
- **A tab that has missed the start of a new game charges its "Hint" to that game,** which the player
  hasn't yet seen. A photograph or a note would be dropped. README.md allows it, and it took blocking
  the tab's storage events to see it.

The other gaps that README.md names are unlikely to hurt anyone. Two tabs that fired their shutters at
one instant lost one photograph, 10 times in 10, but spent no film on it, and agreed afterward. Under
a sun of 5°, the clipped sundog still tells one plate from two at −2 stops.

### What was tried

All of it was on the built site in Chromium, with real mouse, key and touch events.

- 29 random games, of 754 moves in two tabs, against a separate model of the photographs, refusals,
  notes, candidates, lit and hollow dots, count of hints and score. They included repeats, mirror
  images, the patch overhead, a lowered sun and a seventh photograph.
- In those games, every pixel of wide prints at random exposures: the photograph inside the ring, the
  test cloud outside it, and no difference with the right mixture. By eye, wide prints at the horizon,
  opposite the sun and overhead, under suns of 5° and 65°.
- Double clicks and taps on the buttons that end and begin a game, in windows of many sizes. Escape
  after clicking things that take no focus. Dragging the thumbs together and apart, and off the dome.
- The light table's fit in 11 windows, from 320 by 568 up, and reaching its controls in short ones.
- Saves that were cut short, edited or cleared, leaving the page and coming back to another game, and
  losing the connection before and after the first sky was traced.

## 2027-01-09, a second look, of 0c5736f

Two small bugs, both in what reaches the screen. The traced light, the meter's readings and the hints
held up. The code hasn't changed since the review above, so its bug is still open.

### Bug: after a graphics reset, the album's hidden prints stay blank for the rest of the game

- **Input.** Take photographs at 16° right, 20° up and at 46° right, 10° up. Then have the browser lose
  its canvases and restore them, as it may when a graphics driver restarts. This was done with
  DevTools' `Browser.crashGpuProcess`, in a Chromium that drew its canvases on a software GPU.
- **The right answer.** The sky and the prints come back. The browser told the page that each canvas
  was restored, and the photographs are the player's evidence.
- **What it did.** The dome was plain blue, with the halos' names pointing at nothing, and all four
  prints were black. There was no message. Mixing brought back the dome and the "Test" prints. Both
  "Hidden" prints stayed black, through mixing, moving the sun, another photograph, "Study" and the
  unveiling. So photograph 1 showed a black disc beside a sundog, and said "Meters agree". A reload
  mends it, and the saved game is unharmed.

### Bug: in a high-contrast theme, the light meter has no bars

- **Input.** Turn on forced colors, as Windows' contrast themes do, and take a photograph. This was
  done with Chromium's emulation of them, both dark and light.
- **The right answer.** Each meter shows its reading, out of eight bars.
- **What it did.** "Hidden" and "Test" have nothing beside them. Only the verdict is left, such as "Test
  is too bright", which doesn't say by how much. In the light theme, the ring that marks the test cloud
  in the triangle is gone too.

### For the owner to decide

- **On a phone, a swipe to scroll the page can change the player's answer.** In a window of 390 by 800,
  an upward swipe from the blank space left of the triangle's dots didn't scroll, and turned 0/6/4 into
  1/9/0. One that began on the shares slider's track scrolled, and turned 3/3/4 into 4/2/4. One on the
  sun's slider moved it from 20° to 60°. All three lie on the way from the dome to "Give my answer",
  which asks nothing if the meters and notes agree.
- **If the browser dies, the latest photographs are lost without a word, and their film comes back.**
  Four were taken, and Chromium was killed 12 seconds after the last. It reopened with the same hidden
  cloud and 5 of 6 left. `stet doc storage -v` says that a killed browser can undo a minute of saves,
  but README.md doesn't name this gap.
- **With text at 150%, the page is wider than a phone.** At 390 pixels, "Hint", the aim and the end of
  the sun's slider run off the right edge, and the words of "Give my answer" spill out of their button.

### What was tried

All of it was on the released site in Chromium. The review above covered two tabs, damaged saves and
the pixels of wide prints, so this one left those alone.

- A separately written ray tracer, against the light that the page meters for each kind, under suns of
  5°, 20°, 40° and 65°. Of 782 bright patches, 724 agreed within 10%, and the worst was 40% off. It used
  only three colors and no blur, and the rest of the gap wasn't run down. By eye, the arcs and their
  names under 12 of the 13 suns.
- 64 hints in 14 games, with random notes and a climbing sun, against a separate search of every patch.
  Each ring was on a best patch, and was missing just when no patch would help.
- A game that was saved by a build of the first finished version, 026fc3b, with the patch overhead taken
  twice. It got that exposure back, and today's tracer gives its other photographs the same light.
- The tracer's download cut short, refused, mislabeled or replaced by a web page, and then "Try again".
  A browser with no Wasm, one with storage forbidden, and German, French and Arabic settings.
- Sweeping the sun to and fro while it's traced, on four cores and on one: the wait was about 3 seconds
  at most. With the processor slowed four times, no move held the page for over a quarter of a second.
  Memory didn't grow over 240 changes of mixture under "Blink" and "Wider".
- Each of the triangle's 66 dots and 60 random aims, on four screens. Pinching the dome, the Tab key's
  order, a double click on a note's remove button, Escape from the question with the table open, and
  Back with and without the browser's page cache.
