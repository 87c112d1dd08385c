# Reviews

The four bugs below have been fixed, and a pen now comes first. The owner settled the other questions as
the page behaves. README.md says what holds today.

## 2027-01-09, at 7f5125c

Two bugs. Places are (x, y) in the vault's units. The built page was driven in headless Chromium, so
the phone, the pen and the slow processor were emulated.

### Bugs, worst first

**1. On a slower device, the shine changes the finished drawing: handwriting comes out angular.**
- Input: a touch screen of 390 by 800, with the processor slowed 4 or 6 times by DevTools' CPU
  throttling. Clear the floor, and choose either kind. Draw five loops in two seconds, through
  (-250 + 500t + 60 sin 10πt, 80 cos 10πt) for t from 0 to 1 in 120 steps, and lift. Send a move every
  60th of a second, as a hand does, without waiting for the page to answer.
- Right answer: the drawing that the gesture gave before lines shone. That's the ticket's second
  must-hold, and README.md says that the drawing and its light "owe nothing to how it shone".
- What it did: the browser delivered all 120 moves each time, but the stroke kept only about 55% of the
  points that it used to. Loops that were round get corners and flat sides, plainly so at 6 times, and
  the link holds that shape for good. Each cell below is the points in the link, over four runs.

  | Slowed | Before lines shone (c11278c) | Now | Now, with reduced motion |
  |-|-|-|-|
  | not at all | 115 to 120 | 103 to 112 | not tried |
  | 4 times | 82 to 98 | 48 to 61 | not tried |
  | 6 times | 75 to 79 | 39 to 49 | 73 to 77 |

  A mouse shows it too. At 6 times, a circle of radius 200 that's drawn in a second had 8 arcs in every
  run before, and has 9 to 11 now. It was drawn at 14 to 26 frames a second, where it was 55 to 62.

**2. A link to the opening swan shows an empty floor, if the page is already open in that tab.**
- Input: open the page, and press "Copy a link". Draw a line. Paste the link into that tab's address bar.
- Right answer: the swan, with 29 arcs. The page said "Copied a link to this drawing", and the same link
  does show the swan on a fresh load.
- What it did: it showed an empty floor, with 0 arcs and no notice. Back brings the line back. Likewise,
  open the page, go to `#fkfk` in that tab, and press Back: the floor is empty, and Undo is disabled.

### For the owner to decide

README.md names the first four, so they look deliberate. Each could still hurt a visitor.
- **A stroke that's past 200 arcs shines to its end, and is then lost whole.** One stroke of 24 loops,
  each 100 units tall, does it on an empty floor. The notice comes only at the lift, and Undo can't bring
  the stroke back. Bug 1's five loops take some 50 arcs. Should it warn sooner, or keep what fits?
- **A dropped stroke can leave a trace,** though the ticket says that it leaves none. Press on the opening
  swan and then Escape: the swan is gone, and Undo has a new step. If the sun was at 6:00, it stays at noon.
- **A link that's cut short can open as part of the drawing, with no warning.** Hello's, cut to 700
  characters from the `#`, shows 11 of its 24 arcs. Cut to 701, 702 or 703, it's called damaged.
- **Near the wall, the shine doesn't foretell the marks.** Take a Glow circle round the middle, clockwise
  from the right. At radius 430 all of it has mirrors while it's drawn, and 167 units are marked at the
  lift. At 470, 664 units stay chalk, and none is marked. These were measured on the plans, not the page.
- **If the mouse's release never reaches the page, the line goes on following it with no button held.**
  The next click then discards that stroke. README.md says that an interrupted stroke is dropped. This
  was seen only by leaving the release out of injected events, so it isn't counted as a bug.
- **A finger can't begin a stroke just below the sun.** At noon, one that starts on the floor at (0, -470)
  drags the sun. The code means to, but README.md doesn't say so.

### What else was tried, and held
- The lift, frame by frame, in both kinds, on an empty floor and one of 190 arcs: it never went dark.
- A half-drawn stroke over Hello: the address and saved picture were unchanged, and so was the stage after
  Escape. Also a pen, a second finger, a canceled touch, two buttons, and a link opened in mid-stroke.
- The light of half-drawn and finished strokes, for lines every 3°, circles of radius 8 to 450, and 300
  wandering strokes. The only dim parts were crisp, and the longest were on nearly upright lines.
- The proved rules, on 120 random strokes at five hours, or some 930,000 rays: equal angles, no ray
  through a screen or the wall, one mirror for each arc, and which mirrors fit. Their links read back exactly.
- The 200th and 201st arcs, a whole day on a full vault and then the same picture, 129 quick Undos and
  Redos, shortcuts with the focus on a switch or a slider, and damaged or oversized links.

## 2027-01-09, a second look, at 00d74a3

Two more bugs, numbered on from those above, which weren't tried again. The built page was driven in
headless Chromium, so the phone, the pen and the slow processor were emulated.

### Bugs, worst first

**3. With "Follow one ray" on, the vault can jump under the first stroke, which then keeps the wrong shape.**
- Input: open the page on a touch screen of 412 by 915. Swipe down to the end of the page, and turn on
  "Follow one ray". Over the opening swan, draw a level line from (-200, 200) to (200, 200), and lift.
- Right answer: that line, in 4 arcs. The finger went straight, and the same gesture gives just that with
  the switch off.
- What it did: the vault jumped 66 pixels down the screen at the press, and back at the lift. The stroke
  runs from (-200, 200) up to (-187, 13), and then along to (200, 13). So it's an L of 6 arcs, whose level
  part is 187 units from where it was drawn. The link holds that shape, and there's no notice.
- It's 198 units out at 390 by 800, and 73 at 768 by 1024, with reduced motion or without. A mouse shows
  it a little, with no scrolling: in a window of 1366 by 700 that has a scroll bar, a line from (0, -200)
  to (0, 200) starts with a hook and lands 13 units to the left. A stroke over the Heart came out right.

**4. If the browser's graphics restart, the whole stage goes blank and stays so.**
- Input: start Chromium with its canvases on the GPU (`--use-gl=angle --use-angle=swiftshader
  --enable-unsafe-swiftshader --enable-gpu-rasterization --ignore-gpu-blocklist`). Show Hello, and wait
  until all is still. Send DevTools' `Browser.crashGpuProcess`, which stands in for a driver's reset.
- Right answer: Hello in its vault again, once the browser has given the canvases back, as it did. The
  drawing hasn't changed, and the page still counts 24 arcs and 24 mirrors.
- What it did: 20 seconds later there was no light, floor, wall or sun, and no notice. Another stroke brings
  back the light and the sun. The wall, the floor's stones and the sun's track stay away until the stage is
  resized or the page reloaded. No stroke is lost. How often this happens on real devices wasn't measured.

### For the owner to decide
- **A hand that touches the floor before the pen does shuts the pen out.** Rest a finger at (250, 300), draw
  a line with a pen, and lift both. The line is lost with no notice, and the finger leaves a spark. The code
  means only the first pointer to count, but README.md doesn't say so. Should a pen come first?
- **"Save a picture" ignores a press while it's busy, and doesn't show that it is.** With 200 sparks and a
  day passing, four presses two seconds apart saved two pictures. With the processor slowed 4 times, one
  such picture took 17 seconds. The swan saved all four, and took under 2 seconds even when slowed.
- **A glowing piece is said not to fit where a nearer mirror would.** README.md names this. A line from
  (-283, 363) to (-283, 203) is marked and dark, and "Make all crisp" lights it. The notice says only "Try
  further from the wall". Should it offer Crisp too?

### What else was tried, and held
- 28 runs of 60 random steps, which mixed strokes, the sun, buttons, shortcuts, links and resizing, also in
  mid-stroke. None raised an error. In the 25 that left a drawing, every canvas then had the same checksum
  as on a fresh load of its link.
- The proved rules as JavaScript, on 600 tiny, doubled-back or wall-hugging strokes at four times of day, or
  some 560,000 rays: equal angles, no ray through a screen or the wall, one mirror for each arc, and which
  mirrors fit. Their links read back exactly.
- "Follow one ray" at noon, at every stop of those strokes, of each example in both kinds, and of lines at
  every degree. Each ray grazed its arc, and no crisp light flared to the wall.
- Saving and then at once clearing or converting, which gave the same picture to the byte. 150 quick taps,
  Back and Forward between links, and leaving the page and coming back.
- Ctrl+Z from a button that had just been disabled, and on a Cyrillic keyboard. Drawing with all the text
  selected, and lifting over the panel or outside the window.
- Links with a query, bad escapes or stray punctuation, and the longest that's allowed, of 480,200
  characters, which opened in under a second.
- README.md's other limits: small ripples were flattened, and a ruled line that was drawn in whole pixels
  took up to 12 arcs in place of 4. Neither seemed likely to hurt.
