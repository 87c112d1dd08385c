# Reviews

## 2027-01-09, at 7f5125c

Two bugs. Places are (x, y) in the vault's units. The built page was driven in headless Chromium, so
the phone, the pen and the slow processor were emulated.

### Bugs, worst first

**1. On a slower device, the shine changes the finished drawing: handwriting comes out angular.**
- Input: a touch screen of 390 by 800, with the processor slowed 4 or 6 times by DevTools' CPU
  throttling. Clear the floor, and choose either kind. Draw five loops in two seconds, through
  (-250 + 500t + 60 sin 10πt, 80 cos 10πt) for t from 0 to 1 in 120 steps, and lift. Send a move every
  60th of a second, as a hand does, without waiting for the page to answer.
- Right answer: the drawing that the gesture gave before lines shone. That's the ticket's second
  must-hold, and README.md says that the drawing and its light "owe nothing to how it shone".
- What it did: the browser delivered all 120 moves each time, but the stroke kept only about 55% of the
  points that it used to. Loops that were round get corners and flat sides, plainly so at 6 times, and
  the link holds that shape for good. Each cell below is the points in the link, over four runs.

  | Slowed | Before lines shone (c11278c) | Now | Now, with reduced motion |
  |-|-|-|-|
  | not at all | 115 to 120 | 103 to 112 | not tried |
  | 4 times | 82 to 98 | 48 to 61 | not tried |
  | 6 times | 75 to 79 | 39 to 49 | 73 to 77 |

  A mouse shows it too. At 6 times, a circle of radius 200 that's drawn in a second had 8 arcs in every
  run before, and has 9 to 11 now. It was drawn at 14 to 26 frames a second, where it was 55 to 62.

**2. A link to the opening swan shows an empty floor, if the page is already open in that tab.**
- Input: open the page, and press "Copy a link". Draw a line. Paste the link into that tab's address bar.
- Right answer: the swan, with 29 arcs. The page said "Copied a link to this drawing", and the same link
  does show the swan on a fresh load.
- What it did: it showed an empty floor, with 0 arcs and no notice. Back brings the line back. Likewise,
  open the page, go to `#fkfk` in that tab, and press Back: the floor is empty, and Undo is disabled.

### For the owner to decide

README.md names the first four, so they look deliberate. Each could still hurt a visitor.
- **A stroke that's past 200 arcs shines to its end, and is then lost whole.** One stroke of 24 loops,
  each 100 units tall, does it on an empty floor. The notice comes only at the lift, and Undo can't bring
  the stroke back. Bug 1's five loops take some 50 arcs. Should it warn sooner, or keep what fits?
- **A dropped stroke can leave a trace,** though the ticket says that it leaves none. Press on the opening
  swan and then Escape: the swan is gone, and Undo has a new step. If the sun was at 6:00, it stays at noon.
- **A link that's cut short can open as part of the drawing, with no warning.** Hello's, cut to 700
  characters from the `#`, shows 11 of its 24 arcs. Cut to 701, 702 or 703, it's called damaged.
- **Near the wall, the shine doesn't foretell the marks.** Take a Glow circle round the middle, clockwise
  from the right. At radius 430 all of it has mirrors while it's drawn, and 167 units are marked at the
  lift. At 470, 664 units stay chalk, and none is marked. These were measured on the plans, not the page.
- **If the mouse's release never reaches the page, the line goes on following it with no button held.**
  The next click then discards that stroke. README.md says that an interrupted stroke is dropped. This
  was seen only by leaving the release out of injected events, so it isn't counted as a bug.
- **A finger can't begin a stroke just below the sun.** At noon, one that starts on the floor at (0, -470)
  drags the sun. The code means to, but README.md doesn't say so.

### What else was tried, and held
- The lift, frame by frame, in both kinds, on an empty floor and one of 190 arcs: it never went dark.
- A half-drawn stroke over Hello: the address and saved picture were unchanged, and so was the stage after
  Escape. Also a pen, a second finger, a canceled touch, two buttons, and a link opened in mid-stroke.
- The light of half-drawn and finished strokes, for lines every 3°, circles of radius 8 to 450, and 300
  wandering strokes. The only dim parts were crisp, and the longest were on nearly upright lines.
- The proved rules, on 120 random strokes at five hours, or some 930,000 rays: equal angles, no ray
  through a screen or the wall, one mirror for each arc, and which mirrors fit. Their links read back exactly.
- The 200th and 201st arcs, a whole day on a full vault and then the same picture, 129 quick Undos and
  Redos, shortcuts with the focus on a switch or a slider, and damaged or oversized links.
