# Drawing With Gathered Sunlight

Draw a curve on the dark floor of a buried vault, and the page shapes the mirrors that would gather
sunlight along it. The glowing line is a caustic, like the bright curve in a sunlit mug. It's never
painted: it appears because thousands of traced rays crowd together there.

- **Draw** on the floor with a mouse, a pen or a finger. The line shines as you go, and a tap makes a
  spark. Ctrl+Z undoes a stroke, and Escape drops one that's half drawn. A pen comes first, so your
  hand may rest on the floor.
- **Choose Glow or Crisp** for the next stroke. Crisp suits writing. "Make all crisp" and "Make all
  glow" convert the whole drawing, as one step of Undo.
- **Drag the sun** round its track, or use the slider, and the drawing melts. The mirrors are shaped
  for noon, so it comes back then. Starting a stroke returns the sun to noon.
- **Follow one ray** shows where the strokes were cut, and the path and angles of any ray.
- **Copy a link** or **Save a picture**. The drawing lives in the address, and nothing is sent anywhere.

It's written in Stet, whose pages are experimental. It has been tried only in Chromium.

    stet run --watch    # serves it at http://127.0.0.1:8080
    stet prove          # proves the claims
    stet test           # runs the tests, and needs Chromium; --scripts adds those in test/
    stet release        # writes the site to site/dist

## Crisp strokes

A glowing stroke's light flares from its mirrors to the wall. A crisp stroke's keeps to its line, by
optics alone.

- It's cut into the same arcs as a glowing one, each with one mirror, under the same limits.
- Its mirror is 8 units back along its rays at the nearest. Light can run either way along an arc, and
  if both mirrors fit, the one that's nearer on average is used. The piece is marked only if neither fits.
- Each crisp mirror that fits has one screen: a straight black plate across its light, within 4 units
  past the end of the arc. It catches every noon ray that comes straight from the mirror, with at most
  2 units to spare on each side. The wall cuts it short, and it never causes a mark.
- A ray that meets its own mirror's screen ends there, on either face and after any bounce. Other
  mirrors' light passes it, and it casts no shadow on its mirror.
- Neither the sun nor another stroke moves a screen. Light that misses it goes on, so the drawing melts.
- Undo, Redo, a reload and a link keep each stroke's kind. Links from before crisp strokes open as all
  Glow, and a drawing with no crisp stroke is lit exactly as it was then.

## While a stroke is being drawn

The line shines behind the pointer, in Glow and in Crisp, with a mouse, a pen or a finger. That light is
traced too, off mirrors that are planned for about 110 units of the stroke at a time, or more when a
slow device has to catch up.

- It has the gold of a finished line, and is about as bright. It may be a little soft, and needn't match
  the finished stroke exactly.
- It keeps up with the hand, and stays lit while that rests. The last 40 units may still be chalk, and
  the tip keeps its chalk dot. On a slow device it may lag, but the stroke loses nothing by that.
- When the hand lifts, it settles into the finished stroke without going dark or back to chalk.
  Examples, links and "Make all" light up arc by arc.
- What's already drawn stays lit, and its mirrors stay put. The counts change only when the hand lifts.
- A half-drawn stroke is no part of the drawing. It's never in the address, a copied link, a saved
  picture or Undo, and one that's dropped leaves no trace.
- Once the hand has lifted and all is still, the drawing and its light owe nothing to how it shone.
- A visitor who has asked for reduced motion sees chalk until the hand lifts.

## Its limits

- Light passes through other mirrors, since each is said to hang at its own height.
- Smoothing may lose ripples of 40 units or less. Where a pixel is 3 units, a mouse's steps can still
  cut a ruled line into 25 arcs in place of 4.
- A stroke has only the moves that the browser reports. Some merge a busy page's moves and don't list
  them, as Chromium does unless the page is on HTTPS or localhost. Drawing still works there, but on a
  slow device curves can come out angular.
- A stroke that would pass 200 arcs is dropped whole, with a notice. One that the browser interrupts is
  dropped without.
- A hand that touches and lifts with no pen down can't be told from a tap, so it leaves a spark.
- A finger that lands near the sun takes the sun, even on the floor.
- "Save a picture" ignores a press while it's busy.
- Drawing needs a pointer. Everything else, including the examples, works from the keyboard.
- A glowing piece is marked if its mirror can't stand 50 units back, even where a nearer one would fit.
  So a glowing tap is marked on a tenth of the floor, near the wall. A mirror that light only skims may
  lie within a unit of its own arc.
- A crisp line that's a few degrees off upright often gets a mirror that light only skims, since that's
  the nearer. The line's top end is then faint. A crisp curve has a small fan of light outside each arc.
- A half-drawn stroke stays chalk wherever its mirror has no room. It's cut differently once it's
  finished, so by the wall, the parts that are then marked may not be the same ones.
- An arc gets 120 to 840 rays, so a lone one has only hundreds.
- A link that's been cut short may open as part of the drawing, with no warning.

## Its rules

**All the light comes from rays that obey equal-angle reflection.**
- Proved: every ray leaves its bounce at the angle at which it arrived, on the other side of the
  normal, to within 1e-12. That normal is one of its mirror's facets', and is square to that facet.
- Proved: a traced ray either starts in the middle of a facet with the sun's direction, or takes over
  the place, direction and light of the ray before it. The light goes on to the wall unless it ends on
  its screen or has bounced four times, and never bounces more. Unless it's asked to skip facets, as for
  a draft, the tracer sends light once from each one that it finds sunlit. Only the tracer can make a ray.
- The proofs stop at finding what a ray strikes. That a later bounce lies on the mirror, and that no
  facet or shadow is missed, is tested against a plain tracer that searches every facet. The real one
  takes a shortcut that needs each mirror to be hollow, which is only tested too.
- Tested: where the sun is, how far off the wall is, that a mug's rays make the curve they should, and
  that a ray lights its own path evenly and nothing else. Pixels of the stage, its draft and the saved
  picture are compared with the traced light of the swan and of Hello. Showing the mirrors changes a
  saved picture only near them and their screens, and crisp ones never dim the light.

**No ray passes through its own mirror's screen, and a screen ends a ray only where they meet.**
- Proved: at any hour and after any bounce, no traced ray goes between the ends of its mirror's screen
  and comes out on the other side. One that the screen ends has reached it, and goes no further. Both
  allow for rounding, and take the ray and the screen to be in or near the vault, which is only tested.
- Proved: each crisp mirror that fits has a screen, and no other mirror has one.
- Tested: where a screen stands, how wide it is, that the wall cuts it short, that it casts no shadow,
  and that other mirrors' light passes it.

**A drawing with no crisp stroke is lit exactly as before.** This is only tested, by checksums of one
old link's light at three hours. The old examples' saved pictures were also compared once, by hand.

**The stroke that's kept is the path that the hand took, however slow the device is and whatever the page
shows meanwhile.** This is only tested, in Chromium with the devices emulated: with the processor slowed
4 and 6 times, and with the page stalled under a mouse, a pen and a finger.

**Nothing that the page itself does moves or resizes the vault during a stroke,** or a drag of the sun.
This is only tested, on six screens, by working the controls and opening links while a pointer is held.

**A pen comes first.** When one touches the floor, whatever a finger is doing on the stage is dropped, and
the pen draws. That finger does nothing more until it touches again, and nor does one that lands on the
stage while the pen is down. Between two fingers, the first counts. This is only tested, with an emulated
pen, in every order that a hand's landing, moving and lifting can overlap the pen's.

**A stroke is split wherever it changes its direction of bend.**
- Proved: unless a stroke is only a tap, its smoothed lines run from one end of it to the other, with
  no gap. A stroke here is the points that the page recorded, and no proof says that those follow the
  hand.
- Proved: the pieces cover each smoothed line with no gap or overlap, and no piece holds both a step that
  was found to turn left and one that was found to turn right.
- Proved: each piece becomes exactly one arc, which joins its two ends, or is a spark if they're less
  than a unit apart. The arc bends the piece's way, provided that those ends are in the vault.
- Tested: that smoothing keeps a stroke's shape and stays in the vault, finding its corners, and that
  an arc stays near its piece. So is finding which way each step bends: however a line shakes, it's
  cut for every bend of 4° and for no smaller one. That's the smoothed line, and not the stroke. From
  stroke to arcs, it's tested that part of a circle, of radius 8 or more, gets arcs that bend its way.

**Each piece gets exactly one mirror.**
- Proved: a drawing's arcs are always those of its strokes, and the plan has every arc once, in order,
  each with one mirror and its stroke's kind. Converting a drawing changes no stroke's points.
- The proofs say nothing of a mirror's shape. It's tested that at noon each mirror's rays graze its
  own arc from end to end, that a crisp one is 8 units back and is the nearer of those that fit, and
  that the page shows the plan of the current drawing.

**Pieces whose mirrors can't fit in the vault are marked.**
- Proved: a mirror counts as fitting exactly when all of its corners are inside the wall, and tracing
  one that doesn't fit gives no rays.
- Proved: a piece gets a mirror that fits whenever the nearest one of its kind does, for light in either
  direction. Working out that nearest mirror is only tested, against a search for it.
- Proved: once the mirrors are up, the code that paints the pieces marks each one that doesn't fit,
  whether or not mirrors are shown. It never marks another. This relies on Stet's experimental model
  of a page, and doesn't say which pieces that code is given or what a mark looks like.
- Tested: that the marks show on the stage and in a saved picture, where the wall is, and that a plain
  search finds no other mirror for a marked piece with a few units to spare.

**A half-drawn stroke shines, but is no part of the drawing.**
- Proved: only the code for lifting the hand asks to add a stroke, and it asks to add the one that was
  in hand. This relies on Stet's experimental model of a page. It doesn't cover when that code runs, or
  the other ways to change the drawing, such as links and Undo.
- Tested: that the address, a copied link, a saved picture, the counts and Undo leave a half-drawn stroke
  out, and that a dropped one leaves no trace.
- That the shine doesn't change the finished drawing isn't proved. It's tested, on a slow device too. The
  examples' mirrors and light are tested against checksums from before lines shone.
- Proved: each time that a half-drawn stroke is planned, its newest stretch gets arcs right up to its end,
  unless that stretch is under 20 units long. Earlier stretches' mirrors stay as they are. It's only
  tested that this happens at every move, how long a stretch is, and that the stretches join up.
- Tested: that its light is just that of those mirrors' rays, how bright it is, that it has no gaps away
  from the wall, and that it shines in every frame as it settles. A pen, and how fast it's painted, have
  been checked only by hand.

**Moving the sun melts the drawing, and returning it brings the picture back.** This is only tested,
on the stage and in a saved picture. That picture is the same to the byte once the sun has returned.

**Once all is still, the stage shows the current drawing in its vault,** even after the browser's graphics
have restarted. This is only tested, by restarting Chromium's, and by wiping each canvas in turn.

**A drawing never has more than 200 arcs.** This is proved. So is that a stroke is refused only if it
would take the drawing past them, and that the drawing is then unchanged.

**A copied link opens the same drawing.** This is only tested. All that's proved is that the link ends with
the text that was meant to follow its `#`.

**An address shows the same drawing however it's reached:** by a fresh load, pasting, Back or Forward. So
one with no drawing shows the opening swan, and Undo then brings back what was there, as after any link.
This is only tested, against fresh loads, on random mixes of those with taps, Clear, Undo and Redo. A
damaged link is refused instead, as is said below.

Undo, gestures, brightness, the other figures below and the rest of the painting are only tested. That
the browser's menu stays shut during a gesture has been checked only by hand. The limit of 600 points is
checked at run time. No proof covers a call that panics or never ends.

## What was decided where the brief is silent

- The vault is round, 1,000 units across, and seen from above. Rays are traced in that plane.
- Each mirror hangs at its own height, under its own slit in the roof, so mirrors don't block one
  another's light. The heights aren't modeled. A mirror can shade itself, and its light can strike it
  again, for up to four bounces in all.
- A strip is taller or shorter so that each arc glows about as brightly as the next. The whole picture
  then gets one exposure, which is lower for a busy drawing.
- A stroke is smoothed first, and a bend of less than 4° in all counts as straight. Slight bends
  the same way add up, even with a wobble between them.
- Besides its changes of bend, a stroke is cut at its corners, and wherever an arc would turn more than
  about 50°, run past 170 units or stray from the stroke. No one mirror could light a whole circle.
- A straight line gets a bow of about two units, since rays can't crowd along one that has none. It
  bows the way that it leans, or to the right if it's dead straight.
- A glowing mirror has to stand at least 50 units back along its rays from the place that they light,
  give or take a tenth.
- A crisp mirror's nearness is measured back along its rays. Where both are equally near, as for a
  level line, the light runs the way that the stroke was drawn.
- A screen stands 2.5 units past its arc, or less right by the wall, with 1.5 to spare on each side.
  Rays that strike their mirror again on the way don't count toward its width.
- A crisp mirror catches a fifth more light, to make up for the flare that its neighbors don't lend it.
- Crisp mirrors and screens are painted under the light, and without the sunbeams that glowing mirrors
  get. A screen has a gray rim, so that it shows on the dark floor.
- A half-drawn stroke's mirrors and screens aren't shown, and its marks wait for the hand to lift.
- Its light follows the sun like any other. So until the sun is back at noon, which takes about a second,
  that light is melted and the whole line is chalk too.
- A stroke gives no light until it's 20 units long, so a tap's spark comes when the hand lifts.
- A half-drawn stroke has the exposure that it would have if it were finished. The rest of the drawing
  keeps its own until the hand lifts. A stroke that's past the 200 arcs shines until then too.
- If a stroke ends while an example's mirrors are still going up, the rest go up at once.
- The opening swan makes way when a stroke begins, and stays away if that's dropped. Undo brings it back.
- No address stands for an empty floor. Clear leaves one, but its address shows the swan when it's next
  reached, as by a reload.
- A damaged link is refused, with a notice. The tab keeps the drawing that it had, which on a fresh load is
  the swan, and the address goes back to that drawing's.
- A stroke keeps the kind that was chosen when it began. The choice isn't kept over a reload.
- Converting the opening swan makes it the visitor's own, so the next stroke adds to it.
- A stroke holds 600 points, and the vault 200 arcs. The page says so at either limit.
- The browser's menu doesn't open during a stroke or a drag of the sun, so a finger may rest. Nor does it
  while a pen, or a finger that a pen has displaced, is on the stage.
- The panel keeps its height during a stroke or a drag of the sun, so that the vault stays put. If it has
  more to say meanwhile, its foot may be cut off until the hand lifts.
- A pen on the sun's track doesn't take over from a finger, and no pen takes over from a mouse. A finger
  can still work the panel while a pen is down.
- After some 50 quick changes, as when Ctrl+Z is held, the address lags by up to half a second, and a
  reload then shows the drawing as it was. A copied link doesn't lag.

## The code

It's all in site/src, with each file's tests beside it. optics.tests has the plain tracer,
crisp.tests chooses and converts kinds on the page, shining.tests watches strokes being drawn, and
photo.tests reads a saved picture back. The scripts in test/ drive the built site in Chromium, for what a
page test can't imitate, such as a pen or a slow processor. Commit what `stet prove` keeps in proofs/.

| Job | Files |
|-|-|
| From a stroke to arcs | stroke, smoothing, spans, tracery, arc, drawing |
| From an arc to a mirror | caustic, which has the math, and plan, crowding, mirror, screen |
| From a mirror to light | sun, reflection, rays, film, draft, probe |
| Lighting a half-drawn stroke | trail |
| The page's state | studio, sky, hand, contacts, lens, address |
| Painting | glow, masonry, dial, marks, workings, picture |
| Views | app, stage, panel |

It uses Stet's look, icons, toasts, shortcuts and undo. It leaves extra/gestures, which pans and zooms,
since a stroke needs the plain path of one pointer, and widgets/tooltips, since every control has words.
