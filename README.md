# Drawing With Gathered Sunlight

This page lets you draw with sunlight. You draw a curve on the dark floor of a buried vault, and the page
shapes the mirrors that would gather the noon sun along it. The line that appears is a caustic, like the
bright curve in a sunlit mug. It's never painted, and shows only because traced rays crowd together there.

The page is written in Stet, whose pages are experimental, and it has been tried only in Chromium. It has
no server, and sends nothing anywhere. SPEC.md is its owner's brief.

## Run it, and make a first drawing

You need Stet, and Node 22.15 or later. Run this at the top of the project:

    stet run --watch

1. Open http://127.0.0.1:8080. It shows a swan of 29 arcs.
2. Drag across the floor with a mouse, a pen or a finger. The swan makes way, and your line shines behind
   you. A tap makes a spark, Escape drops a stroke that's half drawn, and Ctrl+Z undoes one.
3. Drag the sun along its track, and the drawing melts. "Back to noon" brings it back.
4. Choose Crisp, and draw again. A glowing stroke's light flares to the wall, but a crisp one's keeps to
   its line, which suits writing. "Follow one ray" shows how either works.

The drawing lives in the address. For example, http://127.0.0.1:8080/#9cfklsfk shows a level line across
the middle of the floor, and counts 4 arcs and 4 mirrors.

`stet release` writes the site to site/dist. **A published copy needs HTTPS.** Without that, Chromium
doesn't list the moves that it merged while the page was busy, so curves can come out angular on a slow
device.

## What is proved, and what is only tested

`stet prove` proves the claims. `stet test --scripts` runs the tests, and needs Chromium.

These things are proved, for every call that ends without a panic:

- **Reflection.** Every ray leaves its bounce at the angle at which it arrived, to within 1e-12, about a
  normal that's square to one of its mirror's facets. A ray either starts as sunlight in the middle of a
  facet, or carries on from the ray before it. Light goes on to the wall unless it ends on its screen or
  has bounced four times. Except in a draft, each facet that's found to be sunlit sends its light once.
  Finding what a ray strikes, and what's in shade, is only tested, against a plain tracer. So are the
  places of the sun and the wall.
- **Screens.** Each crisp mirror that fits has a screen, and no other mirror does. No ray passes through
  its own mirror's screen, and one that the screen ends has reached it. That allows for rounding, and
  takes both to be in or near the vault, which is only tested. So are a screen's place and width.
- **Splitting.** Unless a stroke is a tap, its smoothed lines run from end to end, and its pieces cover
  them with no gap or overlap. No piece holds steps that were found to bend opposite ways. Each piece
  becomes one arc, which joins its ends and, inside the vault, bends its way. It's a spark if those ends
  are under a unit apart. Smoothing, finding corners and bends, and how near an arc stays are only tested.
- **One mirror each.** A drawing's arcs are those of its strokes, and the plan gives each one mirror, in
  order and with its stroke's kind. Converting a drawing changes no stroke's points. A mirror's shape is
  only tested, as is that the page shows the plan of the current drawing.
- **Marks.** A mirror fits exactly when all its corners are inside the wall, and otherwise gives no rays.
  A piece gets one that fits whenever the nearest of its kind does, for light in either direction. Once
  the mirrors are up, the painting code marks every piece that it's given that doesn't fit, and it never
  marks another. Working out that nearest mirror is only tested, and so is how a mark looks.
- **The limit.** A drawing never has more than 200 arcs. A stroke is refused only if it would pass them,
  and the drawing is then unchanged.
- **A half-drawn stroke.** Only the code for lifting the hand adds a stroke, and it adds the one that was
  in hand. Each time that a half-drawn stroke is planned, its newest stretch gets arcs up to its end,
  unless it's under 20 units long, and earlier stretches keep their mirrors. When that code runs is only
  tested.
- **A copied link** ends with the text that was meant to follow its `#`. That it opens the same drawing is
  only tested.

The proofs about painting, lifting and copying rely on Stet's experimental model of a page.

Everything else is only tested, including gestures, Undo, addresses, brightness and the melting of the
drawing. The tests compare the stage and saved pictures with light that they trace for themselves, and
checksums pin the examples and an old link. Pens, phones and slow processors are emulated. The limit of 600
points is checked at run time. The speed of painting has been checked only by hand, and so has the
browser's menu staying shut during a stroke.

## Rules that must always hold

These are in addition to those in SPEC.md.

1. No ray passes through its own mirror's screen, on either face or after any bounce, and a screen ends
   a ray only where they meet.
2. The stroke that's kept is the path that the hand took, however slow the device is and whatever the page
   shows meanwhile.
3. Nothing that the page does moves or resizes the vault during a stroke or a drag of the sun. The panel
   keeps its height for that, so its foot may be cut off until the hand lifts.
4. A pen comes first. When one touches the floor, it draws, and whatever a finger was doing on the stage
   is dropped. That finger does nothing until it touches again, and nor does one that lands on the stage
   while a pen is down. Otherwise the first pointer down counts, so a pen on the sun's track displaces no
   finger, and no pen displaces a mouse. A finger can always work the panel.
5. A half-drawn stroke is no part of the drawing. It's never in the address, a link, a saved picture, the
   counts or Undo, and it doesn't dim the drawing or move its mirrors. One that's dropped leaves no trace,
   and a finished one owes nothing to how it shone.
6. A link opens the drawing that it was copied from, with each stroke's kind, and an address shows the same
   drawing however it's reached. One with no drawing shows the opening swan, so no address stands for an
   empty floor. The exception is a damaged link, which is refused with a notice. The tab then keeps its
   drawing, which on a fresh load is the swan, and the address goes back to that drawing's.
7. Once all is still, the stage shows the current drawing in its vault, even after the browser's graphics
   have restarted.
8. A drawing has at most 200 arcs, and a stroke 600 points. The page says so at either limit, and a stroke
   that would pass the 200 is dropped whole when the hand lifts.

## Other rules and limits

**The vault and its light**
- The vault is round and 1,000 units across, and rays are traced in its plane, as seen from above.
- Each mirror is said to hang at its own height, so light passes other mirrors and their screens. A mirror
  can shade itself, and its light can strike it again, for up to four bounces in all.
- An arc gets 120 to 840 rays, and enough light to glow about as brightly as the next. The whole picture
  gets one exposure, which is lower for a busy drawing.
- A saved picture shows the drawing at the current hour, and leaves out the followed ray. "Save a picture"
  ignores a press while it's busy.

**Strokes and arcs**
- Drawing needs a pointer, and everything else works from the keyboard. A press with Ctrl or another button
  draws nothing, and a stroke that the browser interrupts is dropped without a notice.
- A finger that lands near the sun takes the sun, even on the floor. A hand that touches and lifts with no
  pen down can't be told from a tap, so it leaves a spark.
- The browser's menu stays shut during a gesture, and while a pen or a displaced finger is on the stage.
- A stroke is smoothed, which may lose ripples of 40 units or less. A bend of under 4° in all counts as
  straight, but slight bends the same way add up. On a small stage, a mouse's steps can still cut a ruled
  line into many arcs.
- A stroke is also cut at its corners, and wherever an arc would turn more than about 50°, run past 170
  units or stray from the stroke.
- Rays can't crowd along a straight line, so it gets a bow of about two units. It bows the way that it
  leans, or else to the right.

**Glowing and crisp mirrors**
- A stroke keeps the kind that was chosen when it began, through Undo and Redo too, and either kind gives
  it the same arcs. "Make all" converts the whole drawing as one step of Undo. The choice goes back to Glow
  on a reload.
- A glowing mirror stands at least 50 units back along its rays, give or take a tenth, though one that
  light only skims may lie close beside its arc. Its piece is marked even if a nearer mirror would fit, so
  a glowing tap is marked on a tenth of the floor, by the wall.
- A crisp mirror is 8 units back at the nearest, and catches a fifth more light. Light can run either way
  along an arc, and of the mirrors that fit, the nearer on average is used. In a tie, the light runs the
  way that the stroke was drawn. A nearly upright line can be faint at its top, and a curve has a small fan
  of light outside each arc.
- A crisp mirror's screen is a straight black plate, 2.5 units past its arc. It catches every noon ray that
  comes straight from the mirror, with 1.5 units to spare on each side. The wall can cut it short or bring
  it nearer, but it never causes a mark. It casts no shadow, and neither the sun nor another stroke moves it.
- Crisp mirrors and their gray-rimmed screens are painted under the light, and get no sunbeams.

**While a stroke is being drawn**
- It shines with traced light, off mirrors that are planned for about 110 units at a time and aren't shown.
  That light has the finished line's gold and exposure, and stays lit while the hand rests. It may be
  softer, and may lag on a slow device. When the hand lifts, it settles without going dark.
- The tip is a chalk dot, and the last 40 units may still be chalk. So is a stroke that's under 20 units
  long, and any part whose mirror has no room. Marks wait for the lift, and may then fall on other parts.
- Starting a stroke returns the sun to noon, which takes about a second, and the line is chalk until then.
  A visitor who has asked for reduced motion sees only chalk until the hand lifts.

**The swan, Undo and links**
- The opening swan makes way when a stroke begins, and stays away if that's dropped. Converting it, or
  bringing it back with Undo, makes it the visitor's own, so that the next stroke adds to it.
- Examples, links and "Make all" light up arc by arc. If a stroke ends meanwhile, the rest go up at once.
- Opening a link is a step of Undo, unless it replaces a swan that nobody has touched. A link that's been
  cut short may open as part of its drawing, with no warning.
- After some 50 quick changes, the address lags by up to half a second, and a reload then shows an earlier
  drawing. A copied link doesn't lag.

## The code

It's all in site/src, with each file's tests beside it. Commit what `stet prove` keeps in proofs/.

| Job | Files |
|-|-|
| Geometry | plane, vault |
| From a stroke to arcs | stroke, smoothing, spans, tracery, arc, drawing, examples |
| From an arc to a mirror | plan, glow_mirror, crisp_mirror, placement, caustic (the math), crowding, mirror, screen |
| From a mirror to light | sun, reflection, rays, film, draft, probe, trail (a half-drawn stroke's light) |
| The hand | hand (gestures), contacts (which pointers count), pointing (events as places) |
| The rest of the page's state | studio, progress, sky, motion, lens, address, link |
| Painting | layers (what lies over what), masonry, dial, fittings, lighting, chalk, marks, workings, paint, picture |
| Views | app, stage, panel |

The tests share five files of helpers. visitor.tests works the page, canvases.tests reads its canvases,
photo.tests reads a saved picture, shapes.tests makes strokes and pieces, and tracing.tests traces their
light. crisp.tests and shining.tests follow those two features across the page. The scripts in test/ drive
the built site in Chromium, for what a page test can't imitate, such as a pen or a refused clipboard.

Some things look like copies because they check the code, so never merge them with it. They are the spec
functions such as `has_room`, the plain tracer in optics.tests, the searches in plan.tests, `passes_through`,
tracing.tests, `Model` in addresses.mjs, and the numbers that claims and tests spell out.

The page uses Stet's look, icons, toasts, shortcuts and undo. It leaves extra/gestures, which pans and zooms,
since a stroke needs the plain path of one pointer, and widgets/tooltips, since every control has words.
