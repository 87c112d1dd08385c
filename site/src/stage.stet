// The vault, as a canvas for each layer. layers.stet says what's on each, and what lies over what.
import browser
import ./hand
import ./layers { Scene }
import ./lens
import ./lighting
import ./paint
import ./plane { Point }
import ./sky
import ./studio

// When the browser's graphics restart, it gives each canvas back blank. This counts those, and
// every task that paints a canvas restarts on it.
var wipes = 0

pub view Stage() {
  var stones_canvas: HTMLCanvasElement? = none
  var fittings_canvas: HTMLCanvasElement? = none
  var light_canvas: HTMLCanvasElement? = none
  var marks_canvas: HTMLCanvasElement? = none

  // The stage's width in the screen's own pixels.
  var pixels = 800

  fn watch(stage: HTMLElement) {
    // This event doesn't bubble up from a canvas.
    stage.on_contextrestored(_ => @wipes += 1, capture: true)
    ResizeObserver(_ => {
      @pixels = (F64(stage.client_width) * window.device_pixel_ratio).to_int_clamped(200, 2400)
    }).observe(stage)
  }

  task paint_stones {
    restart on @stones_canvas, @wipes, @pixels

    canvas = @stones_canvas else return
    context = paint.begin(canvas, @pixels) else return
    layers.paint_ground(context)
  }

  task paint_fittings {
    restart on @fittings_canvas,
      @wipes,
      @pixels,
      studio.current,
      studio.progress,
      lens.shows_mirrors

    canvas = @fittings_canvas else return
    context = paint.begin(canvas, @pixels) else return
    layers.paint_under_light(context, studio.pieces, studio.progress, lens.shows_mirrors)
  }

  task paint_light {
    restart on @light_canvas, @wipes, studio.current, studio.progress, sky.time

    canvas = @light_canvas else return
    lighting.paint_draft(canvas, studio.pieces, sky.time, studio.progress)
    await until studio.progress == :all_up and not sky.is_day_passing
    await sleep(120ms)
    await lighting.paint_sharp(canvas, studio.pieces, sky.time)
  }

  task paint_marks {
    restart on @marks_canvas,
      @wipes,
      @pixels,
      studio.current,
      studio.progress,
      sky.time,
      hand.chalk,
      lens.shows_mirrors,
      lens.followed

    canvas = @marks_canvas else return
    context = paint.begin(canvas, @pixels) else return
    scene = Scene {
      pieces: studio.pieces,
      time: sky.time,
      progress: studio.progress,
      shows_mirrors: lens.shows_mirrors,
    }

    layers.paint_over_light(context, scene, lens.followed, chalk_lines())
  }

  <div
    class="stage"
    role="img"
    aria-label="The vault’s floor, with {studio.current.strokes.size.with_noun("stroke", "strokes")} on it"
    style.cursor={hand.cursor}
    on.mount={watch(element)}
    on.pointerdown={hand.press(event)}
    on.pointermove={hand.move(event)}
    on.pointerup={hand.lift(event)}
    on.pointercancel={hand.lose(event)}
    on.contextmenu={hand.hold_off_menu(event)}
  >
    <canvas id="stones" on.mount={@stones_canvas = element}></canvas>
    <canvas id="fittings" on.mount={@fittings_canvas = element}></canvas>
    <canvas id="light" on.mount={@light_canvas = element}></canvas>
    if hand.trail is not none { <TrailLight/> }
    <canvas id="marks" on.mount={@marks_canvas = element}></canvas>
    if hand.chalk.is_empty() and studio.current.is_empty() {
      <p class="hint middle">"Draw a curve here" <small>"or tap for a spark"</small></p>
    } else if hand.is_out_of_chalk {
      <p class="hint">"That’s as long as one stroke can be"</p>
    } else if studio.is_opening_swan {
      <p class="hint">"Draw on the floor to begin your own"</p>
    }
  </div>
}

// With a canvas of its own, a moving hand never has the drawing traced again, or made soft.
view TrailLight() {
  var trail_canvas: HTMLCanvasElement? = none

  task paint_trail {
    restart on @trail_canvas, @wipes, hand.chalk, studio.current, sky.time

    (canvas, trail) = (@trail_canvas else return, hand.trail else return)
    lighting.paint_trail(canvas, trail, studio.pieces, sky.time)
  }

  <canvas id="trail" on.mount={@trail_canvas = element}></canvas>
}

// Away from noon a trail's light has melted, so only chalk can show the line.
fn chalk_lines() -> List<List<Point>> {
  if sky.is_noon and hand.trail is some(trail) { trail.unlit(hand.chalk) } else { [hand.chalk] }
}
