// Saves the vault as a picture. It's painted afresh, so it's whole and sharp even if the stage
// isn't.
import browser
import widgets/toasts
import ./dial
import ./lighting
import ./lens
import ./marks
import ./masonry
import ./paint { stage_width }
import ./plan { Piece }
import ./plane { point }
import ./sky
import ./studio
import ./sun
import ./vault

const picture_size = 1400

pub action save() {
  skip if running

  (pieces, time) = (studio.pieces, sky.time)
  light = new_canvas()
  await lighting.paint_sharp(light, pieces, time)
  whole = compose(light, pieces, time)
  if await whole.blob("image/png") is some(png) {
    Files.download(File([png], "gathered-sunlight.png", type: "image/png"))
  } else {
    toasts.show("This browser couldn’t make the picture.", kind: :warning)
  }
}

fn new_canvas() -> HTMLCanvasElement {
  document.create_element("canvas").as<HTMLCanvasElement>() else panic("that makes a canvas")
}

fn compose(light: HTMLCanvasElement, pieces: [Piece], time: sun.Time) -> HTMLCanvasElement {
  canvas = new_canvas()
  context = paint.begin(canvas, picture_size) else panic("a new canvas has a 2D context")
  paint.disc(context, point(0, 0), stage_width, paint.earth)
  masonry.paint_vault(context)
  dial.paint_track(context)
  if lens.shows_mirrors { marks.paint_crisp_fittings(context, pieces, :all_up) }

  context.global_composite_operation = :screen
  context.draw_image(light, -vault.radius, -vault.radius, 2.0 * vault.radius, 2.0 * vault.radius)
  context.global_composite_operation = :source_over

  marks.paint_pieces(context, pieces, time, :all_up, lens.shows_mirrors)
  dial.paint_sun(context, time)
  canvas
}
