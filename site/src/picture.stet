// Saves the vault as a picture. It's painted afresh, so it's whole and sharp even if the stage
// isn't.
import browser
import widgets/toasts
import ./layers { Scene }
import ./lens
import ./lighting
import ./paint
import ./sky
import ./studio

const picture_size = 1400

pub action save() {
  skip if running

  (pieces, time) = (studio.pieces, sky.time)
  (light, whole) = (new_canvas(), new_canvas())
  await lighting.paint_sharp(light, pieces, time)
  context = paint.begin(whole, picture_size) else panic("a new canvas has a 2D context")
  scene = Scene { pieces, time, progress: :all_up, shows_mirrors: lens.shows_mirrors }
  layers.paint_picture(context, scene, light)
  if await whole.blob("image/png") is some(png) {
    Files.download(File([png], "gathered-sunlight.png", type: "image/png"))
  } else {
    toasts.show("This browser couldn’t make the picture.", kind: :warning)
  }
}

fn new_canvas() -> HTMLCanvasElement {
  document.create_element("canvas").as<HTMLCanvasElement>() else panic("that makes a canvas")
}
