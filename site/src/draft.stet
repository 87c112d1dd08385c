// A draft of the light is soft, but quick enough to make for every frame.
import ./film { Film }
import ./motion
import ./plan { Piece }
import ./rays
import ./sun

const size = 500
const most_rays = 3000

pub fn blank() -> Film { Film(size) }

// Only the first `built` mirrors give light.
pub fn expose(edit film: Film, pieces: [Piece], time: sun.Time, built: F64 = F64.infinity()) {
  stride = plan.ray_count(pieces) / most_rays + 1
  for i, piece in pieces {
    traced = rays.trace(piece.mirror, sun.light_direction(time), stride)
    for ray in motion.first_part(traced, motion.share_done(i, built)) { film.expose(ray) }
  }
}
