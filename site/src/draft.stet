// A draft of the light is soft, but quick enough to make for every frame.
import ./film { Film }
import ./motion
import ./plan { Piece }
import ./progress { Progress }
import ./rays
import ./sun

const size = 500
const most_rays = 3000

pub fn blank() -> Film { Film(size) }

// A mirror gives light only as far as it has gone up.
pub fn expose(edit film: Film, pieces: [Piece], time: sun.Time, progress: Progress = :all_up) {
  stride = plan.ray_count(pieces) / most_rays + 1
  for i, piece in pieces {
    traced = rays.trace(piece.mirror, sun.light_direction(time), stride)
    for ray in motion.first_part(traced, progress.share_of(i)) { film.expose(ray) }
  }
}
