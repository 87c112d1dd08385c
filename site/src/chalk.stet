// Paints chalk, which stands in for a line that has no light yet.
import ./arc { Arc }
import ./motion
import ./paint { Context }
import ./plane { Point }

const white = "rgb(222 228 236 / 0.85)"
const faint = "rgb(222 228 236 / 0.4)"

// Parts of the stroke that's being drawn. The last ends at the hand.
pub fn paint_stroke(context: Context, lines: [List<Point>]) {
  for places in lines { paint.line(context, places, white, 2.5) }
  if lines.last()?.last() is some(tip) { paint.disc(context, tip, 3.5, white) }
}

// The rest of an arc, when this share of its mirror has gone up.
pub fn paint_rest_of(context: Context, arc: Arc, share: F64) {
  paint.line(context, motion.first_part(arc.reversed().points(16), 1.0 - share), faint, 2)
}
