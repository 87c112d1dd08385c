// Paints the mark on an arc that has no room for its mirror.
import ./fittings { thinned }
import ./paint { Context }
import ./plan { Piece }
import ./plane { point }

const warning = "#ff6b6b"

// The faint line is the mirror that the arc would have needed.
pub fn paint_misfit(context: Context, piece: Piece) {
  paint.line(context, thinned(piece.mirror.line), "rgb(255 107 107 / 0.4)", 1.5, dashes: [2.0, 6.0])
  paint.line(context, piece.arc.points(16), warning, 2.5, dashes: [7.0, 7.0])

  middle = piece.arc.at(0.5)
  paint.disc(context, middle, 11, warning)
  for slant in [point(4, 4), point(4, -4)] {
    paint.line(context, [middle - slant, middle + slant], "#200", 2.5)
  }
}
