// Ready-made drawings. They're only strokes, and get their mirrors as a visitor's do.
import ./plane { Point, point }
import ./stroke { Stroke }

pub table Example | label: Str {
  swan            | "Swan"
  heart           | "Heart"
  fish            | "Fish"
  moon            | "Moon"
  spiral          | "Spiral"
  hello           | "Hello"
}

// Each line is a stroke along cubic Bézier curves. As in an SVG path, it has a start, and then two
// control points and an end for each curve. A start by itself is a dot, and two knots are a ruled
// line.
const swan = """
  -275,-135 -235,-160 -235,-250 -150,-250 -60,-250 -45,-165 -90,-90 -130,-25 -150,45 -80,50
  -275,-135 -230,-130 -205,-150 -180,-172 -140,-205 -105,-170 -135,-120 -180,-50 -250,10 -222,105
  -222,105 -200,178 -100,200 10,198 150,195 255,110 280,-40
  -80,50 -20,52 -10,-50 80,-90 140,-116 205,-115 250,-165 255,-20 170,115 10,125
  """

const heart = """
  0,-115 45,-255 255,-230 255,-65 255,65 75,120 0,245
  0,245 -75,120 -255,65 -255,-65 -255,-230 -45,-255 0,-115
  """

const fish = """
  -290,-10 -190,-185 60,-200 270,85 235,15 235,-45 270,-115 60,170 -190,165 -290,-10
  -135,-85 -95,-40 -95,25 -135,70
  -200,-35
  """

const moon = """
  10,-245 -130,-245 -240,-140 -240,-15 -240,120 -130,215 -10,215 70,215 140,175 180,110
  180,110 50,170 -105,90 -105,-55 -105,-135 -60,-210 10,-245
  70,-70
  170,-180
  235,-30
  """

const hello = """
  -385,-100 -385,100
  -385,0 -275,0
  -275,-100 -275,100
  -210,-100 -210,100
  -115,-100 -210,-100
  -130,0 -210,0
  -115,100 -210,100
  -50,-100 -50,100
  30,100 -50,100
  95,-100 95,100
  175,100 95,100
  325,-100 280,-100 255,-55 255,0 255,55 280,100 325,100 370,100 395,55 395,0 395,-55 370,-100 325,-100
  """

pub fn Example.strokes(self) -> List<Stroke> {
  match self {
    :swan => swan.lines().map(curve)
    :heart => heart.lines().map(curve)
    :fish => fish.lines().map(curve)
    :moon => moon.lines().map(curve)
    :spiral => [Stroke.through(List.filled_by(400, i => on_spiral(F64(i) * 0.04)))]
    :hello => hello.lines().map(path => curve(path).made(:crisp))
  }
}

fn on_spiral(angle: F64) -> Point { plane.rotated(point(28.0 + angle * 15.0, 0), angle) }

fn curve(path: Str) -> Stroke {
  knots = path.split(' ').list().map(pair => knot(pair) else panic("a knot is written x,y"))
  var places: List<Point> = [knots[0]]
  for from in 0..knots.size - 1 by 3 {
    for step in 1..=100 {
      places.push(on_curve(knots[from..min(from + 4, knots.size)], F64(step) / 100.0))
    }
  }

  Stroke.through(places)
}

fn knot(pair: Str) -> Point? {
  (x, y) = pair.cut(',')
  point(try x.to_float(), try (try y).to_float())
}

// This is de Casteljau's construction.
fn on_curve(knots: [Point], fraction: F64) -> Point {
  if knots.size == 1 { return knots[0] }
  on_curve(List.filled_by(knots.size - 1, i => knots[i].mix(knots[i + 1], fraction)), fraction)
}
