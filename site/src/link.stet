// Writes a drawing as text for an address, and reads it back.
//
// Each coordinate is two digits in base 32, and a dash comes between one stroke and the next. A
// crisp stroke begins with an x, so links from before there were any read as all glow.
import ./drawing { Drawing }
import ./stroke { Coordinate, Kind, Spot, Stroke }

const digits = "0123456789abcdefghijklmnopqrstuv"
const crisp_sign = "x"

pub fn encode(whole: Drawing) -> Text { whole.strokes.map(stroke_text).join("-") }

// Returns none for a link that's damaged, or that holds more than the vault can.
pub fn decode(text: Str) -> Drawing? {
  var whole = Drawing()
  if text.is_empty() { return whole }
  for part in text.split('-') {
    if not whole.add(try read_stroke(part.bytes)) { return none }
  }

  whole
}

fn stroke_text(drawn: Stroke) -> Text {
  sign = if drawn.kind == :crisp { crisp_sign } else { "" }
  sign + drawn.spots.map(spot_text).join("")
}

fn spot_text(spot: Spot) -> Text { coordinate_text(spot.x) + coordinate_text(spot.y) }

fn coordinate_text(coordinate: Coordinate) -> Text {
  "{Char(digits[(coordinate + 500) / 32])}{Char(digits[(coordinate + 500) % 32])}"
}

fn read_stroke(text: [u8]) -> Stroke? {
  kind: Kind = if text.starts_with(crisp_sign) { :crisp } else { :glow }
  bytes = text.strip_prefix(crisp_sign) else text
  if bytes.size % 4 != 0 or not (1 <= bytes.size / 4 <= stroke.most_spots) { return none }
  var spots = List<Spot>()
  for code in bytes.chunks(4) {
    spot = Spot { x: try read_coordinate(code[..2]), y: try read_coordinate(code[2..]) }
    if not spot.is_within_reach() { return none }
    spots.push(spot)
  }

  Stroke { spots, kind }
}

fn read_coordinate(code: [u8]) -> Coordinate? {
  (high, low) = (try digits.bytes.find(code[0]), try digits.bytes.find(code[1]))
  Coordinate.of(high * 32 + low - 500)
}
