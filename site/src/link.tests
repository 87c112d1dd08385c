import crc
import ./plan { plan }
import ./plane { point }
import ./shapes { scribble }
import ./tracing { traced_pixels }

test "a link is short and plain" {
  whole = Drawing.of([Stroke.through([point(0, 0), point(12, -468)]), Stroke(point(-1, 1))])
  expect whole.map(encode) == "fkfkg010-fjfl"
}

test "a crisp stroke begins with an x" {
  whole = Drawing.of([Stroke(point(0, 0)), Stroke(point(-1, 1), kind: :crisp), Stroke(point(0, 0))])
  expect whole.map(encode) == "fkfk-xfjfl-fkfk"
}

test "any drawing comes back from its link" (strokes: List<(Spot, Spot, Spot, Kind)>) {
  var whole = Drawing()
  for (a, b, c, kind) in strokes[..min(strokes.size, 4)] {
    _ = whole.add(scribble(a, [b, c]).made(kind))
  }

  expect decode(encode(whole)) == whole
}

test "a damaged link is refused" {
  expect decode(each("fkf", "fkfk-", "-", "fkfz", "vvfk", "0000", "fké", "FKFK")) is none
}

test "a link whose x is out of place is refused" {
  expect decode(each("x", "fkfk-x", "xxfkfk", "fkfkx", "fkfkxfkfk", "xfkf", "Xfkfk")) is none
}

test "a link can't hold more than a hand could draw" {
  expect decode("fkfk".repeat(600)) is not none and decode("fkfk".repeat(601)) is none
  expect decode("x" + "fkfk".repeat(600)) is not none and decode("x" + "fkfk".repeat(601)) is none
  expect decode("fkfk" + "-xfkfk".repeat(200)) is none
  expect decode("fkfk" + "-fkfk".repeat(200)) is none
}

// A link that's written by hand can repeat a spot, or jitter on one, as no pointer can.
test "a forged link still gives sound mirrors" (steps: List<(u8, u8)>, is_crisp: Bool) {
  spots = steps.map(((x, y)) => Spot { x: Int(x % 5), y: Int(y % 3) })
  sign = if is_crisp and not spots.is_empty() { "x" } else { "" }
  whole = decode(sign + spots.map(spot_text).join("")) else panic("it was refused")
  for piece in plan(whole.chains) { expect piece.mirror.fits }
}

// A wave, a corner, a tap and a stroke that has no room for its mirror.
const old_link = "98fkcce0fkfkioh8m0fk-akakakdodsdo-fkp0-e20cfk08h60c"

// The sums were taken from the page as it was before it had crisp strokes. Each covers every cell.
test "an old link has the same light as it always had" {
  (time, sum) = each((540, 996095219), (720, 1218539854), (900, 3965203375))
  whole = decode(old_link) else panic("it was refused")
  expect Int(crc.crc32(0, traced_pixels(plan(whole.chains), time))) == sum
  expect encode(whole) == old_link and whole.strokes.all(drawn => drawn.kind == :glow)
}
