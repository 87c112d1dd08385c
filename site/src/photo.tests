// Reads the PNG files that a canvas saves, so that tests can look at what a picture shows. It
// trusts its input, and follows RFC 2083 for the rows and RFC 1951 for their compression.
import test_tabs { TestColor }
import cursor/low_bits { Reader }

pub type Photo { pub readonly width: Int, pub readonly height: Int, channels: Int, bytes: List<u8> }

pub fn Photo.new(png: [u8]) -> Photo {
  (width, height) = (number_at(png, 16), number_at(png, 20))
  channels = match (png[24], png[25], png[28]) {
    (8, 2, 0) => 3
    (8, 6, 0) => 4
    else => panic("this reads only RGB and RGBA, a byte each and not interlaced")
  }

  var packed = List<u8>(), at = 8
  while at < png.size {
    size = number_at(png, at)
    if png[at + 4..at + 8] == "IDAT".bytes { packed.extend(png[at + 8..at + 8 + size]) }
    at += size + 12
  }

  rows = inflated(packed[2..]) catch _ { panic("the picture is cut short") }
  Photo { width, height, channels, bytes: unfiltered(rows, width * channels, channels) }
}

pub fn Photo.color_at(self, x: Int, y: Int) -> TestColor {
  pixel = @bytes[(y * @width + x) * @channels..]
  TestColor {
    r: pixel[0],
    g: pixel[1],
    b: pixel[2],
    a: if @channels == 4 { pixel[3] } else { 255 },
  }
}

fn number_at(png: [u8], at: Int) -> Int { Int(png.be32(at) else panic("the file is cut short")) }

// Each row begins with the number of a way to guess a byte from its neighbors.
fn unfiltered(rows: [u8], row_size: Int, channels: Int) -> List<u8> {
  var bytes = List<u8>()
  for row in rows.chunks(row_size + 1) {
    has_above = not bytes.is_empty()
    for i, difference in row[1..] {
      (at, has_left) = (bytes.size, i >= channels)
      left = if has_left { Int(bytes[at - channels]) } else { 0 }
      above = if has_above { Int(bytes[at - row_size]) } else { 0 }
      corner = if has_left and has_above { Int(bytes[at - row_size - channels]) } else { 0 }
      guess = match row[0] {
        0 => 0
        1 => left
        2 => above
        3 => (left + above) / 2
        else => [left, above, corner].min_by(byte => (left + above - corner - byte).abs()) else 0
      }

      bytes.push(u8.wrap(guess + difference))
    }
  }

  bytes
}

// A Huffman code. The symbols whose codes have n bits are `by_length[n]`, in order.
type Code { by_length: List<List<Int>> }

fn Code.new(lengths: [Int]) -> Code {
  var by_length = List.filled(16, List<Int>())
  for symbol, length in lengths { by_length[length].push(symbol) }
  Code { by_length }
}

fn Code.next(self, edit bits: Reader) -> Int {
  var rank = 0
  for symbols in @by_length[1..] {
    rank = rank * 2 + bits.unsigned(1)
    if rank < symbols.size { return symbols[rank] }
    rank -= symbols.size
  }

  panic("no symbol has that code")
}

fn inflated(packed: [u8]) -> List<u8> {
  var bits = low_bits.reader(packed), bytes = List<u8>(), is_last = false
  while not is_last {
    is_last = bits.unsigned(1) == 1
    kind = bits.unsigned(2)
    if kind == 0 {
      _ = bits.align()
      for _ in 0..(bits.unsigned(32) & 0xffff) { bytes.push(u8(bits.unsigned(8))) }
    } else {
      (symbols, distances) = if kind == 1 { fixed_codes() } else { read_codes(edit bits) }
      read_block(edit bits, symbols, distances, edit bytes)
    }
  }

  bytes
}

fn fixed_codes() -> (Code, Code) {
  lengths = List.filled(144, 8) + List.filled(112, 9) + List.filled(24, 7) + List.filled(8, 8)
  (Code(lengths), Code(List.filled(30, 5)))
}

const length_order = [16, 17, 18, 0, 8, 7, 9, 6, 10, 5, 11, 4, 12, 3, 13, 2, 14, 1, 15]

fn read_codes(edit bits: Reader) -> (Code, Code) {
  symbol_count = bits.unsigned(5) + 257
  distance_count = bits.unsigned(5) + 1
  var code_lengths = List.filled(19, 0), lengths = List<Int>()
  for i in 0..bits.unsigned(4) + 4 { code_lengths[length_order[i]] = bits.unsigned(3) }
  code = Code(code_lengths)
  while lengths.size < symbol_count + distance_count {
    match code.next(edit bits) {
      16 => lengths.grow_by(3 + bits.unsigned(2), lengths[lengths.size - 1])
      17 => lengths.grow_by(3 + bits.unsigned(3), 0)
      18 => lengths.grow_by(11 + bits.unsigned(7), 0)
      length => lengths.push(length)
    }
  }

  (Code(lengths[..symbol_count]), Code(lengths[symbol_count..]))
}

fn read_block(edit bits: Reader, symbols: Code, distances: Code, edit bytes: List<u8>) {
  loop {
    symbol = symbols.next(edit bits)
    if symbol == 256 { return }
    if symbol < 256 {
      bytes.push(u8(symbol))
      continue
    }

    length = if symbol == 285 { 258 } else { 3 + read_amount(edit bits, symbol - 257, 4) }
    back = 1 + read_amount(edit bits, distances.next(edit bits), 2)
    for _ in 0..length { bytes.push(bytes[bytes.size - back]) }
  }
}

// After the first two groups of symbols, each group takes one more extra bit than the last.
fn read_amount(edit bits: Reader, symbol: Int, group: Int) -> Int {
  if symbol < group { return symbol }
  extra = symbol / group - 1
  ((group + symbol % group) << extra) + bits.unsigned(extra)
}

// zlib packed one picture in each of its three ways. Each row is guessed in a different way too.
const samples = embed "samples/"

test "a picture reads back, however it was packed" {
  (_, png) = samples[each(0..3)]
  photo = Photo(png)
  expect (photo.width, photo.height) == (6, 5)
  for y in 0..5 {
    for x in 0..6 {
      expect photo.color_at(x, y) == TestColor { r: x * 40, g: y * 60, b: x * y * 37 % 256, a: 255 }
    }
  }
}
