// Reads the PNG that a browser makes of a canvas, so that a test can look at a download.
import test_tabs { TestColor }

// Each row is a byte that names its filter, and then four for each pixel.
pub type Png { pub readonly width: Int, pub readonly height: Int, rows: List<u8> }

pub fn Png.read(file: [u8]) -> Png {
  expect file[1..4] == "PNG".bytes and file[24..26] == [8, 6]
  var packed = List<u8>(), at = 8
  while at < file.size {
    size = number_at(file, at)
    if file[at + 4..at + 8] == "IDAT".bytes { packed.extend(file[at + 8..at + 8 + size]) }
    at += size + 12
  }

  (width, height) = (number_at(file, 16), number_at(file, 20))
  var rows = inflate(packed[2..])
  for y in 0..height { unfilter(edit rows, y, width * 4 + 1) }
  Png { width, height, rows }
}

pub fn Png.color_at(self, x: Int, y: Int) -> TestColor {
  at = y * (@width * 4 + 1) + 1 + x * 4
  TestColor { r: @rows[at], g: @rows[at + 1], b: @rows[at + 2], a: @rows[at + 3] }
}

fn number_at(file: [u8], at: Int) -> Int { file.be32(at) else panic("it's cut short") }

fn unfilter(edit rows: List<u8>, y: Int, length: Int) {
  filter = rows[y * length]
  for x in 1..length {
    at = y * length + x
    left: Int = if x > 4 { rows[at - 4] } else { 0 }
    up: Int = if y > 0 { rows[at - length] } else { 0 }
    guess = match filter {
      0 => 0
      1 => left
      2 => up
      3 => (left + up) / 2
      else => paeth(left, up, if x > 4 and y > 0 { rows[at - length - 4] } else { 0 })
    }

    rows[at] = u8.wrap(guess + rows[at])
  }
}

fn paeth(left: Int, up: Int, corner: Int) -> Int {
  [left, up, corner].min_by(near => (left + up - corner - near).abs()) else 0
}

// ## DEFLATE, from RFC 1951

type Bits { bytes: [u8], at: Int = 0 }

fn Bits.next(edit self, count: Int) -> Int {
  var number = 0
  for k in 0..count {
    number += ((Int(@bytes[(@at + k) / 8]) >> ((@at + k) % 8)) & 1) << k
  }

  @at += count
  number
}

// `counts` has the number of codes of each length, and the symbols are in the order of their codes.
data Code { counts: List<Int>, symbols: List<Int> }

fn Code.of(lengths: [Int]) -> Code {
  used = List.filled_by(lengths.size, k => Int(k)).filter(k => lengths[k] > 0)
  Code {
    counts: List.filled_by(16, length => Int(lengths.count(other => other == length))),
    symbols: used.sorted_by(k => lengths[k]),
  }
}

fn Bits.symbol(edit self, code: Code) -> Int {
  var offset = 0, passed = 0
  for length in 1..16 {
    offset = offset * 2 + @next(1)
    if offset < code.counts[length] { return code.symbols[passed + offset] }
    (offset, passed) = (offset - code.counts[length], passed + code.counts[length])
  }

  panic("that's no code")
}

const order_of_lengths = [16, 17, 18, 0, 8, 7, 9, 6, 10, 5, 11, 4, 12, 3, 13, 2, 14, 1, 15]

// The code for bytes and lengths, and the one for distances.
fn Bits.codes(edit self) -> (Code, Code) {
  (firsts, seconds, given) = (@next(5) + 257, @next(5) + 1, @next(4) + 4)
  var of_lengths = List.filled(19, 0), lengths = List<Int>()
  for k in order_of_lengths[..given] { of_lengths[k] = @next(3) }
  code = Code.of(of_lengths)
  while lengths.size < firsts + seconds {
    match @symbol(code) {
      16 => lengths.grow_by(@next(2) + 3, lengths[lengths.size - 1])
      17 => lengths.grow_by(@next(3) + 3, 0)
      18 => lengths.grow_by(@next(7) + 11, 0)
      length => lengths.push(length)
    }
  }

  (Code.of(lengths[..firsts]), Code.of(lengths[firsts..]))
}

fn fixed_codes() -> (Code, Code) {
  lengths = List.filled(144, 8) + List.filled(112, 9) + List.filled(24, 7) + List.filled(8, 8)
  (Code.of(lengths), Code.of(List.filled(30, 5)))
}

// Lengths and distances come in groups of symbols, each with one more extra bit than the last.
fn Bits.extended(edit self, symbol: Int, group: Int) -> Int {
  if symbol < group { return symbol }
  extra = symbol / group - 1
  ((group + symbol % group) << extra) + @next(extra)
}

fn inflate(packed: [u8]) -> List<u8> {
  var bits = Bits { bytes: packed }, out = List<u8>()
  loop {
    (is_last, kind) = (bits.next(1) == 1, bits.next(2))
    if kind == 0 {
      bits.at = bits.at.ceil_div(8) * 8
      for _ in 0..bits.next(32) % 65_536 { out.push(u8(bits.next(8))) }
    } else {
      (firsts, seconds) = if kind == 1 { fixed_codes() } else { bits.codes() }
      inflate_block(edit bits, firsts, seconds, edit out)
    }

    if is_last { return out }
  }
}

fn inflate_block(edit bits: Bits, firsts: Code, seconds: Code, edit out: List<u8>) {
  loop {
    symbol = bits.symbol(firsts)
    if symbol == 256 { return }
    if symbol < 256 {
      out.push(u8(symbol))
      continue
    }

    length = if symbol == 285 { 258 } else { bits.extended(symbol - 257, 4) + 3 }
    distance = bits.extended(bits.symbol(seconds), 2) + 1
    for _ in 0..length { out.push(out[out.size - distance]) }
  }
}
