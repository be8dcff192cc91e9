// Reads a PNG as a canvas writes it, so that tests can look at the saved picture. It's slow and
// plain, and follows RFC 1951 and RFC 2083.
import codec
import test_tabs { TestColor }
import cursor/low_bits { Reader }

// There are four bytes for each pixel.
pub data Picture { width: Int, height: Int, bytes: List<u8> }

pub fn Picture.color_at(self, x: Int, y: Int) -> TestColor {
  at = 4 * (y * @width + x)
  TestColor { r: @bytes[at], g: @bytes[at + 1], b: @bytes[at + 2], a: @bytes[at + 3] }
}

pub fn decode(file: [u8]) -> Picture {
  // It has to have eight bits each of red, green, blue and opacity, and no interlacing.
  expect file[1..4] == "PNG".bytes and file[24..29] == [8, 6, 0, 0, 0]

  var packed = List<u8>(), at = 8
  while at < file.size {
    size = number_at(file, at)
    if file[at + 4..at + 8] == "IDAT".bytes { packed.extend(file[at + 8..at + 8 + size]) }
    at += size + 12
  }

  width = number_at(file, 16)
  Picture { width, height: number_at(file, 20), bytes: unfilter(inflate(packed[2..]), 4 * width) }
}

fn number_at(file: [u8], at: Int) -> Int { file.be32(at) else panic("the file is cut short") }

// A row's first byte says how the rest were predicted from the pixels to the left and above.
fn unfilter(rows: [u8], row_size: Int) -> List<u8> {
  var bytes = List<u8>()
  for y in 0..rows.size / (row_size + 1) {
    row = rows[y * (row_size + 1)..]
    for x in 0..row_size {
      left = if x < 4 { 0 } else { Int(bytes[bytes.size - 4]) }
      above = if y == 0 { 0 } else { Int(bytes[bytes.size - row_size]) }
      corner = if x < 4 or y == 0 { 0 } else { Int(bytes[bytes.size - row_size - 4]) }
      bytes.push(u8.wrap(predicted(row[0], left, above, corner) + row[1 + x]))
    }
  }

  bytes
}

fn predicted(filter: u8, left: Int, above: Int, corner: Int) -> Int {
  match filter {
    0 => 0
    1 => left
    2 => above
    3 => (left + above) / 2
    else => [left, above, corner].sorted_by(it => (left + above - corner - it).abs())[0]
  }
}

// A Huffman code. Each key is a symbol's bits, with a 1 in front of them.
type Code = Map<Int, Int>

fn code_of(lengths: [Int]) -> Code {
  var code = Map<Int, Int>(), next = 0
  for length in 1..=15 {
    for symbol in 0..lengths.size {
      if lengths[symbol] != length { continue }
      code[(1 << length) + next] = symbol
      next += 1
    }

    next *= 2
  }

  code
}

fn read_symbol(edit bits: Reader, code: Code) -> Int {
  var key = 1
  loop {
    key = 2 * key + bits.unsigned(1)
    if code.get(key) is some(symbol) { return symbol }
  }
}

// A block's code for bytes and lengths, and its code for distances.
fn read_codes(edit bits: Reader, are_fixed: Bool) -> (Code, Code) {
  if are_fixed {
    fixed = List.filled(144, 8) + List.filled(112, 9) + List.filled(24, 7) + List.filled(8, 8)
    return (code_of(fixed), code_of(List.filled(30, 5)))
  }

  (symbol_count, distance_count) = (257 + bits.unsigned(5), 1 + bits.unsigned(5))
  order = [16, 17, 18, 0, 8, 7, 9, 6, 10, 5, 11, 4, 12, 3, 13, 2, 14, 1, 15]
  var header = List.filled(19, 0), lengths = List<Int>()
  for i in 0..4 + bits.unsigned(4) { header[order[i]] = bits.unsigned(3) }

  code = code_of(header)
  while lengths.size < symbol_count + distance_count {
    symbol = read_symbol(edit bits, code)
    (count, length) = match symbol {
      16 => (3 + bits.unsigned(2), lengths[lengths.size - 1])
      17 => (3 + bits.unsigned(3), 0)
      18 => (11 + bits.unsigned(7), 0)
      else => (1, symbol)
    }

    lengths.grow_by(count, length)
  }

  (code_of(lengths[..symbol_count]), code_of(lengths[symbol_count..]))
}

// The symbols for lengths and distances come in groups, each with one more extra bit than the last.
fn read_amount(edit bits: Reader, symbol: Int, group: Int) -> Int {
  if symbol < group { return symbol }
  extra = symbol / group - 1
  ((group + symbol % group) << extra) + bits.unsigned(extra)
}

fn unpack_block(edit bits: Reader, edit bytes: List<u8>, has_fixed_codes: Bool) {
  (symbols, distances) = read_codes(edit bits, has_fixed_codes)
  loop {
    symbol = read_symbol(edit bits, symbols)
    if symbol == 256 { return }
    if symbol < 256 {
      bytes.push(u8(symbol))
      continue
    }

    length = if symbol == 285 { 258 } else { 3 + read_amount(edit bits, symbol - 257, 4) }
    distance_symbol = read_symbol(edit bits, distances)
    distance = 1 + read_amount(edit bits, distance_symbol, 2)
    for _ in 0..length { bytes.push(bytes[bytes.size - distance]) }
  }
}

fn copy_block(edit bits: Reader, edit bytes: List<u8>) {
  _ = bits.align()
  size = bits.unsigned(16)
  expect size + bits.unsigned(16) == 0xffff
  for _ in 0..size { bytes.push(u8(bits.unsigned(8))) }
}

fn inflate(packed: [u8]) -> List<u8> {
  var bits = low_bits.reader(packed), bytes = List<u8>()
  loop {
    is_last = bits.unsigned(1) == 1
    match bits.unsigned(2) {
      0 => copy_block(edit bits, edit bytes)
      1 => unpack_block(edit bits, edit bytes, true)
      else => unpack_block(edit bits, edit bytes, false)
    }

    if is_last { return bytes }
  }
}

// This was packed by zlib.
test "a repeat may overlap what it copies" {
  packed = codec.from_hex("cb492c50c8c182934b0b00") else panic("it isn't hex")
  expect inflate(packed) == "lap lap lap lap lap lap cup".bytes
}
