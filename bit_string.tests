// These compare Bits with text that's made of 0 and 1.

fn digits_of(bytes: [u8]) -> Text { bytes.map(byte => u64(byte).to_radix(2, 8)).join("") }

fn sample_digits(size: Size) -> Text {
  digits_of(List.filled_by(size, i => u8.wrap(i * 151 + 227)))[..size]
}

test "text is read and shown digit by digit" {
  bits = try Bits.parse("0110")
  expect bits.size == 4 and "{bits}" == "0110" and not bits.bit(0) and bits.bit(1)
  expect Bits.parse("") == Bits.new()
  expect Bits.parse("01 0") is none and Bits.parse("2") is none
}

test "the first bit is the highest of its byte" {
  expect (try Bits.parse("1000000011")).to_bytes() == [0x80, 0xc0]
  expect Bits.of_bytes([0x80, 0xff], 10) == Bits.parse("1000000011")
  expect Bits.of_bytes([0x80, 0xff], 17) is none
}

test "bytes are cut to any size, and filled with zeros" {
  bytes = List.filled_by(25, i => u8.wrap(i * 151 + 227))
  for size in 0..=200 {
    digits = digits_of(bytes)[..size]
    bits = try Bits.of_bytes(bytes, size)
    expect bits == try Bits.parse(digits)
    expect digits_of(bits.to_bytes()) == digits.pad_end(size.round_up(8), '0')
  }
}

test "numbers are written highest bit first" (fields: List<(u64, Width)>) {
  var bits = Bits.new(), digits = ""
  for (seed, width) in fields {
    number = seed & ((u64(1) << width) - 1)
    bits.put(Int(number), width)
    if width > 0 { digits.add(number.to_radix(2, width)) }
  }

  expect "{bits}" == digits
}

test "a string is cut and joined again at every position" {
  digits = sample_digits(each(0, 63, 64, 65, 128, 200))
  whole = try Bits.parse(digits)
  for cut in 0..=whole.size {
    var front = whole.slice(0, cut)
    back = whole.slice(cut, whole.size)
    expect front == try Bits.parse(digits[..cut])
    expect back == try Bits.parse(digits[cut..])
    front.extend(back)
    expect front == whole
  }
}

test "overwriting changes only the bits that it's asked to" {
  digits = sample_digits(400)
  source = try Bits.parse(digits[200..])
  start = each(0, 5, 64)
  size = each(0, 1, 63, 64, 65, 130)
  for at in 0..=200 - size {
    var bits = try Bits.parse(digits[..200])
    bits.overwrite(at, source, start, start + size)
    expect bits
      == try Bits.parse(digits[..at] + digits[200 + start..][..size] + digits[at + size..200])
  }
}

test "a reader takes fields in order" {
  bits = try Bits.parse("10110001")
  var reader = bits.reader()
  expect reader.bit() and reader.unsigned(3) == 3 and reader.peek(6) == 0b0001_00
  expect reader.unsigned(5) fails :out_of_bits
  expect reader.unary() == 3 and reader.position() == 8
}

fn number_in(digits: Str) -> Int {
  var number = 0
  for digit in digits.bytes { number = 2 * number + Int(digit == '1') }
  number
}

type Read = unsigned(Width) | peek(Width) | skip(u8) | unary

test "a reader sees only its own part of a string" (reads: List<Read>, start: u8, size: u8) {
  digits = sample_digits(520)
  bits = try Bits.parse(digits)
  var reader = bits.reader_between(start, Int(start) + size)
  for read in reads {
    rest = digits[start + reader.position()..Int(start) + size]
    var taken = 0
    match read {
      :peek(width) => expect reader.peek(width) == number_in(rest.pad_end(width, '0')[..width])
      :unsigned(width) if width <= rest.size => {
        expect reader.unsigned(width) == number_in(rest[..width])
        taken = width
      }
      :unsigned(width) => expect reader.unsigned(width) fails :out_of_bits
      :skip(count) if count <= rest.size => {
        reader.skip(count)
        taken = count
      }
      :skip(count) => expect reader.skip(count) fails :out_of_bits
      :unary => if rest.find('1') is some(zeros) {
        expect reader.unary() == zeros
        taken = zeros + 1
      } else {
        expect reader.unary() fails :out_of_bits
      }
    }

    expect size - reader.position() == rest.size - taken
  }
}

test "a run of zeros can span words, and needs its closing 1" {
  zeros = each(0, 63, 64, 65, 200)
  bits = try Bits.parse("1" + "0".repeat(zeros) + "1")
  var whole = bits.reader_between(1, bits.size), cut = bits.reader_between(1, bits.size - 1)
  expect whole.unary() == zeros
  expect cut.unary() fails :out_of_bits
}

test "an impossible width or count fails, and doesn't move the reader" {
  bits = try Bits.parse("1".repeat(100))
  var reader = bits.reader()
  expect reader.unsigned(64) fails :invalid
  expect reader.unsigned(-1) fails :invalid
  expect reader.peek(64) fails :invalid
  expect reader.peek(-1) fails :invalid
  expect reader.skip(-1) fails :invalid
  expect reader.position() == 0 and reader.unsigned(63) == Int.max_value()
}
