// Strings of bits. Wherever bits meet a number or a byte, the first bit is the highest.

// How many bits are written or read as one number, which has to fit in an Int.
pub type Width = Int where 0 <= it <= 63

// The last, partly filled word is kept apart from the full ones, so that a string of fewer than 64
// bits needs no allocation. Its unused low bits are zero, so equal strings have equal fields.
pub type Bits { words: List<u64>, tail: u64, pub readonly size: Size }

Bits is Equal

Bits is Shown {
  fn text(self) -> Text {
    var text = ""
    for at in 0..@size {
      text.push(if @bit(at) { '1' } else { '0' })
    }

    text
  }
}

pub fn Bits.new() -> Bits { Bits { words: [], tail: 0, size: 0 } }

// Reads text such as "0110". Returns none if it has any other character.
pub fn Bits.parse(text: Str) -> Bits? {
  var bits = Bits.new()
  for digit in text.bytes {
    if digit is not ('0' | '1') { return none }
    bits.push(digit == '1')
  }

  bits
}

// Returns the first `size` bits of the bytes, or none if there aren't that many.
pub fn Bits.of_bytes(bytes: [u8], size: Size) -> Bits? {
  claim (result is none) == (size > 8 * bytes.size)
  claim if result is some(bits) { bits.size == size }

  if size > 8 * bytes.size { return none }
  words = List.filled_by(size / 64, i => bytes.load_be64(8 * i))
  rest = bytes[8 * words.size..size.ceil_div(8)]
  var last = [u8(0); 8]
  last[..rest.size].copy_from(rest)
  Bits { words, tail: first_bits(last.load_be64(0), size % 64), size }
}

// Returns the bits as bytes, with zeros to fill the last one.
pub fn Bits.to_bytes(self) -> List<u8> {
  var bytes = List<u8>()
  for word in @words { bytes.put_be64(word) }
  bytes.extend(@tail.be_bytes()[..(@size % 64).ceil_div(8)])
  bytes
}

pub fn Bits.bit(self, at: Int) -> Bool {
  require 0 <= at < @size

  @window(at) >> 63 == 1
}

// Returns a copy of the bits from `start` up to `end`.
pub fn Bits.slice(self, start: Int, end: Int) -> Bits {
  require 0 <= start <= end <= @size
  claim result.size == end - start

  size = end - start
  Bits {
    words: List.filled_by(size / 64, i => @window(start + 64 * i)),
    tail: first_bits(@window(end - size % 64), size % 64),
    size,
  }
}

pub fn Bits.push(edit self, bit: Bool) { @put(Int(bit), 1) }

// Appends a number as exactly `width` bits.
pub fn Bits.put(edit self, number: Int, width: Width) {
  require number >= 0, number >> width == 0

  @append_word((u64(number) << 1) <<% (63 - width), width)
}

pub fn Bits.extend(edit self, other: Bits) {
  for word in other.words { @append_word(word, 64) }
  @append_word(other.tail, other.size % 64)
}

// Appends the first `count` bits of a word whose other bits are zero.
inline fn Bits.append_word(edit self, word: u64, count: Int) {
  require 0 <= count <= 64

  used = @size % 64
  @tail |= word >> used
  if used + count >= 64 {
    @words.push(@tail)
    @tail = (word <<% 1) <<% (63 - used)
  }

  @size += count
}

// Returns the 64 bits that start at a position, reading zeros past the end.
inline fn Bits.window(self, at: Size) -> u64 {
  shift = at % 64
  (@word(at / 64) <<% shift) | ((@word(at / 64 + 1) >> 1) >> (63 - shift))
}

inline fn Bits.word(self, index: Size) -> u64 {
  if index < @words.size { @words[index] } else if index == @words.size { @tail } else { 0 }
}

// Keeps the highest `count` bits of a word, and clears the rest.
inline fn first_bits(word: u64, count: Width) -> u64 { word & ~(u64.max_value() >> count) }
