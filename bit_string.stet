// Strings of bits. Wherever bits meet a number or a byte, the first bit is the highest.
//
// Several functions need to shift a word by 64 less a count, and get 0 when the count is 0. But a
// shift by 64 panics, so they shift by 1 and then by 63 less the count.

part proofs/bit_string

// How many bits are written or read as one number, which has to fit in an Int.
pub type Width = Int where 0 <= it <= 63

// The last, partly filled word is kept apart from the full ones, so that a string of fewer than 64
// bits needs no allocation. Its unused low bits are zero, so equal strings have equal fields.
pub type Bits { words: List<u64>, tail: u64, pub readonly size: Size }
  claim @words.size == @size / 64
  claim every at in @size % 64..64 { not word_bit(@tail, at) }

// The string as a list, which is how claims describe it. It's what `bit` reads.
pub spec fn Bits.digits(self) -> [Bool] {
  opaque

  claim result.size == @size
  claim every at in 0..@size { result[at] == @is_set(at) }

  range_list(0, @size).map(at => @is_set(at))
}

// `==` compares two strings' digits, and nothing else.
pub proof fn equal_digits_are_equal_bits(a: Bits, b: Bits) {
  claim (a == b) == (a.digits() == b.digits())

  if a.digits() == b.digits() { same_digits_give_same_words(a, b) }
}

// The lowest `width` bits of a number, with the highest of them first.
pub spec fn binary(number: Int, width: Int) -> [Bool] {
  range_list(0, width).map(at => number_bit(number, width - 1 - at))
}

spec fn number_bit(number: Int, place: Int) -> Bool { place >= 0 and (number >> place) & 1 == 1 }

// Each byte's bits in turn, with the highest first.
pub spec fn digits_of_bytes(bytes: [u8]) -> [Bool] {
  opaque

  claim result.size == 8 * bytes.size
  claim every at in 0..result.size { result[at] == byte_bit(bytes[at / 8], at % 8) }

  range_list(0, 8 * bytes.size).map(at => byte_bit(bytes[at / 8], at % 8))
}

spec fn byte_bit(byte: u8, at: Int) -> Bool {
  opaque

  0 <= at < 8 and (byte >> (7 - at)) & 1 == 1
}

// Whether a 1 is stored at a position, which may be past the end.
spec fn Bits.is_set(self, at: Int) -> Bool {
  if 0 <= at < 64 * @words.size {
    word_bit(@words[at / 64], at % 64)
  } else {
    word_bit(@tail, at - 64 * @words.size)
  }
}

// A word's bit, counting from the highest. There are zeros on both sides of it.
spec fn word_bit(word: u64, at: Int) -> Bool {
  opaque

  0 <= at < 64 and (word >> (63 - at)) & 1 == 1
}

Bits is Equal

Bits is Shown {
  fn text(self) -> Text {
    var text = ""
    for at in 0..@size {
      text.push(if @bit(at) { '1' } else { '0' })
    }

    text
  }
}

pub fn Bits.new() -> Bits {
  claim result.size == 0

  Bits { words: [], tail: 0, size: 0 }
}

internal fn Bits.zeros(size: Size) -> Bits {
  claim result.size == size
  claim every digit in result.digits() { not digit }

  Bits { words: List.filled(size / 64, u64(0)), tail: 0, size }
}

// Reads text such as "0110". Returns none if it has any other character.
pub fn Bits.parse(text: Str) -> Bits? {
  claim (result is none) == text.bytes.any(digit => digit is not ('0' | '1'))
  claim if result is some(bits) { bits.digits() == text.bytes.map(digit => digit == '1') }

  var bits = Bits.new()
  for digit in text.bytes {
    if digit is not ('0' | '1') { return none }
    bits.push(digit == '1')
  }

  bits
}

// Returns the first `size` bits of the bytes, or none if there aren't that many.
pub fn Bits.of_bytes(bytes: [u8], size: Size) -> Bits? {
  claim (result is none) == (size > 8 * bytes.size)
  claim if result is some(bits) { bits.size == size }
  claim if result is some(bits) { bits.digits() == digits_of_bytes(bytes)[..size] }

  if size > 8 * bytes.size { return none }
  words = List.filled_by(size / 64, i => bytes.load_be64(8 * i))
  rest = bytes[8 * words.size..size.ceil_div(8)]
  var last = [u8(0); 8]
  last[..rest.size].copy_from(rest)
  prove every at in 0..64 * words.size {
    word_bit(words[at / 64], at % 64) == byte_bit(bytes[at / 8], at % 8)
  } by {
    bit_of_load(bytes, at)
  }

  Bits { words, tail: first_bits(last.load_be64(0), size % 64), size }
}

// Returns the bits as bytes, with zeros to fill the last one.
pub fn Bits.to_bytes(self) -> List<u8> {
  claim result.size == @size.ceil_div(8)
  claim every at, digit in digits_of_bytes(result) { digit == (at < @size and @digits()[at]) }

  var bytes = List<u8>()
  for index, word in @words {
    invariant bytes.size == 8 * index
    invariant every at in 0..64 * index { byte_bit(bytes[at / 8], at % 8) == @is_set(at) }

    bytes.put_be64(word)
  }

  bytes.extend(@tail.be_bytes()[..(@size % 64).ceil_div(8)])
  prove every at in 64 * @words.size..8 * bytes.size {
    byte_bit(bytes[at / 8], at % 8) == @is_set(at)
  } by {
    bit_of_bytes(@tail, at - 64 * @words.size)
  }

  bytes
}

pub fn Bits.bit(self, at: Int) -> Bool {
  require 0 <= at < @size
  claim result == @digits()[at]

  @window(at) >> 63 == 1
}

// Returns a copy of the bits from `start` up to `end`.
pub fn Bits.slice(self, start: Int, end: Int) -> Bits {
  require 0 <= start <= end <= @size
  claim result.size == end - start
  claim result.digits() == @digits()[start..end]

  size = end - start
  Bits {
    words: List.filled_by(size / 64, i => @window(start + 64 * i)),
    tail: first_bits(@window(end - size % 64), size % 64),
    size,
  }
}

pub fn Bits.push(edit self, bit: Bool) {
  claim @digits() == (old self).digits() + [bit]

  @put(Int(bit), 1)
}

// Appends a number as exactly `width` bits.
pub fn Bits.put(edit self, number: Int, width: Width) {
  require number >= 0, number >> width == 0
  claim @digits() == (old self).digits() + binary(number, width)

  @append_word(as_word(number, width), width)
}

pub fn Bits.extend(edit self, other: Bits) {
  claim @digits() == (old self).digits() + other.digits()

  for index, word in other.words {
    invariant @size == old @size + 64 * index
    invariant every at in 0..@size {
      @is_set(at)
        == if at < old @size { (old self).is_set(at) } else { other.is_set(at - old @size) }
    }

    @append_word(word, 64)
  }

  @append_word(other.tail, other.size % 64)
}

// Replaces the bits from `at` on with those of `source` from `start` up to `end`.
internal fn Bits.overwrite(edit self, at: Size, source: Bits, start: Size, end: Size) {
  require start <= end <= source.size, at + (end - start) <= @size
  claim @size == old @size
  claim every i in 0..@size {
    @digits()[i]
      == if at <= i < at + (end - start) {
        source.digits()[start + i - at]
      } else {
        (old self).digits()[i]
      }
  }

  var done = 0
  while done < end - start {
    invariant 0 <= done <= end - start
    invariant every i in 0..@size {
      @is_set(i)
        == if at <= i < at + done { source.is_set(start + i - at) } else { (old self).is_set(i) }
    }

    index = (at + done) / 64
    shift = (at + done) % 64
    count = min(end - start - done, 64 - shift)
    edit word = if index < @words.size { @words[index] } else { @tail }
    word = spliced(word, shift, source.window(start + done), count)
    done += count
  }
}

// Hints that the bits at a position will be needed soon.
internal inline fn Bits.prefetch(self, at: Size) { @words.prefetch(at / 64) }

pub fn Bits.reader(self) -> Reader {
  claim result.rest() == @digits() and result.position() == 0

  @reader_between(0, @size)
}

// Returns a reader that sees only the bits from `start` up to `end`.
internal fn Bits.reader_between(self, start: Int, end: Int) -> Reader {
  require 0 <= start <= end <= @size
  claim result.rest() == @digits()[start..end] and result.position() == 0

  Reader { bits: self, start, at: start, end }
}

// Appends the first `count` bits of a word whose other bits are zero.
inline fn Bits.append_word(edit self, word: u64, count: Int) {
  require 0 <= count <= 64
  proved require every at in count..64 { not word_bit(word, at) }
  claim @size == old @size + count
  claim every at in 0..@size {
    @is_set(at)
      == if at < old @size { (old self).is_set(at) } else { word_bit(word, at - old @size) }
  }

  used = @size % 64
  proof word_splits(@tail, word, used)
  @tail |= word >> used
  if used + count >= 64 {
    @words.push(@tail)

    // A single shift by `64 - used` would panic when `used` is 0.
    @tail = (word <<% 1) <<% (63 - used)
  }

  @size += count
}

// Returns the 64 bits that start at a position, reading zeros past the end.
inline fn Bits.window(self, at: Size) -> u64 {
  claim every i in 0..64 { word_bit(result, i) == @is_set(at + i) }

  shift = at % 64

  // A single shift by `64 - shift` would panic when `shift` is 0.
  (@word(at / 64) <<% shift) | ((@word(at / 64 + 1) >> 1) >> (63 - shift))
}

inline fn Bits.word(self, index: Size) -> u64 {
  if index < @words.size { @words[index] } else if index == @words.size { @tail } else { 0 }
}

// Keeps the highest `count` bits of a word, and clears the rest.
inline fn first_bits(word: u64, count: Width) -> u64 {
  claim every at in 0..64 { word_bit(result, at) == (at < count and word_bit(word, at)) }

  word & ~(u64.max_value() >> count)
}

// Returns a word whose highest `width` bits are a number.
inline fn as_word(number: Int, width: Width) -> u64 {
  require number >= 0, number >> width == 0
  claim every at in 0..64 { word_bit(result, at) == number_bit(number, width - 1 - at) }

  // A single shift by `64 - width` would panic when `width` is 0.
  (u64(number) << 1) <<% (63 - width)
}

// Replaces `count` bits of a word, from `at` on, with the first bits of `source`.
inline fn spliced(word: u64, at: Width, source: u64, count: Int) -> u64 {
  require 1 <= count <= 64 - at
  claim every i in 0..64 {
    word_bit(result, i)
      == if at <= i < at + count { word_bit(source, i - at) } else { word_bit(word, i) }
  }

  mask = (u64.max_value() <<% (64 - count)) >> at
  (word & ~mask) | ((source >> at) & mask)
}

// Reads a string of bits from front to back. A read that needs more bits than are left fails, and
// doesn't move the reader.
pub type Reader { bits: read Bits, start: Size, at: Size, end: Size } where start <= at <= end
  claim @end <= @bits.size

// The bits that are left to read. Each read is claimed to depend on these alone, so a reader sees
// nothing past its end.
pub spec fn Reader.rest(self) -> [Bool] { @bits.digits()[@at..@end] }

// Whether the reader is `count` bits further on than it was.
spec fn Reader.has_moved(self, earlier: Reader, count: Int) -> Bool {
  0 <= count <= earlier.rest().size
    and @rest() == earlier.rest()[count..]
    and @position() == earlier.position() + count
}

// Counts and widths often come from the bits themselves, which may be damaged. So an impossible one
// fails with `invalid`, and doesn't panic. A user's own parser can fail with that too.
pub type ReadError = out_of_bits | invalid

ReadError is Shown {
  fn text(self) -> Text {
    match self {
      :out_of_bits => "the bits ran out"
      :invalid => "the bits aren't a valid code"
    }
  }
}

// Returns how many bits have been read.
pub fn Reader.position(self) -> Size { @at - @start }

internal fn Reader.size_left(self) -> Size { @end - @at }

pub inline fn Reader.skip(edit self, count: Int) fails ReadError {
  spec rest = (old self).rest()

  claim if count < 0 {
    fails :invalid
  } else if count > rest.size {
    fails :out_of_bits
  } else {
    succeeds
  }

  claim @has_moved(old self, if succeeds { count } else { 0 })
  claim never panics

  if count < 0 { fail :invalid }
  if count > @end - @at { fail :out_of_bits }
  @at += count
}

pub inline fn Reader.bit(edit self) -> Bool fails ReadError {
  claim if (old self).rest().first() is some(first) {
    succeeds and result == first
  } else {
    fails :out_of_bits
  }

  claim @has_moved(old self, if succeeds { 1 } else { 0 })
  claim never panics

  @unsigned(1) == 1
}

// Reads from 0 to 63 bits as a number.
pub inline fn Reader.unsigned(edit self, count: Int) -> Int fails ReadError {
  spec rest = (old self).rest()

  claim if count < 0 or count > 63 {
    fails :invalid
  } else if count > rest.size {
    fails :out_of_bits
  } else {
    succeeds
  }

  claim if succeeds {
    result >> count == 0 and binary(result, count) == rest[..count]
  }

  claim @has_moved(old self, if succeeds { count } else { 0 })
  claim never panics

  width = Width.of(count) else fail :invalid
  window = @bits.window(@at)
  @skip(width)
  as_number(window, width)
}

// Returns how many 0 bits come before the next 1 bit, and moves past them and that bit.
pub inline fn Reader.unary(edit self) -> Size fails ReadError {
  spec rest = (old self).rest()

  claim if rest.has(true) { succeeds } else { fails :out_of_bits }
  claim if succeeds {
    result < rest.size and rest[result] and every at in 0..result { not rest[at] }
  }

  claim @has_moved(old self, if succeeds { result + 1 } else { 0 })
  claim never panics
  claim terminates

  var one_at = @at
  while one_at < @end {
    invariant every at in @at..one_at { not @bits.is_set(at) }

    proof leading_zeros_find_first_one(@bits.window(one_at))
    zeros = @bits.window(one_at).leading_zeros()
    one_at += zeros
    if zeros < 64 { break }
  }

  count = one_at - @at
  @skip(count + 1)
  count
}

// Returns the next 0 to 63 bits as a number without moving past them, to look a code up in a table.
// Zeros stand in for bits past the end, so follow it with `skip`, which fails if they were needed.
pub inline fn Reader.peek(self, width: Int) -> Int fails ReadError {
  claim if width < 0 or width > 63 { fails :invalid } else { succeeds }
  claim if succeeds { result >> width == 0 }
  claim if succeeds {
    every at, digit in binary(result, width) { digit == (@rest().get(at) else false) }
  }

  claim never panics

  if Width.of(width) is none { fail :invalid }
  as_number(first_bits(@bits.window(@at), min(width, @end - @at)), width)
}

// Returns the highest `width` bits of a word as a number.
inline fn as_number(word: u64, width: Width) -> Int {
  claim result >> width == 0
  claim every at in 0..width { number_bit(result, width - 1 - at) == word_bit(word, at) }

  // A single shift by `64 - width` would panic when `width` is 0.
  Int((word >> 1) >> (63 - width))
}
