// What shifts and masks do to each bit of a word.
part of bit_string

proof fn bit_outside_word(word: u64, at: Int) {
  about word_bit(word, at)
  claim if word_bit(word, at) { 0 <= at < 64 }
}

proof fn bit_of_zero(at: Int) {
  about word_bit(0, at)
  claim not word_bit(0, at)
}

proof fn bit_of_or(a: u64, b: u64, at: Int) {
  about word_bit(a | b, at)
  claim word_bit(a | b, at) == (word_bit(a, at) or word_bit(b, at))
}

proof fn bit_of_left_shift(word: u64, shift: Int, at: Int) {
  require 0 <= shift < 64

  about word_bit(word <<% shift, at)
  claim word_bit(word <<% shift, at) == (at >= 0 and word_bit(word, at + shift))
}

proof fn bit_of_right_shift(word: u64, shift: Int, at: Int) {
  require 0 <= shift < 64

  about word_bit(word >> shift, at)
  claim word_bit(word >> shift, at) == (at < 64 and word_bit(word, at - shift))
}

// A word that's appended to a tail of `used` bits fills it, and the rest starts the next word.
proof fn word_splits(tail: u64, word: u64, used: Int) {
  require 0 <= used < 64
  claim every at in 0..64 {
    word_bit(tail | (word >> used), at) == (word_bit(tail, at) or word_bit(word, at - used))
  }

  claim every at in 0..64 {
    word_bit((word <<% 1) <<% (63 - used), at) == word_bit(word, at + 64 - used)
  }
}

proof fn leading_zeros_find_first_one(word: u64) {
  claim every at in 0..64 {
    if at < word.leading_zeros() { not word_bit(word, at) }
  }

  claim word.leading_zeros() == 64 or word_bit(word, word.leading_zeros())
}

proof fn bit_of_bytes(word: u64, at: Int) {
  require 0 <= at < 64
  claim byte_bit(word.be_bytes()[at / 8], at % 8) == word_bit(word, at)
}

proof fn bit_of_load(bytes: [u8], at: Int) {
  require 0 <= at < 64 * (bytes.size / 8)
  claim word_bit(bytes.load_be64(8 * (at / 64)), at % 64) == byte_bit(bytes[at / 8], at % 8)

  bit_of_bytes(bytes.load_be64(8 * (at / 64)), at % 64)
}

proof fn same_bits_give_same_word(a: u64, b: u64) {
  require every at in 0..64 { word_bit(a, at) == word_bit(b, at) }
  claim a == b by bits
}

proof fn same_digits_give_same_words(a: Bits, b: Bits) {
  require a.digits() == b.digits()
  claim a.words == b.words and a.tail == b.tail

  prove every index in 0..a.words.size { a.words[index] == b.words[index] } by {
    prove every at in 0..64 { word_bit(a.words[index], at) == word_bit(b.words[index], at) } by {
      prove a.digits()[64 * index + at] == b.digits()[64 * index + at]
    }

    same_bits_give_same_word(a.words[index], b.words[index])
  }

  same_bits_give_same_word(a.tail, b.tail)
}
