// The self-ending codes that the tests use. Each can be written, read through a Reader, and
// recognized as text for the model.
import random
import ./erec { ReadError, Reader }

pub type Scale = Int where 0 <= it <= 20

pub type Code =
  | counted(Scale)  // Some zeros, a 1, and then that many bits of any kind for each of the zeros.
  | symbols         // Symbols that are looked up by `peek`, up to the end symbol.
  | fixed(u8)       // That many bits, which may be none.
  | by_index        // Each item has a code of its own.

// No symbol starts with 1100, so that's invalid. It's also what `peek` shows when the bits run out
// after the first two of a longer symbol, so an item can look invalid until it's given more room.
const symbol_digits: List<Text> = ["0", "101", "1101", "11100", "11101", "1111"]
const end_symbol = "100"
const longest_symbol = 5

data Symbol { size: Size, is_end: Bool }

const symbol_table: List<Symbol?> = List.filled_by(1 << longest_symbol, next => symbol_at(next))

fn symbol_at(next: Int) -> Symbol? {
  digits = next.to_radix(2, longest_symbol)
  if digits.starts_with(end_symbol) { return Symbol { size: end_symbol.size, is_end: true } }
  symbol = try symbol_digits.first_where(known => digits.starts_with(known))
  Symbol { size: symbol.size, is_end: false }
}

fn code_at(index: Size) -> Code {
  match index % 5 {
    0 => :symbols
    1 => :fixed(0)
    2 => :counted(index % 7)
    3 => :fixed(u8(index * 37 % 90))
    else => :fixed(2)
  }
}

pub fn random_digits(edit rng: random.Rng, size: Size) -> Text {
  var digits = ""
  for _ in 0..size {
    digits.push(if rng.below(2) == 1 { '1' } else { '0' })
  }

  digits
}

// Returns an item that has `length` zeros or symbols, if its code has those.
pub fn Code.random_item(self, edit rng: random.Rng, index: Size, length: Size) -> Text {
  match self {
    :counted(scale) => "0".repeat(length) + "1" + random_digits(edit rng, scale * length)
    :symbols => List.filled_by(length, _ => symbol_digits[rng.below(symbol_digits.size)]).join("")
      + end_symbol
    :fixed(size) => random_digits(edit rng, size)
    :by_index => code_at(index).random_item(edit rng, index, length)
  }
}

pub fn Code.read_item(self, index: Size, edit reader: Reader) fails ReadError {
  match self {
    :counted(scale) => reader.skip(scale * reader.unary())
    :symbols => loop {
      symbol = symbol_table[reader.peek(longest_symbol)] else fail :invalid
      reader.skip(symbol.size)
      if symbol.is_end { return }
    }
    :fixed(size) => reader.skip(size)
    :by_index => code_at(index).read_item(index, edit reader)
  }
}

pub fn Code.is_whole_item(self, index: Size, digits: Str) -> Bool {
  match self {
    :counted(scale) => digits.find('1') is some(zeros) and digits.size == zeros + 1 + scale * zeros
    :symbols => {
      var rest = digits
      while symbol_digits.first_where(known => rest.starts_with(known)) is some(symbol) {
        rest = rest[symbol.size..]
      }

      rest == end_symbol
    }
    :fixed(size) => digits.size == size
    :by_index => code_at(index).is_whole_item(index, digits)
  }
}
