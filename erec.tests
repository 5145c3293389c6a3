import random
import ./model

fn bits_of(digits: Str) -> Bits { Bits.parse(digits) else panic("not digits: {digits}") }

fn Slots.digits(self) -> List<Text> { List.filled_by(@count, index => "{@slot(index)}") }

fn random_digits(edit rng: random.Rng, size: Size) -> Text {
  var digits = ""
  for _ in 0..size {
    digits.push(if rng.below(2) == 1 { '1' } else { '0' })
  }

  digits
}

test "the format, worked by hand" {
  // The 19 bits need five slots of 4, and the offsets are 0, 3, 1, 4 and 2. In stage 1, item 0 puts
  // 10 in slot 3, while item 2 finds slot 0 full. In stage 2, item 0 puts 1 in slot 1, and item 2
  // finds slot 3 full. In stage 3, item 2 fills slot 1 with 0, and in stage 4 it ends in slot 4.
  items = ["1111101", "00", "101001", "01", "10"]
  expect encode(items.map(item => bits_of(item))).digits()
    == ["1111", "0010", "1010", "0110", "1010"]
}

test "no items, or only empty ones, take no room" {
  count = each(0, 1, 5)
  slots = encode(List.filled(count, Bits.new()))
  expect slots.count == count and slots.slot_size == 0
}

fn expect_staged_layout(sizes: [Int], seed: Int) {
  var rng = random.new(seed)
  items = sizes.map(size => random_digits(edit rng, size))
  slots = encode(items.map(item => bits_of(item)))
  expect slots.digits() == model.staged_encode(items)
  for index, item in items {
    expect "{slots.slot(index)}".starts_with(item.first_bytes(slots.slot_size))
  }
}

test "each item starts its own slot, and the rest goes where the stages put it" (
  sizes: List<u8>,
  seed: Int,
) {
  expect_staged_layout(sizes.map(size => Int(size)), seed)
}

test "every small set of sizes is laid out as the stages say" {
  for count in 1..=5 {
    for choice in 0..4.pow(count) {
      expect_staged_layout(List.filled_by(count, i => [0, 1, 3, 8][choice / 4.pow(i) % 4]), choice)
    }
  }
}

test "slots are laid end to end in bytes" {
  slots = encode(["1111101", "00", "101001", "01", "10"].map(item => bits_of(item)))
  expect slots.to_bytes() == [0b1111_0010, 0b1010_0110, 0b1010_0000]
  expect Slots.of_bytes([0b1111_0010, 0b1010_0110, 0b1010_0000], 5, 4) == slots

  // Damage to the last byte's padding is harmless.
  expect Slots.of_bytes([0b1111_0010, 0b1010_0110, 0b1010_0101], 5, 4) == slots
}

test "bytes of the wrong size are refused" {
  expect Slots.of_bytes([0, 0], 5, 4) fails WrongSize { byte_count: 2, count: 5, slot_size: 4 }
  expect Slots.of_bytes([0, 0, 0, 0], 5, 4) fails WrongSize { byte_count: 4, .. }
  expect Slots.of_bytes([], 1 << 32, 1 << 32) fails WrongSize { .. }
  expect "{WrongSize { byte_count: 2, count: 5, slot_size: 4 }}"
    == "2 bytes is the wrong size for 5 slots of 4 bits"
}
