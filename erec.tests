import random
import ./codes { Code, random_digits }
import ./model

fn bits_of(digits: Str) -> Bits { Bits.parse(digits) else panic("not digits: {digits}") }

fn Slots.texts(self) -> List<Text> { List.filled_by(@count, index => "{@slot(index)}") }

test "the format, worked by hand" {
  // The 19 bits need five slots of 4, and the offsets are 0, 3, 1, 4 and 2. In stage 1, item 0 puts
  // 10 in slot 3, while item 2 finds slot 0 full. In stage 2, item 0 puts 1 in slot 1, and item 2
  // finds slot 3 full. In stage 3, item 2 fills slot 1 with 0, and in stage 4 it ends in slot 4.
  items = ["1111101", "00", "101001", "01", "10"]
  expect encode(items.map(item => bits_of(item))).texts()
    == ["1111", "0010", "1010", "0110", "1010"]
}

test "no items, or only empty ones, take no room" {
  count = each(0, 1, 5)
  slots = encode(List.filled(count, Bits.new()))
  expect slots.count == count and slots.slot_size == 0
}

fn expect_staged_layout(sizes: [Int], seed: Int) {
  var rng = random.new(seed)
  items = sizes.map(size => random_digits(edit rng, size))
  slots = encode(items.map(item => bits_of(item)))
  expect slots.texts() == model.staged_encode(items)
  for index, item in items {
    expect "{slots.slot(index)}".starts_with(item.first_bytes(slots.slot_size))
  }
}

test "each item starts its own slot, and the rest goes where the stages put it" (
  sizes: List<u8>,
  seed: Int,
) {
  expect_staged_layout(sizes.map(size => Int(size)), seed)
}

test "every small set of sizes is laid out as the stages say" {
  for count in 1..=5 {
    for choice in 0..4.pow(count) {
      expect_staged_layout(List.filled_by(count, i => [0, 1, 3, 8][choice / 4.pow(i) % 4]), choice)
    }
  }
}

test "slots are laid end to end in bytes" {
  slots = encode(["1111101", "00", "101001", "01", "10"].map(item => bits_of(item)))
  expect slots.to_bytes() == [0b1111_0010, 0b1010_0110, 0b1010_0000]
  expect Slots.of_bytes([0b1111_0010, 0b1010_0110, 0b1010_0000], 5, 4) == slots

  // Damage to the last byte's padding is harmless.
  expect Slots.of_bytes([0b1111_0010, 0b1010_0110, 0b1010_0101], 5, 4) == slots
}

test "bytes of the wrong size are refused" {
  expect Slots.of_bytes([0, 0], 5, 4) fails WrongSize { byte_count: 2, count: 5, slot_size: 4 }
  expect Slots.of_bytes([0, 0, 0, 0], 5, 4) fails WrongSize { byte_count: 4, .. }
  expect Slots.of_bytes([], 1 << 32, 1 << 32) fails WrongSize { .. }
  expect "{WrongSize { byte_count: 2, count: 5, slot_size: 4 }}"
    == "2 bytes is the wrong size for 5 slots of 4 bits"
}

fn slots_of(digits: [Text]) -> Slots {
  Slots.of_bytes(bits_of(digits.join("")).to_bytes(), digits.size, digits.first()?.size else 0)
}

type Length = Int where 0 <= it <= 12

fn random_items(edit rng: random.Rng, shape: [Length], code: Code) -> List<Text> {
  List.filled_by(shape.size, index => code.random_item(edit rng, index, shape[index]))
}

test "undamaged data decodes exactly" (shape: List<Length>, code: Code, seed: Int) {
  var rng = random.new(seed)
  items = random_items(edit rng, shape, code).map(item => bits_of(item))
  sent = encode(items)
  received = Slots.of_bytes(sent.to_bytes(), sent.count, sent.slot_size)
  decoded = decode(received, [], (index, edit reader) => code.read_item(index, edit reader))
  expect decoded == items.map(item => Item.intact(item))
}

test "each item can have a code of its own, and can be empty" (sizes: List<u8>, seed: Int) {
  var rng = random.new(seed), calls = List.filled(sizes.size, 0)
  items = sizes.map(size => bits_of(random_digits(edit rng, size)))
  decoded = decode(encode(items), [], (index, edit reader) => {
    calls[index] += 1
    reader.skip(sizes[index])
  })

  expect decoded == items.map(item => Item.intact(item))
  expect calls.all(count => count <= 3)
}

fn decode_digits(digits: [Text], damaged: [Int], code: Code) -> List<Item> {
  decode(slots_of(digits), damaged, (index, edit reader) => code.read_item(index, edit reader))
}

fn expect_staged_reading(digits: [Text], damaged: [Int], code: Code) {
  found = model.staged_decode(digits, damaged, (index, item) => code.is_whole_item(index, item))
  expected = found.map(item => {
    bits = bits_of(item.digits)
    match item.size_at_damage {
      some(trusted_size) => Item.suspect(Suspect { bits, trusted_size })
      none if item.is_complete => Item.intact(bits)
      none => Item.unfinished(bits)
    }
  })

  expect decode_digits(digits, damaged, code) == expected
}

type Count = Int where 0 <= it <= 30

test "any bits at all are read and reported as the stages say" (
  count: Count,
  slot_size: u8,
  code: Code,
  seed: Int,
) {
  var rng = random.new(seed)
  digits = List.filled_by(count, _ => random_digits(edit rng, slot_size % 80))
  for damaged_count in 0..=min(count, 3) {
    expect_staged_reading(digits, List.filled_by(damaged_count, _ => rng.below(count)), code)
  }
}

// Returns every way to fill some small slots.
fn every_filling(count: Size, slot_size: Size) -> List<List<Text>> {
  List.filled_by(1 << (count * slot_size), filling => {
    digits = filling.to_radix(2, count * slot_size)
    List.filled_by(count, i => Text(digits[i * slot_size..][..slot_size]))
  })
}

test "every filling of a few small slots is read and reported as the stages say" {
  (count, slot_size) = each((1, 4), (2, 4), (3, 3), (5, 2))
  code = each(Code.counted(1), Code.symbols, Code.by_index)
  for digits in every_filling(count, slot_size) {
    expect_staged_reading(digits, [], code)
    for first in 0..count {
      for second in first..count { expect_staged_reading(digits, [second, first], code) }
    }
  }
}

test "a function that changes its answer gets no item from it" {
  var calls = 0
  decoded = decode(slots_of(["1100", "1011"]), [], (index, edit reader) => {
    if index == 0 { calls += 1 }
    reader.skip(if index == 1 { 1 } else if calls == 1 { 5 } else { 4 })
  })

  expect decoded == [:unfinished(bits_of("1100011")), :intact(bits_of("1"))]
}

const nine_ones: Bits = bits_of("111111111")

test "a function that swaps the reader can't end an item past the bits that it was given" {
  decoded = decode(slots_of(["101", "011"]), [], (_, edit reader) => {
    reader = nine_ones.reader()
    reader.skip(9)
  })

  expect decoded == [:unfinished(bits_of("101")), :unfinished(bits_of("011"))]
}

test "an item that passes over a damaged slot is reported, though it took nothing from it" {
  // Item 0 fills its slot, finds slot 1 full, and ends in slot 2.
  expect decode_digits(["001", "010", "111"], [1], :counted(1)) == [
    :suspect(Suspect { bits: bits_of("00111"), trusted_size: 3 }),
    :suspect(Suspect { bits: bits_of("010"), trusted_size: 0 }),
    :intact(bits_of("1")),
  ]
}

test "a damaged slot has to exist" {
  index = each(-1, 2, Int.max_value())
  expect decode_digits(["1", "1"], [0, index], :counted(1)) fails NoSuchSlot { index }
}

test "a listed slot that doesn't exist is named in the failure" {
  var shown = ""
  _ = decode_digits(["1", "1", "1", "1", "1"], [5], :counted(1)) catch error { shown = "{error}" }
  expect shown == "slot 5 is listed as damaged, but there's no such slot"
}

// Checks what a user relies on against the items that were sent, with no use of the model.
fn expect_damage_contained(items: [Text], received: [Text], damaged: [Int], code: Code) {
  listed = decode_digits(received, damaged, code)
  unlisted = decode_digits(received, [], code)
  for index, item in items {
    match listed[index] {
      :intact(bits) => expect "{bits}" == item
      :suspect(suspect) => expect item.starts_with("{suspect.bits}"[..suspect.trusted_size])
      :unfinished(_) => expect false
    }

    expect listed[index].bits() == unlisted[index].bits()
    if item.size <= received[index].size and not damaged.has(index) {
      expect listed[index] == :intact(bits_of(item)) and unlisted[index] == listed[index]
    }
  }
}

test "damage spares the items that fit, and no wrong bit is passed off as right" (
  shape: List<Length>,
  code: Code,
  seed: Int,
) {
  var rng = random.new(seed)
  items = random_items(edit rng, shape, code)
  sent = encode(items.map(item => bits_of(item)))
  var received = sent.texts(), damaged = List<Int>()
  for _ in 0..min(items.size, 4) {
    slot = rng.below(items.size)
    damaged.push(slot)
    received[slot] = match rng.below(3) {
      0 => "0".repeat(sent.slot_size)
      1 => "1".repeat(sent.slot_size)
      else => random_digits(edit rng, sent.slot_size)
    }

    expect_damage_contained(items, received, damaged, code)
  }
}

test "every way to damage one slot of a few small items is contained" {
  for choice in 0..3.pow(5) {
    items = List.filled_by(5, i => Text(["1", "010", "0001101"][choice / 3.pow(i) % 3]))
    sent = encode(items.map(item => bits_of(item)))
    for slot in 0..5 {
      for filling in every_filling(1, sent.slot_size) {
        var received = sent.texts()
        received[slot] = filling[0]
        expect_damage_contained(items, received, [slot], :counted(1))
      }
    }
  }
}

// A lost packet's zeros look like the start of an Elias gamma code that's too wide for a number.
test "an item with an invalid code never ends, and spares the others" {
  slots = slots_of(["0".repeat(70) + "1".repeat(80), "1".repeat(150)])
  decoded = decode(slots, [], (_, edit reader) => { _ = reader.unsigned(reader.unary()) })
  expect decoded[0] is :unfinished(_) and decoded[1] == :intact(bits_of("1"))
}

test "a damaged width that's too wide to peek at spares the other items" {
  decoded = decode(slots_of(["11111111", "00000011"]), [0], (_, edit reader) => {
    width = reader.unsigned(7)
    _ = reader.peek(width)
    reader.skip(width)
  })

  expect decoded[0] is :suspect(_) and decoded[1] == :intact(bits_of("00000011"))
}

test "a symbol is looked up across the edges of a slot and of borrowed room" {
  // The 1101 in item 0 is cut after 11, which looks invalid until slot 1 lends its room. The end
  // symbol then starts in slot 1 and ends in slot 2.
  items = ["0000" + "1101" + "100", "100", "100"].map(item => bits_of(item))
  digits = encode(items).texts()
  expect digits == ["000011", "100011", "100000"]
  expect decode_digits(digits, [], :symbols) == items.map(item => Item.intact(item))
}

test "an item that the user's function calls invalid takes all the room that it reaches" {
  expect decode_digits(["11000", "10011", "01001"], [], :symbols) == [
    :unfinished(bits_of("11000" + "11" + "1")),
    :intact(bits_of("100")),
    :intact(bits_of("0100")),
  ]
}

test "an item in its own slot can't peek into the next" {
  var seen = List<Int>()
  _ = decode(slots_of(["101", "111"]), [], (_, edit reader) => seen.push(reader.peek(6)))
  expect seen.sorted() == [0b101_000, 0b111_000]
}

test "an empty item is suspect if its own slot is listed, and otherwise intact" {
  slot = each("", "101")
  expect decode_digits([slot, slot], [0], :fixed(0))
    == [:suspect(Suspect { bits: Bits.new(), trusted_size: 0 }), :intact(Bits.new())]
}
