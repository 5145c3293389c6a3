// What the tests of packets share. Their slow model is kept apart, in packet_model.tests.
import random
import ./erec { Bits, Item, Received, Slots, receive, send }
import ./packet_model { Header, Outcome, hex, with_checksum }

// ## Five words, which the worked cases use

pub fn write_word(word: Str) -> Bits {
  var bits = Bits.new()
  bits.put(word.size, 4)
  for letter in word.bytes { bits.put(letter, 8) }
  bits
}

pub fn decode_words(received: Received) -> List<Item> {
  erec.decode(
    received.slots,
    received.damaged,
    (_, edit reader) => reader.skip(8 * reader.unsigned(4)),
  )
}

pub fn five_words() -> List<Bits> {
  ["a", "heron", "ate", "my", "sandwich"].map(word => write_word(word))
}

pub fn five_slots() -> Slots { erec.encode(five_words()) }

// Returns slots of the same sizes as those, from their bytes in hex.
pub fn five_slots_from(digits: Str) -> Slots { Slots.of_bytes(hex(digits), 5, 35) }

pub fn five_packets() -> List<List<u8>> { send(five_slots(), 7, 24, 2) }

pub fn good(numbers: [Int]) -> List<List<u8>> { numbers.map(number => five_packets()[number]) }

pub fn scratched(number: Int, bit: Int) -> List<u8> { flipped(five_packets()[number], [bit]) }

// A packet that's left over from an older frame with the same number and sizes.
pub fn old_packet(number: Int) -> List<u8> {
  slots = erec.encode(["a", "tiger", "bit", "my", "trousers"].map(word => write_word(word)))
  send(slots, 7, 24, 2)[number]
}

// ## Frames of any shape

pub type Count = Int where 0 <= it <= 20
pub type SlotSize = Int where 0 <= it <= 70
pub type PieceSize = Int where 1 <= it <= 20
pub type GroupSize = Int where 0 <= it <= 6

pub data Shape {
  frame: u16,
  count: Count,
  slot_size: SlotSize,
  piece_size: PieceSize,
  group_size: GroupSize,
}

pub fn Shape.header(self) -> Header {
  Header { frame: @frame, count: @count, slot_size: @slot_size, group_size: @group_size }
}

pub fn random_bytes(edit rng: random.Rng, size: Size) -> List<u8> {
  List.filled_by(size, _ => u8(rng.below(256)))
}

pub fn Shape.random_slots(self, edit rng: random.Rng) -> Slots {
  Slots.of_bytes(random_bytes(edit rng, (@count * @slot_size).ceil_div(8)), @count, @slot_size)
}

pub fn Shape.packets_of(self, slots: Slots) -> List<List<u8>> {
  send(slots, @frame, @piece_size + 16, @group_size)
}

// ## Damage

// A packet's bits are numbered from 0, starting at the highest bit of its first byte.
pub fn flipped(packet: [u8], bits: [Int]) -> List<u8> {
  var bytes = copy packet
  for bit in bits { bytes[bit / 8] ^= u8(0x80) >> (bit % 8) }
  bytes
}

pub const first_piece_bit = 96

// Flips these bits of a packet, and makes its checksum right.
pub fn forged(packet: [u8], bits: [Int]) -> List<u8> {
  with_checksum(flipped(packet[..packet.size - 4], bits))
}

// ## Answers

pub fn whole(slots: Slots, rebuilt: Size) -> Received {
  Received { slots, damaged: [], rebuilt, missing: 0 }
}

// Puts an answer in the model's terms.
pub fn outcome_of(received: Received) -> Outcome {
  Received { slots, damaged, rebuilt, missing, salvaged } = received
  Outcome { bytes: slots.to_bytes(), damaged, rebuilt, missing, salvaged }
}

// This is what a user relies on, with no use of the model.
pub fn expect_unlisted_as_sent(received: Received, sent: Slots) {
  Received { slots, damaged, .. } = received
  expect slots.count == sent.count and slots.slot_size == sent.slot_size
  for slot in 0..sent.count {
    expect damaged.has(slot) or slots.slot(slot) == sent.slot(slot)
  }
}
