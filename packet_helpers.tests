// What the tests of packets share. Their slow model is kept apart, in packet_model.tests.
import random
import ./erec { Bits, Item, Received, Slots, receive, send }
import ./packet_model { Header, Outcome, hex, with_checksum }

// ## Five words, which the worked cases use

pub fn write_word(word: Str) -> Bits {
  var bits = Bits.new()
  bits.put(word.size, 4)
  for letter in word.bytes { bits.put(letter, 8) }
  bits
}

pub fn decode_words(received: Received) -> List<Item> {
  erec.decode(
    received.slots,
    received.damaged,
    (_, edit reader) => reader.skip(8 * reader.unsigned(4)),
  )
}

pub fn five_words() -> List<Bits> {
  ["a", "heron", "ate", "my", "sandwich"].map(word => write_word(word))
}

pub fn five_slots() -> Slots { erec.encode(five_words()) }

// The words take 172 bits, so they make 5 slots of 35 bits, which take 22 bytes.
pub const five_header = Header { frame: 7, count: 5, slot_size: 35, group_size: 2 }
pub const five_byte_count = 22

// Returns slots of those sizes, from their bytes in hex.
pub fn five_slots_from(digits: Str) -> Slots {
  Slots.of_bytes(hex(digits), five_header.count, five_header.slot_size)
}

// By default a piece is 8 bytes, so packets 0 to 2 hold the data, and 3 and 4 are for repair.
// Packets 0, 2 and 4 are one group, and 1 and 3 are the other.
pub fn five_packets(
  frame_number: Int = five_header.frame,
  packet_size: Int = 24,
  group_size: Int = five_header.group_size,
  slots: Slots = five_slots(),
) -> List<List<u8>> {
  send(slots, frame_number, packet_size, group_size)
}

// By default this asks for the five words' frame, with limits that it only just fits.
pub fn receive_five(
  arrivals: [List<u8>],
  salvage: Bool = false,
  frame_number: Int = five_header.frame,
  max_slots: Int = five_header.count,
  max_bytes: Int = five_byte_count,
) -> Received {
  receive(arrivals, frame_number, max_slots, max_bytes, salvage)
}

pub fn good(numbers: [Int]) -> List<List<u8>> { numbers.map(number => five_packets()[number]) }

pub fn scratched(number: Int, bit: Int) -> List<u8> { flipped(five_packets()[number], [bit]) }

// A packet that's left over from an older frame with the same number and sizes.
pub fn old_packet(number: Int) -> List<u8> {
  slots = erec.encode(["a", "tiger", "bit", "my", "trousers"].map(word => write_word(word)))
  five_packets(slots: slots)[number]
}

// ## Frames of any shape

pub type Count = Int where 0 <= it <= 20
pub type SlotSize = Int where 0 <= it <= 70
pub type PieceSize = Int where 1 <= it <= 20
pub type GroupSize = Int where 0 <= it <= 6

pub data Shape {
  frame: u16,
  count: Count,
  slot_size: SlotSize,
  piece_size: PieceSize,
  group_size: GroupSize,
}

pub fn Shape.header(self) -> Header {
  Header { frame: @frame, count: @count, slot_size: @slot_size, group_size: @group_size }
}

pub fn random_bytes(edit rng: random.Rng, size: Size) -> List<u8> {
  List.filled_by(size, _ => u8(rng.below(256)))
}

pub fn Shape.random_slots(self, edit rng: random.Rng) -> Slots {
  Slots.of_bytes(random_bytes(edit rng, (@count * @slot_size).ceil_div(8)), @count, @slot_size)
}

pub fn Shape.packets_of(self, slots: Slots) -> List<List<u8>> {
  send(slots, @frame, @piece_size + 16, @group_size)
}

// ## Damage

// A packet's bits are numbered from 0, starting at the highest bit of its first byte.
pub fn flipped(packet: [u8], bits: [Int]) -> List<u8> {
  var bytes = copy packet
  for bit in bits { bytes[bit / 8] ^= u8(0x80) >> (bit % 8) }
  bytes
}

// A packet's piece comes after its header of 96 bits.
pub fn Shape.random_piece_bit(self, edit rng: random.Rng) -> Int { 96 + rng.below(8 * @piece_size) }

// Flips these bits of a packet, and makes its checksum right.
pub fn forged(packet: [u8], bits: [Int]) -> List<u8> {
  with_checksum(flipped(packet[..packet.size - 4], bits))
}

// What the link does to one packet. A forged or a scratched one has a bit of its piece flipped.
pub type Fate = right | forged | scratched | lost

// What arrives, in the order that it was sent, and the numbers of the good packets in it.
pub data Mix { arrivals: List<List<u8>> = [], good_numbers: List<Int> = [] }

// Returns every way to give each packet one of these fates that leaves a good packet. The forgeries
// of one mix all flip the same bit, so two in one group cancel out.
pub fn Shape.every_mix(self, sent: Slots, fates: [Fate], edit rng: random.Rng) -> List<Mix> {
  packets = @packets_of(sent)
  var mixes = List<Mix>()
  for choice in 0..fates.size.pow(packets.size) {
    var mix = Mix {}
    forged_bit = @random_piece_bit(edit rng)
    for number, packet in packets {
      fate = fates[choice / fates.size.pow(number) % fates.size]
      match fate {
        :right => mix.arrivals.push(packet)
        :forged => mix.arrivals.push(forged(packet, [forged_bit]))
        :scratched => mix.arrivals.push(flipped(packet, [@random_piece_bit(edit rng)]))
        :lost => {}
      }

      if fate is :right | :forged { mix.good_numbers.push(number) }
    }

    if not mix.good_numbers.is_empty() { mixes.push(mix) }
  }

  mixes
}

test "only the mixes with no good packet are left out" {
  three_packets = Shape { frame: 7, count: 1, slot_size: 24, piece_size: 2, group_size: 2 }
  var rng = random.new(1)
  sent = three_packets.random_slots(edit rng)
  expect three_packets.every_mix(sent, Fate.all, edit rng).size == 4.pow(3) - 2.pow(3)
}

// ## Answers

pub fn whole(slots: Slots, rebuilt: Size) -> Received {
  Received { slots, damaged: [], rebuilt, missing: 0 }
}

// Puts an answer in the model's terms.
pub fn outcome_of(received: Received) -> Outcome {
  Received { slots, damaged, rebuilt, missing, salvaged } = received
  Outcome { bytes: slots.to_bytes(), damaged, rebuilt, missing, salvaged }
}

// This is what a user relies on, with no use of the model.
pub fn expect_unlisted_as_sent(received: Received, sent: Slots) {
  Received { slots, damaged, .. } = received
  expect slots.count == sent.count and slots.slot_size == sent.slot_size
  for slot in 0..sent.count {
    expect damaged.has(slot) or slots.slot(slot) == sent.slot(slot)
  }
}
