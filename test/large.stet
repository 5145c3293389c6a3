// Runs a million items through the built package, in shapes that would take hours if the work grew
// with the square of their number, and prints how long each took.
import random
import ../erec { Bits, Item, ReadError, Reader, Slots }

const count = 1_000_000

// This is about a hundred times what a decode takes, so only a change in its growth should exceed
// it.
const time_limit = 20s

data Mismatch { shape: Text }
data TooSlow { shape: Text, ms: Int }

// Each item is its payload's size in 32 bits, or in 8 if it's small, and then the payload.
fn make_item(edit rng: random.Rng, payload_size: Size) -> Bits {
  var bits = Bits.new()
  bits.put(min(payload_size, 255), 8)
  if payload_size >= 255 { bits.put(payload_size, 32) }
  for done in 0..payload_size by 32 {
    width = min(32, payload_size - done)
    bits.put(rng.below(1 << width), width)
  }

  bits
}

fn skip_item(edit reader: Reader) {
  short_size = reader.unsigned(8)
  reader.skip(if short_size < 255 { short_size } else { reader.unsigned(32) })
}

fn is_right(decoded: Item, sent: Bits) -> Bool {
  match decoded {
    :intact(bits) => bits == sent
    :suspect(suspect) =>
      suspect.bits.slice(0, suspect.trusted_size) == sent.slice(0, suspect.trusted_size)
    :unfinished(_) => false
  }
}

fn try_shape(shape: Str, payload_sizes: [Int]) {
  var rng = random.new(1)
  items = payload_sizes.map(size => make_item(edit rng, size))
  started = Clock.monotonic()
  slots = erec.encode(items)
  encoded = Clock.monotonic()
  decoded = erec.decode(slots, [], (_, edit reader) => skip_item(edit reader))
  finished = Clock.monotonic()
  if decoded != items.map(item => Item.intact(item)) { fail Mismatch { shape } }

  // This inverts the first bit of a slot, which is part of its item's size.
  damaged = count / 2
  first_bit = damaged * slots.slot_size
  var bytes = slots.to_bytes()
  bytes[first_bit / 8] ^= u8(0x80) >> (first_bit % 8)
  received = Slots.of_bytes(bytes, count, slots.slot_size)
  after_damage = erec.decode(received, [damaged], (_, edit reader) => skip_item(edit reader))
  for index, item in items {
    if not is_right(after_damage[index], item) { fail Mismatch { shape } }
  }

  suspects = after_damage.count(item => item is :suspect(_))
  Console.print(
    "{shape}: {bytes.size} bytes, encoded in {(encoded - started).ms()} ms, decoded in "
      + "{(finished - encoded).ms()} ms, {suspects} suspect after one bad slot"
  )
}

// In these slots every item claims to be longer than all of them together.
fn try_endless_items() {
  slots = Slots.of_bytes(List.filled(8 * count, u8(0xff)), count, 64)
  decoded = erec.decode(slots, [], (_, edit reader) => skip_item(edit reader))
  if not decoded.all(item => item is :unfinished(_)) { fail Mismatch { shape: "endless" } }
}

// These items are a unary count and that many pairs of bits. So a slot of zeros never ends its
// item, which goes on to read all the spare room.
fn make_unary_item(edit rng: random.Rng) -> Bits {
  pairs = rng.below(30)
  var bits = Bits.new()
  bits.put(1, pairs + 1)
  bits.put(rng.below(1 << (2 * pairs)), 2 * pairs)
  bits
}

const slots_in_packet = 200

// Puts zeros in place of some of the packets, and lists all of their slots.
fn try_lost_packets(code: Str, items: [Bits], read_item: fn(Size, edit Reader) fails ReadError) {
  sent = erec.encode(items)
  packet_size = slots_in_packet * sent.slot_size / 8
  var rng = random.new(3)
  for percent in [10, 50, 99, 100] {
    shape = "{code}, {percent}% of packets lost"
    is_lost = List.filled_by(count / slots_in_packet, _ => rng.below(100) < percent)
    var bytes = sent.to_bytes(), damaged = List<Int>()
    for packet in 0..is_lost.size {
      if not is_lost[packet] { continue }
      bytes[packet * packet_size..][..packet_size].fill(0)
      for slot in 0..slots_in_packet { damaged.push(packet * slots_in_packet + slot) }
    }

    received = Slots.of_bytes(bytes, count, sent.slot_size)
    started = Clock.monotonic()
    decoded = erec.decode(received, damaged, read_item)
    taken = Clock.monotonic() - started
    if taken > time_limit { fail TooSlow { shape, ms: taken.ms() } }
    for index, item in items {
      is_spared = item.size <= sent.slot_size and not is_lost[index / slots_in_packet]
      if is_spared and decoded[index] is not :intact(_) { fail Mismatch { shape } }
      if not is_right(decoded[index], item) { fail Mismatch { shape } }
    }

    suspects = decoded.count(item => item is :suspect(_))
    Console.print("{shape}: decoded in {taken.ms()} ms, {damaged.size} listed, {suspects} suspect")
  }
}

fn main() {
  var rng = random.new(2)
  try_shape("random sizes", List.filled_by(count, _ => rng.below(80)))
  try_shape("larger items", List.filled_by(count, _ => rng.below(1000)))
  try_shape("long half, short half", List.filled_by(count, i => if i < count / 2 { 80 } else { 0 }))
  try_shape("one giant", List.filled_by(count, i => if i == 7 { 40 * count } else { 0 }))
  try_endless_items()

  // Zeros end these items early, so the spare room piles up.
  sized = List.filled_by(count, i => make_item(edit rng, i * i % 83))
  try_lost_packets("sized", sized, (_, edit reader) => skip_item(edit reader))
  unary = List.filled_by(count, _ => make_unary_item(edit rng))
  try_lost_packets("unary", unary, (_, edit reader) => reader.skip(2 * reader.unary()))
}
