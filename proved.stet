// The rules that take several calls to state. This file is only here for its proofs.
part proofs/link

import crc
import ./bit_string
import ./erec { Bits, Item, ReadError, Reader, ReceiveError, Received, Sending, Slots }
import ./packet { Frame }
import ./pieces { Pieces }

// ## Bits, slots and readers

pub proof fn bits_survive_as_bytes(bits: Bits) {
  claim Bits.of_bytes(bits.to_bytes(), bits.size) == bits

  if Bits.of_bytes(bits.to_bytes(), bits.size) is some(restored) {
    bit_string.equal_digits_are_equal_bits(restored, bits)
  }
}

pub proof fn slots_survive_as_bytes(slots: Slots) {
  claim Slots.of_bytes(slots.to_bytes(), slots.count, slots.slot_size) == slots

  erec.equal_digits_are_equal_slots(
    Slots.of_bytes(slots.to_bytes(), slots.count, slots.slot_size),
    slots,
  )
}

// Damage can put any number in an item, so each read has to accept any. A read's own `never panics`
// doesn't say that, since it leaves out the numbers that its parameter's type or a `require`
// refuses.
pub fn read_with_any_number(edit reader: Reader, number: Int) fails ReadError {
  claim never panics

  _ = reader.peek(number) catch _ { 0 }
  _ = reader.unsigned(number) catch _ { 0 }
  reader.skip(number)
}

// ## Encoding and decoding

// The claims of `encode` are about calls that return. This shows that it does, unless the bits and
// their padding, which is less than a bit for each item, would be too many to count.
pub fn encode_anything(items: [Bits]) -> Slots {
  proved require Size.of(items.sum(item => item.size) + items.size) is not none
  claim never panics
  claim terminates

  erec.encode(items)
}

// Stet proves `decode` only for the functions that it's given. All that `decode` learns from a
// `read_item` is whether it failed and where it stopped, so this port stands for any of them. The
// prover knows nothing of its answers, which needn't even agree from one call to the next.
pub port AnyAnswers {
  item_size(index: Size, reader: Reader) -> Int fails ReadError
}

fn read_anything(index: Size, edit reader: Reader) fails ReadError {
  reader.skip(AnyAnswers.item_size(index, reader))
}

// The claims of `decode` ask that `item_size` gave right answers. So if it ignored or garbled what
// `read_item` said, they'd all be true and say nothing. This shows that it passes the question and
// the answer on as they are.
pub fn measure_anything(index: Size, reader: Reader) -> Size? {
  require reader.position() == 0
  claim AnyAnswers.item_size.calls.size == 1
  claim before AnyAnswers.item_size(asked, shown) {
    asked == index and shown.rest() == reader.rest()
  }

  claim if AnyAnswers.item_size failed _ { result is none }
  claim every AnyAnswers.item_size(_, _) returned size {
    result == if size <= reader.rest().size { Size.of(size) } else { none }
  }

  erec.item_size(index, reader, read_anything)
}

// No bits, and no answers, make the decoder crash, hang or give up on an item.
pub fn decode_anything(slots: Slots, damaged: [Int]) -> List<Item> fails erec.NoSuchSlot {
  claim never panics
  claim terminates
  claim fails == damaged.any(index => index < 0 or index >= slots.count)
  claim if succeeds { result.size == slots.count }
  claim before erec.item_size(_, given, _) { given.position() == 0 }
  claim AnyAnswers.item_size.calls.size == erec.item_size.calls.size  // It asks nobody else.

  erec.decode(slots, damaged, read_anything)
}

// Undamaged data decodes exactly, by way of bytes, if the answers were right.
pub fn round_trip(items: [Bits]) -> List<Item> fails erec.WrongSize | erec.NoSuchSlot {
  claim succeeds and result.size == items.size
  claim if succeeds and every index, item in items { erec.answers_fit(item, index) } {
    every index, item in items { result[index] == :intact(item) }
  }

  sent = erec.encode(items)
  received = Slots.of_bytes(sent.to_bytes(), sent.count, sent.slot_size)
  found = erec.decode(received, [], read_anything)
  prove received.match_outside(sent, [])
  prove every index, item in items {
    (found[index].bits() == item) == (found[index].bits().digits() == item.digits())
  } by {
    bit_string.equal_digits_are_equal_bits(found[index].bits(), item)
  }

  found
}

// Some zeros, a 1, and then as many bits of any kind, as in an Elias gamma code.
spec fn is_gamma(digits: [Bool]) -> Bool {
  digits.find(true) is some(zeros) and digits.size == 2 * zeros + 1
}

// The claims would say nothing if no `read_item` could give the answers that they ask for. This
// shows that the usual one for a real code gives them, whatever bits it's shown.
pub fn measure_gamma(index: Size, reader: Reader) -> Size? {
  claim every item: Bits {
    if is_gamma(item.digits()) and reader.position() == 0 {
      erec.is_right_size(result, reader.rest(), item.digits())
    }
  }

  erec.item_size(index, reader, (_, edit code) => code.skip(code.unary()))
}

// ## Sending and receiving

// Whether `send` gives these packets for the slots, with the frame's settings.
fn are_sent(packets: [List<u8>], slots: Slots, frame: Frame) -> Bool {
  sent = erec.send(slots, frame.number, frame.packet_size, frame.group_size) catch _ {
    return false
  }

  frame.slot_count == slots.count and frame.slot_size == slots.slot_size and sent == packets
}

// The link may lose, repeat and reorder the packets, and add bad ones and other frames' ones.
// The bad ones may be scratched in any way.
pub fn receive_after_any_loss(
  slots: Slots,
  frame: Frame,
  packets: [List<u8>],
  arrivals: [List<u8>],
  max_slots: Int,
  max_bytes: Int,
  salvage: Bool,
) -> Received fails ReceiveError {
  proved require are_sent(packets, slots, frame)
  proved require every bytes in arrivals {
    packets.has(bytes) or erec.frame_number_of(bytes) != frame.number
  }

  proved require slots.count <= max_slots, slots.count * slots.slot_size <= 8 * max_bytes

  // Any one packet is enough, and every slot that isn't listed is exactly as sent.
  claim if any bytes in packets { arrivals.has(bytes) } { succeeds }
  claim if succeeds { result.slots.match_outside(slots, result.damaged) }

  // No group disagrees, so a slot is listed only for a piece that's lost and can't be rebuilt.
  claim if succeeds {
    every slot in 0..slots.count {
      result.damaged.has(slot) == erec.has_bit_in(frame, erec.unrepaired(arrivals, frame), slot)
    }
  }

  // With repair on, it costs nothing to lose one packet from each group.
  claim if frame.group_size > 0 and loses_one_per_group(packets, arrivals, frame.group_count()) {
    succeeds
      and result.slots == slots
      and result.damaged.is_empty()
      and result.missing == 0
      and result.salvaged == 0
  }

  proof only_sent_packets_remain(slots, frame, packets, arrivals)
  proof only_unrepaired_pieces_are_listed(slots, frame, arrivals)
  proof one_loss_per_group_is_repaired(frame, packets, arrivals)
  received = erec.receive(arrivals, frame.number, max_slots, max_bytes, salvage)
  prove if received.damaged.first() is some(slot) {
    slot < slots.count and erec.has_bit_in(frame, erec.unrepaired(arrivals, frame), slot)
  }

  proof matching_slots_are_equal(received.slots, slots)
  received
}

// Whether no group loses more than one packet.
spec fn loses_one_per_group(packets: [List<u8>], arrivals: [List<u8>], group_count: Int) -> Bool {
  group_count > 0 and every a, first in packets {
    every b, second in packets {
      if not arrivals.has(first)
          and not arrivals.has(second)
          and a % group_count == b % group_count {
        a == b
      }
    }
  }
}

// So losing any R packets in a row costs nothing either.
pub proof fn burst_loses_one_per_group(
  packets: [List<u8>],
  arrivals: [List<u8>],
  group_count: Int,
  first: Int,
) {
  require group_count > 0
  require every number, bytes in packets {
    arrivals.has(bytes) or first <= number < first + group_count
  }

  claim loses_one_per_group(packets, arrivals, group_count)
}

// ## Sorting arrivals by frame

// With salvage on, a packet has the frame number that it would have if its checksum were right.
pub proof fn salvage_ignores_just_the_checksum(bytes: [u8], mended: [u8]) {
  spec end = bytes.size - 4

  require end >= 0, mended.size == bytes.size, mended[..end] == bytes[..end]
  require mended.be32(end) == crc.crc32_of(0, mended[..end])

  claim erec.frame_number_of(bytes, salvage: true) == erec.frame_number_of(mended)
}

// Sorting gives each frame all of its good and scratched packets, so none needs any other arrival.
pub proof fn sorting_keeps_a_frames_packets(bytes: List<u8>, frame: Frame, number: Int) {
  require erec.kept(bytes, frame.number) is not none or frame.is_scratched(number, bytes)
  claim erec.frame_number_of(bytes, salvage: true) == frame.number
}
