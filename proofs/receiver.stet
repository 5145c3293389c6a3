// What the steps of `receive` hand on to each other.
part of erec

spec fn fit_frame(arrived: Map<Int, [u8]>, frame: Frame) -> Bool {
  every number, piece in arrived {
    0 <= number < min(frame.packet_count(), 1 << 24) and piece.size == frame.piece_size()
  }
}

// Whether the map has just the pieces of the packets that remain, which are all of this frame.
spec fn are_gathered(
  arrivals: [List<u8>],
  frame_number: Int,
  frame: Frame?,
  arrived: Map<Int, [u8]>,
) -> Bool {
  (every bytes in arrivals {
    if kept(bytes, frame_number) is some(given) {
      frame == given.frame and arrived.get(given.number) == given.piece
    }
  })
    and every number, piece in arrived {
      any bytes in arrivals {
        kept(bytes, frame_number) is some(given) and given.number == number and given.piece == piece
      }
    }
}

spec fn absent_from(arrived: Map<Int, [u8]>, frame: Frame) -> [Bool] {
  range_list(0, frame.packet_count()).map(number => not arrived.has(number))
}

// Whether each piece that arrived is the one that was sent.
spec fn Sending.led_to(self, frame: Frame, arrived: Map<Int, [u8]>) -> Bool {
  @is_right() and @frame == frame and every number, piece in arrived {
    every at, byte in piece { byte == @pieces.byte(number, at) }
  }
}

proof fn missing_bit_counts(frame: Frame, is_missing: [Bool], slot: Int, at: Int) {
  require slot * frame.slot_size <= at < (slot + 1) * frame.slot_size
  require is_missing.get(at / 8 / frame.piece_size()) == true
  claim has_missing_bit(frame, is_missing, slot)
}

// A slot has a bit in each piece from that of its first bit to that of its last, and in no other.
proof fn slot_spans_its_pieces(frame: Frame, is_missing: [Bool], slot: Int, first: Int, last: Int) {
  require slot >= 0, frame.slot_size > 0, 0 <= first <= last < is_missing.size
  require first == slot * frame.slot_size / 8 / frame.piece_size()
  require last == ((slot + 1) * frame.slot_size - 1) / 8 / frame.piece_size()
  claim has_missing_bit(frame, is_missing, slot) == is_missing[first..last + 1].has(true)

  start = slot * frame.slot_size
  prove every at in start..start + frame.slot_size { first <= at / 8 / frame.piece_size() <= last }
  if is_missing[first..last + 1].find(true) is some(found) {
    at = max(start, 8 * frame.piece_size() * (first + found))
    missing_bit_counts(frame, is_missing, slot, at)
  }
}

proof fn unlisted_slots_are_as_sent(
  sending: Sending,
  pieces: Pieces,
  is_missing: [Bool],
  slots: Slots,
  slot: Int,
) {
  require sending.is_right(), repair.match_outside(pieces, sending.pieces, is_missing)
  require slots.count == sending.slots.count, slots.slot_size == sending.slots.slot_size
  require slots.digits().is_prefix_of(digits_of_bytes(pieces.bytes))
  require 0 <= slot < slots.count, not has_missing_bit(sending.frame, is_missing, slot)
  claim slots.slot_digits(slot) == sending.slots.slot_digits(slot)

  prove every at in slot * slots.slot_size..(slot + 1) * slots.slot_size {
    slots.digits()[at] == sending.slots.digits()[at]
  } by {
    byte_is_in_a_piece(pieces, at / 8)
    byte_is_in_a_piece(sending.pieces, at / 8)
  }
}
