// What the steps of `receive` hand on to each other.
part of erec

// ## Gathering the good packets

spec fn fit_frame(arrived: Map<Int, [u8]>, frame: Frame) -> Bool {
  every number, piece in arrived {
    0 <= number < min(frame.packet_count(), 1 << 24) and piece.size == frame.piece_size()
  }
}

// Whether the map has just the pieces of the packets that remain, which are all of this frame.
spec fn are_gathered(
  arrivals: [List<u8>],
  frame_number: Int,
  frame: Frame?,
  arrived: Map<Int, [u8]>,
) -> Bool {
  (every bytes in arrivals {
    if kept(bytes, frame_number) is some(given) {
      frame == given.frame and arrived.get(given.number) == given.piece
    }
  })
    and every number, piece in arrived {
      any bytes in arrivals {
        kept(bytes, frame_number) is some(given) and given.number == number and given.piece == piece
      }
    }
}

// Whether the map has just the good packets' numbers, and their bytes.
spec fn are_good_pieces(arrived: Map<Int, [u8]>, arrivals: [List<u8>], frame: Frame) -> Bool {
  (every number, lost in lost_packets(arrivals, frame) { lost == not arrived.has(number) })
    and every number, piece in arrived {
      every at, byte in piece { byte == good_byte(arrivals, frame, number, at) }
    }
}

proof fn gathered_pieces_are_good(arrivals: [List<u8>], frame: Frame, arrived: Map<Int, [u8]>) {
  require are_gathered(arrivals, frame.number, frame, arrived)
  claim are_good_pieces(arrived, arrivals, frame)
}

// ## Placing their pieces, and checking their groups

// Whether these are the good packets' pieces, with zeros in place of the missing ones.
spec fn are_placed(pieces: Pieces, is_missing: [Bool], arrivals: [List<u8>], frame: Frame) -> Bool {
  pieces.count == frame.packet_count()
    and pieces.size == frame.piece_size()
    and is_missing.size == pieces.count
    and every number in 0..pieces.count {
      every at in 0..pieces.size {
        pieces.byte(number, at)
          == if is_missing[number] { 0 } else { good_byte(arrivals, frame, number, at) }
      }
    }
}

proof fn same_bytes_give_good_parity(
  pieces: Pieces,
  arrivals: [List<u8>],
  frame: Frame,
  group: Int,
  at: Int,
  end: Int,
) {
  require frame.group_count() > 0
  require every number in 0..end {
    if number % frame.group_count() == group {
      pieces.byte(number, at) == good_byte(arrivals, frame, number, at)
    }
  }

  claim pieces.parity(frame.group_count(), group, at, end)
    == good_parity(arrivals, frame, group, at, end)

  if end > 0 {
    same_bytes_give_good_parity(pieces, arrivals, frame, group, at, end - 1)
  }
}

proof fn placed_pieces_show_disagreement(placed: Pieces, arrivals: [List<u8>], frame: Frame) {
  require are_placed(placed, lost_packets(arrivals, frame), arrivals, frame)
  claim every number in 0..placed.count {
    repair.group_disagrees(placed, lost_packets(arrivals, frame), frame.group_count(), number)
      == group_disagrees(arrivals, frame, number)
  }

  prove every group in 0..frame.group_count() {
    every at in 0..placed.size {
      placed.parity(frame.group_count(), group, at, placed.count)
        == good_parity(arrivals, frame, group, at, placed.count)
    }
  } by {
    same_bytes_give_good_parity(placed, arrivals, frame, group, at, placed.count)
  }
}

// ## Why unlisted pieces are as sent

// Whether a good packet arrived with this number, and has the piece that was sent.
spec fn Sending.delivered(self, arrivals: [List<u8>], number: Int) -> Bool {
  opaque

  lost_packets(arrivals, @frame).get(number) == false and every at in 0..@frame.piece_size() {
    good_byte(arrivals, @frame, number, at) == @pieces.byte(number, at)
  }
}

spec fn Sending.delivered_rest(self, arrivals: [List<u8>], number: Int) -> Bool {
  opaque

  @frame.group_count() > 0 and every other in 0..@frame.packet_count() {
    if other != number and other % @frame.group_count() == number % @frame.group_count() {
      @delivered(arrivals, other)
    }
  }
}

// Whether each piece that arrived is the one that was sent, or else all the rest of its group are.
spec fn Sending.led_to(self, frame: Frame, arrivals: [List<u8>]) -> Bool {
  opaque

  @is_right() and @frame == frame and every number, lost in lost_packets(arrivals, frame) {
    lost or @delivered(arrivals, number) or @delivered_rest(arrivals, number)
  }
}

proof fn wrong_pieces_are_alone(
  sending: Sending,
  arrivals: [List<u8>],
  frame: Frame,
  arrived: Map<Int, [u8]>,
) {
  require sending.exposes_wrong_pieces(arrivals, frame.number)
  require has_frame(arrivals, frame.number, frame),
    are_gathered(arrivals, frame.number, frame, arrived)
  claim sending.led_to(frame, arrivals)

  prove sending.frame == frame
  prove every bytes in arrivals {
    if kept(bytes, frame.number) is some(given) and sending.has(given) {
      sending.delivered(arrivals, given.number)
    }
  }

  prove every number: Int {
    if sending.has_rest_of_group(arrivals, number) { sending.delivered_rest(arrivals, number) }
  }
}

// If the rest of its group is as sent, a lost piece is rebuilt rightly and a wrong one makes the
// group disagree.
proof fn lone_error_shows(
  sending: Sending,
  arrivals: [List<u8>],
  placed: Pieces,
  number: Int,
  at: Int,
) {
  spec frame = sending.frame
  spec group_count = frame.group_count()

  require sending.is_right(), are_placed(placed, lost_packets(arrivals, frame), arrivals, frame)
  require 0 <= number < placed.count,
    0 <= at < placed.size,
    sending.delivered_rest(arrivals, number)

  claim group_count > 0
    and placed.byte(number, at) ^ placed.parity(group_count, number % group_count, at, placed.count)
      == sending.pieces.byte(number, at)
  claim lost_packets(arrivals, frame)[number]
    or placed.byte(number, at) == sending.pieces.byte(number, at)
    or repair.group_disagrees(placed, lost_packets(arrivals, frame), group_count, number)

  prove every other in 0..placed.count {
    if sending.delivered(arrivals, other) {
      not lost_packets(arrivals, frame)[other]
        and placed.byte(other, at) == sending.pieces.byte(other, at)
    }
  }

  repair.lone_error_is_the_parity(placed, sending.pieces, group_count, number, at)
}

proof fn unlisted_pieces_are_as_sent(
  sending: Sending,
  arrivals: [List<u8>],
  placed: Pieces,
  repaired: Pieces,
) {
  spec frame = sending.frame
  spec is_lost = lost_packets(arrivals, frame)
  spec is_listed = listed_pieces(arrivals, frame)

  require sending.led_to(frame, arrivals), are_placed(placed, is_lost, arrivals, frame)
  require repair.are_rebuilt_from(repaired, placed, is_lost, frame.group_count())

  claim repair.match_outside(repaired, sending.pieces, is_listed)

  placed_pieces_show_disagreement(placed, arrivals, frame)
  prove every number in 0..placed.count {
    every at in 0..placed.size {
      if not is_listed[number] { repaired.byte(number, at) == sending.pieces.byte(number, at) }
    }
  } by {
    if not sending.delivered(arrivals, number) {
      lone_error_shows(sending, arrivals, placed, number, at)
    }
  }
}

// ## From pieces to slots

spec fn Assembly.fits(self, frame: Frame) -> Bool {
  @pieces.count == frame.packet_count()
    and @pieces.size == frame.piece_size()
    and @is_missing.size == @pieces.count
    and @is_listed.size == @pieces.count
}

// Whether every piece that isn't listed is the one that was sent.
spec fn Assembly.is_true_to(self, sending: Sending) -> Bool {
  repair.match_outside(@pieces, sending.pieces, @is_listed)
}

proof fn listed_bit_counts(frame: Frame, is_listed: [Bool], slot: Int, at: Int) {
  require slot * frame.slot_size <= at < (slot + 1) * frame.slot_size
  require is_listed.get(at / 8 / frame.piece_size()) == true
  claim has_bit_in(frame, is_listed, slot)
}

// A slot has a bit in each piece from that of its first bit to that of its last, and in no other.
proof fn slot_spans_its_pieces(frame: Frame, is_listed: [Bool], slot: Int, first: Int, last: Int) {
  require slot >= 0, frame.slot_size > 0, 0 <= first <= last < is_listed.size
  require first == slot * frame.slot_size / 8 / frame.piece_size()
  require last == ((slot + 1) * frame.slot_size - 1) / 8 / frame.piece_size()
  claim has_bit_in(frame, is_listed, slot) == is_listed[first..last + 1].has(true)

  start = slot * frame.slot_size
  prove every at in start..start + frame.slot_size { first <= at / 8 / frame.piece_size() <= last }
  if is_listed[first..last + 1].find(true) is some(found) {
    at = max(start, 8 * frame.piece_size() * (first + found))
    listed_bit_counts(frame, is_listed, slot, at)
  }
}

proof fn unlisted_slots_are_as_sent(sending: Sending, assembly: Assembly, received: Received) {
  spec slots = received.slots

  require sending.is_right(), assembly.is_true_to(sending)
  require slots.count == sending.slots.count, slots.slot_size == sending.slots.slot_size
  require slots.digits().is_prefix_of(digits_of_bytes(assembly.pieces.bytes))
  require every slot in 0..slots.count {
    received.damaged.has(slot) == has_bit_in(sending.frame, assembly.is_listed, slot)
  }

  claim slots.match_outside(sending.slots, received.damaged)

  prove every slot in 0..slots.count {
    if not received.damaged.has(slot) { slots.slot_digits(slot) == sending.slots.slot_digits(slot) }
  } by {
    prove every at in slot * slots.slot_size..(slot + 1) * slots.slot_size {
      slots.digits()[at] == sending.slots.digits()[at]
    } by {
      byte_is_in_a_piece(assembly.pieces, at / 8)
      byte_is_in_a_piece(sending.pieces, at / 8)
    }
  }
}

// ## Why packets from one sending never disagree

// Whether every arrival is one of its packets, a bad packet or another frame's.
internal spec fn Sending.explains(self, arrivals: [List<u8>], frame_number: Int) -> Bool {
  @is_right() and every bytes in arrivals {
    if kept(bytes, frame_number) is some(given) { @has(given) }
  }
}

// So a slot is listed only for a piece that the good packets neither hold nor rebuild.
internal proof fn one_sending_never_disagrees(sending: Sending, arrivals: [List<u8>]) {
  spec frame = sending.frame

  require sending.explains(arrivals, frame.number)

  claim every number in 0..frame.packet_count() { not group_disagrees(arrivals, frame, number) }

  if frame.group_count() == 0 { return }

  prove every group in 0..frame.group_count() {
    every at in 0..frame.piece_size() {
      if every other, lost in lost_packets(arrivals, frame) {
        not lost or other % frame.group_count() != group
      } {
        good_parity(arrivals, frame, group, at, frame.packet_count()) == 0
      }
    }
  } by {
    same_bytes_give_good_parity(sending.pieces, arrivals, frame, group, at, frame.packet_count())
  }
}
