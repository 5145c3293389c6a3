// The words that the claims of `send` and `receive` are written in. None of this is compiled.
part of erec

// Some slots, the frame that they were sent as, and all of its pieces.
internal spec data Sending { slots: Slots, frame: Frame, pieces: Pieces }

// Whether the data pieces are the slots' bits and then zeros, and each repair piece is the
// exclusive-or of the rest of its group.
internal spec fn Sending.is_right(self) -> Bool {
  opaque

  @frame.slot_count == @slots.count
    and @frame.slot_size == @slots.slot_size
    and @pieces.count == @frame.packet_count()
    and @pieces.size == @frame.piece_size()
    and repair.are_balanced(@pieces, @frame.group_count())
    and every at in 0..8 * @frame.data_count() * @frame.piece_size() {
      digits_of_bytes(@pieces.bytes).get(at) == (@slots.digits().get(at) else false)
    }
}

internal spec fn Sending.has(self, given: Packet) -> Bool {
  given.frame == @frame and every at, byte in given.piece { byte == @pieces.byte(given.number, at) }
}

// Whether these are all of its packets, in order.
internal spec fn Sending.gave(self, packets: [List<u8>]) -> Bool {
  @is_right() and packets.size == @frame.packet_count() and every number, bytes in packets {
    Packet.parse(bytes) is some(given) and given.number == number and @has(given)
  }
}

// Whether the list has only slots that exist, in ascending order and once each.
internal spec fn are_ascending_below(slots: [Int], count: Int) -> Bool {
  (every slot in slots { 0 <= slot < count })
    and every at in 1..slots.size { slots[at - 1] < slots[at] }
}

// The packet, unless it's bad or another frame's.
internal spec fn kept(bytes: List<u8>, frame_number: Int) -> Packet? {
  opaque

  claim if result is some(given) {
    given.frame.number == frame_number
      and given.number < given.frame.packet_count()
      and given.piece.size == given.frame.piece_size()
  }

  if bytes.size > 65_535 { return none }  // A proof's list could be too long to pass to code.
  given = try Packet.parse(bytes)
  if given.frame.number == frame_number { given } else { none }
}

// Whether a packet of just this frame, with all its sizes, arrived.
internal spec fn has_frame(arrivals: [List<u8>], frame_number: Int, frame: Frame) -> Bool {
  any bytes in arrivals {
    kept(bytes, frame_number) is some(given) and given.frame == frame
  }
}

internal spec fn has_conflict(arrivals: [List<u8>], frame_number: Int) -> Bool {
  any first in arrivals {
    any second in arrivals {
      kept(first, frame_number) is some(a)
        and kept(second, frame_number) is some(b)
        and (a.frame != b.frame or (a.number == b.number and a.piece != b.piece))
    }
  }
}
