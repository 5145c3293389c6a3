// The words that the claims of `send` and `receive` are written in. None of this is compiled.
part of erec

// Some slots, the frame that they were sent as, and all of its pieces.
internal spec data Sending { slots: Slots, frame: Frame, pieces: Pieces }

// Whether the data pieces are the slots' bits and then zeros, and each repair piece is the
// exclusive-or of the rest of its group.
internal spec fn Sending.is_right(self) -> Bool {
  opaque

  @frame.slot_count == @slots.count
    and @frame.slot_size == @slots.slot_size
    and @pieces.count == @frame.packet_count()
    and @pieces.size == @frame.piece_size()
    and repair.are_balanced(@pieces, @frame.group_count())
    and every at in 0..8 * @frame.data_count() * @frame.piece_size() {
      digits_of_bytes(@pieces.bytes).get(at) == (@slots.digits().get(at) else false)
    }
}

internal spec fn Sending.has(self, given: Packet) -> Bool {
  given.frame == @frame and every at, byte in given.piece { byte == @pieces.byte(given.number, at) }
}

// Whether these are all of its packets, in order.
internal spec fn Sending.gave(self, packets: [List<u8>]) -> Bool {
  @is_right() and packets.size == @frame.packet_count() and every number, bytes in packets {
    Packet.parse(bytes) is some(given) and given.number == number and @has(given)
  }
}

// Whether the list has only slots that exist, in ascending order and once each.
internal spec fn are_ascending_below(slots: [Int], count: Int) -> Bool {
  (every slot in slots { 0 <= slot < count })
    and every at in 1..slots.size { slots[at - 1] < slots[at] }
}
