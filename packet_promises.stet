// The words that the claims of `send` and `receive` are written in. None of this is compiled.
//
// A packet is lost if no good copy of it arrived. Its piece is then missing, until it's rebuilt or
// salvaged.
part of erec

// ## What was sent

// Some slots, the frame that they were sent as, and all of its pieces.
internal spec data Sending { slots: Slots, frame: Frame, pieces: Pieces }

// Whether the data pieces are the slots' bits and then zeros, and each repair piece is the
// exclusive-or of the rest of its group.
internal spec fn Sending.is_right(self) -> Bool {
  opaque

  @frame.slot_count == @slots.count
    and @frame.slot_size == @slots.slot_size
    and @pieces.count == @frame.packet_count()
    and @pieces.size == @frame.piece_size()
    and repair.are_balanced(@pieces, @frame.group_count())
    and every at in 0..8 * @frame.data_count() * @frame.piece_size() {
      digits_of_bytes(@pieces.bytes).get(at) == (@slots.digits().get(at) else false)
    }
}

// Whether this is one of its packets.
internal spec fn Sending.has(self, given: Packet) -> Bool {
  given.frame == @frame and every at, byte in given.piece { byte == @pieces.byte(given.number, at) }
}

// Whether these are all of its packets, in order.
internal spec fn Sending.gave(self, packets: [List<u8>]) -> Bool {
  @is_right() and packets.size == @frame.packet_count() and every number, bytes in packets {
    Packet.parse(bytes) is some(given) and given.number == number and @has(given)
  }
}

// Whether every arrival is one of its packets, a bad packet or another frame's, except that a good
// packet may hold a wrong piece if the rest of its group came as sent.
internal spec fn Sending.exposes_wrong_pieces(
  self,
  arrivals: [List<u8>],
  frame_number: Int,
) -> Bool {
  opaque

  @is_right() and every bytes in arrivals {
    if kept(bytes, frame_number) is some(given) {
      @has(given) or (given.frame == @frame and @has_rest_of_group(arrivals, given.number))
    }
  }
}

// Whether repair is on, and every other packet of this one's group arrived as it was sent.
internal spec fn Sending.has_rest_of_group(self, arrivals: [List<u8>], number: Int) -> Bool {
  opaque

  @frame.group_count() > 0 and every other in 0..@frame.packet_count() {
    if other != number and other % @frame.group_count() == number % @frame.group_count() {
      any bytes in arrivals {
        kept(bytes, @frame.number) is some(given) and given.number == other and @has(given)
      }
    }
  }
}

// ## When receiving fails

// The packet, unless it's bad or another frame's.
internal spec fn kept(bytes: List<u8>, frame_number: Int) -> Packet? {
  opaque

  claim if result is some(given) {
    given.frame.number == frame_number
      and given.number < given.frame.packet_count()
      and given.piece.size == given.frame.piece_size()
  }

  if bytes.size > 65_535 { return none }  // A proof's list could be too long to pass to code.
  given = try Packet.parse(bytes)
  if given.frame.number == frame_number { given } else { none }
}

// Whether a packet of just this frame, with all its sizes, arrived.
internal spec fn has_frame(arrivals: [List<u8>], frame_number: Int, frame: Frame) -> Bool {
  any bytes in arrivals {
    kept(bytes, frame_number) is some(given) and given.frame == frame
  }
}

internal spec fn has_conflict(arrivals: [List<u8>], frame_number: Int) -> Bool {
  any first in arrivals {
    any second in arrivals {
      kept(first, frame_number) is some(a)
        and kept(second, frame_number) is some(b)
        and (a.frame != b.frame or (a.number == b.number and a.piece != b.piece))
    }
  }
}

// ## Loss and repair

// Whether a good packet arrived with this number.
internal spec fn has_number(arrivals: [List<u8>], frame_number: Int, number: Int) -> Bool {
  any bytes in arrivals {
    kept(bytes, frame_number) is some(given) and given.number == number
  }
}

// For each of a frame's packets, whether no good copy of it arrived.
internal spec fn lost_packets(arrivals: [List<u8>], frame: Frame) -> [Bool] {
  opaque

  claim result.size == frame.packet_count()
  claim every number, lost in result { lost == not has_number(arrivals, frame.number, number) }

  range_list(0, frame.packet_count()).map(number => not has_number(arrivals, frame.number, number))
}

// For each of a frame's pieces, whether it was missing and can't be rebuilt.
internal spec fn still_missing(frame: Frame, was_missing: [Bool]) -> [Bool] {
  opaque

  claim result.size == was_missing.size
  claim every number, missing in result {
    missing
      == (was_missing[number] and not repair.can_rebuild(was_missing, frame.group_count(), number))
  }

  range_list(0, was_missing.size).map(
    number => was_missing[number]
      and not repair.can_rebuild(was_missing, frame.group_count(), number)
  )
}

// For each of a frame's pieces, whether the good packets neither hold nor rebuild it.
internal spec fn unrepaired(arrivals: [List<u8>], frame: Frame) -> [Bool] {
  still_missing(frame, lost_packets(arrivals, frame))
}

// ## Groups that disagree

// One byte of the piece in a good packet with this number, or 0 if none arrived. Unless there's a
// conflict, they all have the same piece.
internal spec fn good_byte(arrivals: [List<u8>], frame: Frame, number: Int, at: Int) -> u8 {
  opaque

  found = arrivals.find_where(
    bytes => kept(bytes, frame.number) is some(given) and given.number == number
  ) else return 0
  first = kept(arrivals[found], frame.number) else return 0
  first.piece.get(at) else 0
}

// The exclusive-or of one byte of each of a group's good pieces that come before `end`.
internal spec fn good_parity(
  arrivals: [List<u8>],
  frame: Frame,
  group: Int,
  at: Int,
  end: Int,
) -> u8 {
  if end <= 0 or frame.group_count() == 0 { return 0 }
  earlier = good_parity(arrivals, frame, group, at, end - 1)
  if (end - 1) % frame.group_count() != group { return earlier }
  earlier ^ good_byte(arrivals, frame, end - 1, at)
}

// Whether a good packet arrived for every number in this one's group, and its repair piece isn't
// the exclusive-or of its data pieces, so that of them all isn't zero.
internal spec fn group_disagrees(arrivals: [List<u8>], frame: Frame, number: Int) -> Bool {
  opaque

  if frame.group_count() == 0 { return false }
  group = number % frame.group_count()
  (every other, lost in lost_packets(arrivals, frame) {
    not lost or other % frame.group_count() != group
  })
    and any at in 0..frame.piece_size() {
      good_parity(arrivals, frame, group, at, frame.packet_count()) != 0
    }
}

// ## Salvage

internal spec fn has_scratched(arrivals: [List<u8>], frame: Frame, number: Int) -> Bool {
  any bytes in arrivals { frame.is_scratched(number, bytes) }
}

// For each of a frame's pieces, whether it's missing and no scratched packet shows its number.
internal spec fn unsalvaged(arrivals: [List<u8>], frame: Frame, is_missing: [Bool]) -> [Bool] {
  opaque

  claim result.size == is_missing.size
  claim every number, missing in result {
    missing == (is_missing[number] and not has_scratched(arrivals, frame, number))
  }

  range_list(0, is_missing.size)
    .map(number => is_missing[number] and not has_scratched(arrivals, frame, number))
}

// ## What receiving reports

// For each of a frame's pieces, whether its slots are listed as damaged. They are if the good
// packets neither hold nor rebuild it, or if its group disagrees.
internal spec fn listed_pieces(arrivals: [List<u8>], frame: Frame) -> [Bool] {
  opaque

  claim result.size == frame.packet_count()
  claim every number, listed in result {
    listed == (unrepaired(arrivals, frame)[number] or group_disagrees(arrivals, frame, number))
  }

  range_list(0, frame.packet_count())
    .map(number => unrepaired(arrivals, frame)[number] or group_disagrees(arrivals, frame, number))
}

// Whether a slot has a bit in any of the marked pieces.
internal spec fn has_bit_in(frame: Frame, is_marked: [Bool], slot: Int) -> Bool {
  opaque

  any at in slot * frame.slot_size..(slot + 1) * frame.slot_size {
    is_marked.get(at / 8 / frame.piece_size()) == true
  }
}

// Whether the list has only slots that exist, in ascending order and once each.
internal spec fn are_ascending_below(slots: [Int], count: Int) -> Bool {
  (every slot in slots { 0 <= slot < count })
    and every at in 1..slots.size { slots[at - 1] < slots[at] }
}

internal spec fn rebuildable_count(frame: Frame, is_missing: [Bool]) -> Int {
  range_list(0, frame.data_count())
    .count(number => repair.can_rebuild(is_missing, frame.group_count(), number))
}

internal spec fn missing_count(frame: Frame, is_missing: [Bool]) -> Int {
  require is_missing.size == frame.packet_count()

  is_missing[..frame.data_count()].count(missing => missing)
}

// Whether the sizes, the counts and the damaged list are just what these arrivals call for. The
// good packets alone decide the list, and only the counts depend on salvage.
internal spec fn Received.reports(self, frame: Frame, arrivals: [List<u8>], salvage: Bool) -> Bool {
  is_lost = lost_packets(arrivals, frame)
  is_missing = unrepaired(arrivals, frame)
  is_left = unsalvaged(arrivals, frame, is_missing)
  @slots.count == frame.slot_count
    and @slots.slot_size == frame.slot_size
    and (every slot in 0..frame.slot_count {
      @damaged.has(slot) == has_bit_in(frame, listed_pieces(arrivals, frame), slot)
    })
    and if salvage {
      @rebuilt == rebuildable_count(frame, is_lost) + rebuildable_count(frame, is_left)
        and @missing == missing_count(frame, still_missing(frame, is_left))
        and @salvaged == missing_count(frame, is_missing) - missing_count(frame, is_left)
    } else {
      @rebuilt == rebuildable_count(frame, is_lost)
        and @missing == missing_count(frame, is_missing)
        and @salvaged == 0
    }
}
