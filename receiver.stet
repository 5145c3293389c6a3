part of erec

// `slots` and `damaged` are ready for `decode`. The counts are of data pieces.
pub data Received {
  slots: Slots,
  damaged: List<Int>,
  rebuilt: Size,
  missing: Size,
  salvaged: Size = 0,
}

// These are checked in this order.
pub type ReceiveError = no_packets | conflict | too_large

ReceiveError is Shown {
  fn text(self) -> Text {
    match self {
      :no_packets => "no good packet of the frame arrived"
      :conflict => "the frame's packets conflict"
      :too_large => "the frame exceeds max_slots or max_bytes"
    }
  }
}

// Returns a packet's frame number, to sort arrivals by, or none if the packet is bad. With
// `salvage`, the answer is what it would be if the checksum were right, so scratched packets are
// sorted too.
pub fn frame_number_of(bytes: [u8], salvage: Bool = false) -> Int? {
  claim if Packet.parse(bytes) is some(good) {
    result == good.frame.number
  } else {
    salvage or result is none
  }

  claim never panics
  claim terminates

  parsed = if salvage { Packet.parse_unchecked(bytes) } else { Packet.parse(bytes) }
  parsed?.frame.number
}

// Returns a frame's slots from whatever arrived, in any order. Bad packets, other frames' packets
// and exact repeats are ignored. `max_bytes` limits the slots' bytes, as `Slots.to_bytes` gives
// them. If a whole group arrives but disagrees with its repair piece, its slots are listed as
// damaged. With `salvage`, packets that fail their checksum fill in what would be zeros, and those
// slots are still listed.
pub fn receive(
  arrivals: [List<u8>],
  frame_number: Int,
  max_slots: Int,
  max_bytes: Int,
  salvage: Bool = false,
) -> Received fails ReceiveError {
  // No bytes make it crash, hang or return more than the limits.
  claim never panics
  claim terminates
  claim if succeeds {
    result.slots.count <= max_slots and result.slots.count * result.slots.slot_size <= 8 * max_bytes
  }

  claim if succeeds { are_ascending_below(result.damaged, result.slots.count) }

  // Salvage has no part in whether it fails, or how.
  claim if every bytes in arrivals { kept(bytes, frame_number) is none } {
    fails :no_packets
  } else if has_conflict(arrivals, frame_number) {
    fails :conflict
  } else {
    every given: Frame {
      if has_frame(arrivals, frame_number, given) {
        if given.slot_count > max_slots or given.slot_count * given.slot_size > 8 * max_bytes {
          fails :too_large
        } else {
          succeeds and result.reports(given, arrivals, salvage)
        }
      }
    }
  }

  // Every slot that isn't listed is exactly as sent, even if some good packets hold wrong pieces,
  // so long as their groups can show it.
  claim every sending: Sending {
    if succeeds and sending.exposes_wrong_pieces(arrivals, frame_number) {
      result.slots.match_outside(sending.slots, result.damaged)
    }
  }

  Gathered { frame, arrived } = gather(arrivals, frame_number)
  if frame.slot_count > max_slots or frame.byte_count() > max_bytes { fail :too_large }
  proof gathered_pieces_are_good(arrivals, frame, arrived)
  prove every sending: Sending {
    if sending.exposes_wrong_pieces(arrivals, frame_number) { sending.led_to(frame, arrivals) }
  } by {
    wrong_pieces_are_alone(sending, arrivals, frame, arrived)
  }

  assemble(frame, arrived, arrivals, salvage)
}

// A frame, and the piece of each of its packets that arrived, by the packet's number.
data Gathered { frame: Frame, arrived: Map<Int, [u8]> }

// The header hasn't met the limits yet, so nothing here may be sized by it.
fn gather(arrivals: [List<u8>], frame_number: Int) -> Gathered fails ReceiveError {
  claim if every bytes in arrivals { kept(bytes, frame_number) is none } {
    fails :no_packets
  } else if has_conflict(arrivals, frame_number) {
    fails :conflict
  } else {
    succeeds
  }

  claim if succeeds { fit_frame(result.arrived, result.frame) }
  claim if succeeds { has_frame(arrivals, frame_number, result.frame) }
  claim if succeeds {
    are_gathered(arrivals, frame_number, result.frame, result.arrived)
  }

  claim never panics

  var agreed: Frame? = none, arrived = Map<Int, [u8]>()
  for done, bytes in arrivals {
    invariant are_gathered(arrivals[..done], frame_number, agreed, arrived)
    invariant if agreed is some(frame) { has_frame(arrivals, frame_number, frame) }
    invariant if agreed is some(frame) { fit_frame(arrived, frame) } else { arrived.is_empty() }

    Packet { frame, number, piece } = Packet.parse(bytes) else continue
    if frame.number != frame_number { continue }
    prove kept(bytes, frame_number) == Packet { frame, number, piece }
    if agreed is some(earlier) and earlier != frame { fail :conflict }
    if arrived.get(number) is some(earlier) and earlier != piece { fail :conflict }
    agreed = frame
    arrived[number] = piece
  }

  Gathered { frame: agreed else fail :no_packets, arrived }
}

fn assemble(
  frame: Frame,
  arrived: Map<Int, [u8]>,
  arrivals: [List<u8>],
  salvage: Bool,
) -> Received {
  proved require fit_frame(arrived, frame), are_good_pieces(arrived, arrivals, frame)
  claim result.reports(frame, arrivals, salvage)
  claim are_ascending_below(result.damaged, frame.slot_count)
  claim every sending: Sending {
    if sending.led_to(frame, arrivals) { result.slots.match_outside(sending.slots, result.damaged) }
  }

  claim never panics

  var pieces = Pieces.zeros(frame.packet_count(), frame.piece_size())
  var is_lost = List.filled(frame.packet_count(), true)
  for number, piece in arrived {
    invariant every index, lost in is_lost { lost == (_rest.has(index) or not arrived.has(index)) }
    invariant are_placed(pieces, is_lost, arrivals, frame)

    pieces.mix_in(number, piece)
    is_lost[number] = false
  }

  prove is_lost == lost_packets(arrivals, frame)
  spec placed = pieces
  tally = Tally.of(pieces, is_lost, frame.group_count())
  disagreements = repair.check_groups(tally)
  var rebuilt = repair.rebuild(edit pieces, edit is_lost, tally)
  spec is_missing = is_lost
  prove is_missing == unrepaired(arrivals, frame)

  // A scratched piece may be wrong, and so may a piece that's rebuilt from it. Nor can it make a
  // group disagree. So the list has to be made before salvage.
  is_listed =
    List.filled_by(is_lost.size, number => is_lost[number] or disagreements.include(number))
  proof placed_pieces_show_disagreement(placed, arrivals, frame)
  prove is_listed == listed_pieces(arrivals, frame)
  damaged = damaged_slots(frame, is_listed)
  spec repaired = pieces
  var salvaged = 0
  if salvage {
    salvaged = take_scratched(edit pieces, edit is_lost, frame, arrivals)
    prove is_lost == unsalvaged(arrivals, frame, is_missing)
    new_tally = Tally.of(pieces, is_lost, frame.group_count())
    rebuilt += repair.rebuild(edit pieces, edit is_lost, new_tally)
    prove is_lost == still_missing(frame, unsalvaged(arrivals, frame, is_missing))
  }

  prove every sending: Sending {
    if sending.led_to(frame, arrivals) { repair.match_outside(pieces, sending.pieces, is_listed) }
  } by {
    unlisted_pieces_are_as_sent(sending, arrivals, placed, repaired)
  }

  bytes = pieces.bytes[..frame.byte_count()]
  slots = Slots.of_bytes(bytes, frame.slot_count, frame.slot_size) catch _ {
    panic("the bytes were just measured")
  }

  prove every sending: Sending {
    every slot in 0..slots.count {
      if sending.led_to(frame, arrivals) and not damaged.has(slot) {
        slots.slot_digits(slot) == sending.slots.slot_digits(slot)
      }
    }
  } by {
    unlisted_slots_are_as_sent(sending, pieces, is_listed, slots, slot)
  }

  missing = is_lost[..frame.data_count()].count(lost => lost)
  Received { slots, damaged, rebuilt, missing, salvaged }
}

// Takes each lost piece from the first scratched packet with its number, and returns how many data
// pieces that was. Lost pieces have to be zeros.
fn take_scratched(
  edit pieces: Pieces,
  edit is_lost: List<Bool>,
  frame: Frame,
  arrivals: [List<u8>],
) -> Size {
  proved require pieces.count == frame.packet_count(), pieces.size == frame.piece_size()
  proved require is_lost.size == pieces.count
  claim is_lost.size == (old is_lost).size
  claim every number, lost in is_lost {
    lost == ((old is_lost)[number] and not has_scratched(arrivals, frame, number))
  }

  claim result == missing_count(frame, old is_lost) - missing_count(frame, is_lost)
  claim repair.match_outside(pieces, old pieces, old is_lost)
  claim never panics

  var salvaged = 0
  for done, bytes in arrivals {
    invariant every number, lost in is_lost {
      lost == ((old is_lost)[number] and not has_scratched(arrivals[..done], frame, number))
    }

    invariant salvaged == missing_count(frame, old is_lost) - missing_count(frame, is_lost)
    invariant repair.match_outside(pieces, old pieces, old is_lost)

    Packet { number, piece, .. } = Packet.parse_scratched(bytes, frame) else continue
    if not is_lost[number] { continue }
    pieces.mix_in(number, piece)
    is_lost[number] = false
    if number < frame.data_count() { salvaged += 1 }
  }

  salvaged
}

// Returns the slots that have a bit in a listed piece. Neighbors share at most one piece, so the
// work is linear in the slots and the pieces.
fn damaged_slots(frame: Frame, is_listed: [Bool]) -> List<Int> {
  proved require is_listed.size == frame.packet_count()
  claim are_ascending_below(result, frame.slot_count)
  claim every slot in 0..frame.slot_count { result.has(slot) == has_bit_in(frame, is_listed, slot) }

  claim never panics

  if frame.slot_size == 0 { return [] }
  var damaged = List<Int>()
  for slot in 0..frame.slot_count {
    invariant are_ascending_below(damaged, slot)

    first = frame.piece_of_bit(slot * frame.slot_size)
    last = frame.piece_of_bit((slot + 1) * frame.slot_size - 1)
    proof slot_spans_its_pieces(frame, is_listed, slot, first, last)
    if is_listed[first..last + 1].has(true) { damaged.push(slot) }
  }

  damaged
}
