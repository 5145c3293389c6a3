part of erec

// `slots` and `damaged` are ready for `decode`. The counts are of data pieces.
pub data Received {
  slots: Slots,
  damaged: List<Int>,
  rebuilt: Size,
  missing: Size,
  salvaged: Size = 0,
}

// These are checked in this order.
pub type ReceiveError = no_packets | conflict | too_large

ReceiveError is Shown {
  fn text(self) -> Text {
    match self {
      :no_packets => "no good packet of the frame arrived"
      :conflict => "the frame's packets conflict"
      :too_large => "the frame exceeds max_slots or max_bytes"
    }
  }
}

// Returns a packet's frame number, to sort arrivals by, or none if the packet is bad. With
// `salvage`, the answer is what it would be if the checksum were right, so scratched packets are
// sorted too.
pub fn frame_number_of(bytes: [u8], salvage: Bool = false) -> Int? {
  // This leaves open the answer for a bad packet with salvage on. In proved.stet,
  // `salvage_ignores_just_the_checksum` settles it, by comparing two calls.
  claim if Packet.parse(bytes) is some(good) {
    result == good.frame.number
  } else {
    salvage or result is none
  }

  claim never panics
  claim terminates

  parsed = if salvage { Packet.parse_unchecked(bytes) } else { Packet.parse(bytes) }
  parsed?.frame.number
}

// Returns a frame's slots from whatever arrived, in any order. Bad packets, other frames' packets
// and exact repeats are ignored. `max_bytes` limits the slots' bytes, as `Slots.to_bytes` gives
// them. If a whole group arrives but disagrees with its repair piece, its slots are listed as
// damaged. With `salvage`, packets that fail their checksum fill in what would be zeros, and those
// slots are still listed.
pub fn receive(
  arrivals: [List<u8>],
  frame_number: Int,
  max_slots: Int,
  max_bytes: Int,
  salvage: Bool = false,
) -> Received fails ReceiveError {
  // No bytes make it crash, hang or return more than the limits.
  claim never panics
  claim terminates
  claim if succeeds {
    result.slots.count <= max_slots and result.slots.count * result.slots.slot_size <= 8 * max_bytes
  }

  claim if succeeds { are_ascending_below(result.damaged, result.slots.count) }

  // Salvage has no part in whether it fails, or how.
  claim if every bytes in arrivals { kept(bytes, frame_number) is none } {
    fails :no_packets
  } else if has_conflict(arrivals, frame_number) {
    fails :conflict
  } else {
    every given: Frame {
      if has_frame(arrivals, frame_number, given) {
        if given.slot_count > max_slots or given.slot_count * given.slot_size > 8 * max_bytes {
          fails :too_large
        } else {
          succeeds and result.reports(given, arrivals, salvage)
        }
      }
    }
  }

  // Every slot that isn't listed is exactly as sent, even if some good packets hold wrong pieces,
  // so long as their groups can show it.
  claim every sending: Sending {
    if succeeds and sending.exposes_wrong_pieces(arrivals, frame_number) {
      result.slots.match_outside(sending.slots, result.damaged)
    }
  }

  Gathered { frame, arrived } = gather(arrivals, frame_number)
  if frame.slot_count > max_slots or frame.byte_count() > max_bytes { fail :too_large }
  proof gathered_pieces_are_good(arrivals, frame, arrived)
  prove every sending: Sending {
    if sending.exposes_wrong_pieces(arrivals, frame_number) { sending.led_to(frame, arrivals) }
  } by {
    wrong_pieces_are_alone(sending, arrivals, frame, arrived)
  }

  assemble(frame, arrived, arrivals, salvage)
}

// A frame, and the piece of each of its packets that arrived, by the packet's number.
data Gathered { frame: Frame, arrived: Map<Int, [u8]> }

// The header hasn't met the limits yet, so nothing here may be sized by it.
fn gather(arrivals: [List<u8>], frame_number: Int) -> Gathered fails ReceiveError {
  claim if every bytes in arrivals { kept(bytes, frame_number) is none } {
    fails :no_packets
  } else if has_conflict(arrivals, frame_number) {
    fails :conflict
  } else {
    succeeds
  }

  claim if succeeds { fit_frame(result.arrived, result.frame) }
  claim if succeeds { has_frame(arrivals, frame_number, result.frame) }
  claim if succeeds {
    are_gathered(arrivals, frame_number, result.frame, result.arrived)
  }

  claim never panics

  var agreed: Frame? = none, arrived = Map<Int, [u8]>()
  for done, bytes in arrivals {
    invariant are_gathered(arrivals[..done], frame_number, agreed, arrived)
    invariant if agreed is some(frame) { has_frame(arrivals, frame_number, frame) }
    invariant if agreed is some(frame) { fit_frame(arrived, frame) } else { arrived.is_empty() }

    Packet { frame, number, piece } = Packet.parse(bytes) else continue
    if frame.number != frame_number { continue }
    prove kept(bytes, frame_number) == Packet { frame, number, piece }
    if agreed is some(earlier) and earlier != frame { fail :conflict }
    if arrived.get(number) is some(earlier) and earlier != piece { fail :conflict }
    agreed = frame
    arrived[number] = piece
  }

  Gathered { frame: agreed else fail :no_packets, arrived }
}
