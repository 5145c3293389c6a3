// The steps that join the claims of `send` to those of `receive`.
part of proved

proof fn only_sent_packets_remain(
  slots: Slots,
  frame: Frame,
  packets: [List<u8>],
  arrivals: [List<u8>],
) {
  require any pieces: Pieces { Sending { slots, frame, pieces }.gave(packets) }
  require every bytes in arrivals { packets.has(bytes) or erec.kept(bytes, frame.number) is none }
  claim any pieces: Pieces {
    Sending { slots, frame, pieces }.explains(arrivals, frame.number)
  }

  // With no wrong piece at all, they meet the condition of the claim on `receive`.
  claim any pieces: Pieces {
    Sending { slots, frame, pieces }.exposes_wrong_pieces(arrivals, frame.number)
  }

  claim not erec.has_conflict(arrivals, frame.number)
  claim every bytes in arrivals {
    (erec.kept(bytes, frame.number) is not none) == packets.has(bytes)
  }

  claim if any bytes in packets { arrivals.has(bytes) } {
    erec.has_frame(arrivals, frame.number, frame)
  }

  claim packets.size == frame.packet_count()
  claim every number, bytes in packets {
    erec.lost_packets(arrivals, frame)[number] == not arrivals.has(bytes)
  }

  prove every number, bytes in packets {
    erec.kept(bytes, frame.number) is some(given)
      and given.number == number
      and given.frame == frame
  }
}

proof fn only_unrepaired_pieces_are_listed(slots: Slots, frame: Frame, arrivals: [List<u8>]) {
  spec is_missing = erec.unrepaired(arrivals, frame)

  require any pieces: Pieces {
    Sending { slots, frame, pieces }.explains(arrivals, frame.number)
  }

  claim erec.listed_pieces(arrivals, frame) == is_missing

  prove every pieces: Pieces {
    if Sending { slots, frame, pieces }.explains(arrivals, frame.number) {
      erec.listed_pieces(arrivals, frame) == is_missing
    }
  } by {
    erec.one_sending_never_disagrees(Sending { slots, frame, pieces }, arrivals)
  }
}

proof fn one_loss_per_group_is_repaired(frame: Frame, packets: [List<u8>], arrivals: [List<u8>]) {
  spec is_missing = erec.unrepaired(arrivals, frame)

  require packets.size == frame.packet_count()
  require every number, bytes in packets {
    erec.lost_packets(arrivals, frame)[number] == not arrivals.has(bytes)
  }

  claim if loses_one_per_group(packets, arrivals, frame.group_count()) {
    (arrivals.has(packets[0]) or arrivals.has(packets[frame.group_count()]))
      and is_missing[..frame.data_count()].count(missing => missing) == 0
      and every slot in 0..frame.slot_count { not erec.has_bit_in(frame, is_missing, slot) }
  }

  if not loses_one_per_group(packets, arrivals, frame.group_count()) { return }
  prove every number in 0..frame.data_count() { not is_missing[number] }
}

proof fn matching_slots_are_equal(a: Slots, b: Slots) {
  claim if a.match_outside(b, []) { a == b }

  if not a.match_outside(b, []) { return }
  prove every at in 0..a.count * a.slot_size { a.digits()[at] == b.digits()[at] } by {
    prove a.slot_digits(at / a.slot_size)[at % a.slot_size]
      == b.slot_digits(at / a.slot_size)[at % a.slot_size]
  }

  erec.equal_digits_are_equal_slots(a, b)
}
