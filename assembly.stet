// Turns the packets that `receive` has gathered into its answer.
part of erec

// A frame's pieces, as far as they're known. The counts are of data pieces.
data Assembly {
  pieces: Pieces,
  is_missing: List<Bool>,  // Whether nothing has filled each piece in, so that it's zeros.
  is_listed: List<Bool>,   // Whether each piece's slots are to be listed as damaged.
  rebuilt: Size,
  salvaged: Size = 0,
}

fn assemble(
  frame: Frame,
  arrived: Map<Int, [u8]>,
  arrivals: [List<u8>],
  salvage: Bool,
) -> Received {
  proved require fit_frame(arrived, frame), are_good_pieces(arrived, arrivals, frame)
  claim result.reports(frame, arrivals, salvage)
  claim are_ascending_below(result.damaged, frame.slot_count)
  claim every sending: Sending {
    if sending.led_to(frame, arrivals) { result.slots.match_outside(sending.slots, result.damaged) }
  }

  claim never panics

  var assembly = use_good_packets(frame, arrived, proof_only(arrivals))
  if salvage { use_scratched_packets(edit assembly, frame, arrivals) }
  finish(assembly, frame)
}

// Places the good packets' pieces, checks their groups, and rebuilds what it can.
fn use_good_packets(
  frame: Frame,
  arrived: Map<Int, [u8]>,
  arrivals: ProofOnly<[List<u8>]>,
) -> Assembly {
  proved require fit_frame(arrived, frame), are_good_pieces(arrived, arrivals, frame)
  claim result.fits(frame)
  claim result.is_missing == unrepaired(arrivals, frame)
  claim result.is_listed == listed_pieces(arrivals, frame)
  claim result.rebuilt == rebuildable_count(frame, lost_packets(arrivals, frame))
  claim result.salvaged == 0
  claim every sending: Sending {
    if sending.led_to(frame, arrivals) { result.is_true_to(sending) }
  }

  claim never panics

  var (pieces, is_missing) = place(frame, arrived, arrivals)
  spec placed = pieces
  tally = Tally.of(pieces, is_missing, frame.group_count())
  disagreements = repair.check_groups(tally)
  rebuilt = repair.rebuild(edit pieces, edit is_missing, tally)
  is_listed =
    List.filled_by(is_missing.size, number => is_missing[number] or disagreements.include(number))

  proof placed_pieces_show_disagreement(placed, arrivals, frame)
  prove is_listed == listed_pieces(arrivals, frame)
  prove every sending: Sending {
    if sending.led_to(frame, arrivals) { repair.match_outside(pieces, sending.pieces, is_listed) }
  } by {
    unlisted_pieces_are_as_sent(sending, arrivals, placed, pieces)
  }

  Assembly { pieces, is_missing, is_listed, rebuilt }
}

// Returns all of the frame's pieces, with zeros for those that didn't arrive, and which those are.
fn place(
  frame: Frame,
  arrived: Map<Int, [u8]>,
  arrivals: ProofOnly<[List<u8>]>,
) -> (Pieces, List<Bool>) {
  proved require fit_frame(arrived, frame), are_good_pieces(arrived, arrivals, frame)
  claim are_placed(result.0, result.1, arrivals, frame)
  claim result.1 == lost_packets(arrivals, frame)
  claim never panics

  var pieces = Pieces.zeros(frame.packet_count(), frame.piece_size())
  var is_missing = List.filled(frame.packet_count(), true)
  for number, piece in arrived {
    invariant every index, missing in is_missing {
      missing == (_rest.has(index) or not arrived.has(index))
    }

    invariant are_placed(pieces, is_missing, arrivals, frame)

    pieces.mix_in(number, piece)
    is_missing[number] = false
  }

  (pieces, is_missing)
}

// Salvages missing pieces, and rebuilds again. A scratched piece may be wrong, and so may one
// that's rebuilt from it. So they stay listed, and their groups aren't checked.
fn use_scratched_packets(edit assembly: Assembly, frame: Frame, arrivals: [List<u8>]) {
  spec before = old assembly
  spec is_left = unsalvaged(arrivals, frame, before.is_missing)

  proved require assembly.fits(frame), assembly.rebuilt <= frame.data_count()
  claim assembly.fits(frame) and assembly.is_listed == before.is_listed
  claim assembly.is_missing == still_missing(frame, is_left)
  claim assembly.rebuilt == before.rebuilt + rebuildable_count(frame, is_left)
  claim assembly.salvaged == missing_count(frame, before.is_missing) - missing_count(frame, is_left)
  claim repair.match_outside(assembly.pieces, before.pieces, before.is_missing)
  claim never panics

  assembly.salvaged =
    take_scratched(edit assembly.pieces, edit assembly.is_missing, frame, arrivals)
  prove assembly.is_missing == is_left
  tally = Tally.of(assembly.pieces, assembly.is_missing, frame.group_count())
  assembly.rebuilt += repair.rebuild(edit assembly.pieces, edit assembly.is_missing, tally)
}

// Takes each missing piece from the first scratched packet with its number, and returns how many
// data pieces that was. Missing pieces have to be zeros.
fn take_scratched(
  edit pieces: Pieces,
  edit is_missing: List<Bool>,
  frame: Frame,
  arrivals: [List<u8>],
) -> Size {
  proved require pieces.count == frame.packet_count(), pieces.size == frame.piece_size()
  proved require is_missing.size == pieces.count
  claim is_missing.size == (old is_missing).size
  claim every number, missing in is_missing {
    missing == ((old is_missing)[number] and not has_scratched(arrivals, frame, number))
  }

  claim result == missing_count(frame, old is_missing) - missing_count(frame, is_missing)
  claim repair.match_outside(pieces, old pieces, old is_missing)
  claim never panics

  var salvaged = 0
  for done, bytes in arrivals {
    invariant every number, missing in is_missing {
      missing == ((old is_missing)[number] and not has_scratched(arrivals[..done], frame, number))
    }

    invariant salvaged == missing_count(frame, old is_missing) - missing_count(frame, is_missing)
    invariant repair.match_outside(pieces, old pieces, old is_missing)

    Packet { number, piece, .. } = Packet.parse_scratched(bytes, frame) else continue
    if not is_missing[number] { continue }
    pieces.mix_in(number, piece)
    is_missing[number] = false
    if number < frame.data_count() { salvaged += 1 }
  }

  salvaged
}

// Turns the pieces into slots, and the listed pieces into listed slots.
fn finish(assembly: Assembly, frame: Frame) -> Received {
  proved require assembly.fits(frame)
  claim result.slots.count == frame.slot_count and result.slots.slot_size == frame.slot_size
  claim are_ascending_below(result.damaged, frame.slot_count)
  claim every slot in 0..frame.slot_count {
    result.damaged.has(slot) == has_bit_in(frame, assembly.is_listed, slot)
  }

  claim result.rebuilt == assembly.rebuilt and result.salvaged == assembly.salvaged
  claim result.missing == missing_count(frame, assembly.is_missing)
  claim every sending: Sending {
    if sending.is_right() and sending.frame == frame and assembly.is_true_to(sending) {
      result.slots.match_outside(sending.slots, result.damaged)
    }
  } by {
    unlisted_slots_are_as_sent(sending, assembly, result)
  }

  claim never panics

  Assembly { pieces, is_missing, is_listed, rebuilt, salvaged } = assembly
  damaged = damaged_slots(frame, is_listed)
  bytes = pieces.bytes[..frame.byte_count()]
  slots = Slots.of_bytes(bytes, frame.slot_count, frame.slot_size) catch _ {
    panic("the bytes were just measured")
  }

  missing = is_missing[..frame.data_count()].count(flag => flag)
  Received { slots, damaged, rebuilt, missing, salvaged }
}

// Returns the slots that have a bit in a listed piece. Neighbors share at most one piece, so the
// work is linear in the slots and the pieces.
fn damaged_slots(frame: Frame, is_listed: [Bool]) -> List<Int> {
  proved require is_listed.size == frame.packet_count()
  claim are_ascending_below(result, frame.slot_count)
  claim every slot in 0..frame.slot_count { result.has(slot) == has_bit_in(frame, is_listed, slot) }

  claim never panics

  if frame.slot_size == 0 { return [] }
  var damaged = List<Int>()
  for slot in 0..frame.slot_count {
    invariant are_ascending_below(damaged, slot)

    first = frame.piece_of_bit(slot * frame.slot_size)
    last = frame.piece_of_bit((slot + 1) * frame.slot_size - 1)
    proof slot_spans_its_pieces(frame, is_listed, slot, first, last)
    if is_listed[first..last + 1].has(true) { damaged.push(slot) }
  }

  damaged
}
