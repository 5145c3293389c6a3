// Receiving good packets that hold wrong pieces.
import random
import ./erec { Bits, Received, Slots, Suspect, receive, send }
import ./packet_helpers {
  Fate, Shape, decode_words, expect_unlisted_as_sent, five_packets, five_slots, five_slots_from,
  flipped, forged, good, old_packet, outcome_of, receive_five, scratched, whole, write_word,
}
import ./packet_model { hex }

fn with_old_piece() -> Slots {
  five_slots_from("161da58daad0cae4c8d89a5d2e136bcbb70873616e64")
}

test "an old data packet has its group's slots listed, even if another group is rebuilt" {
  (others, rebuilt) = each((good([0, 2, 3, 4]), 0), (good([2, 3, 4]), 1))
  received = receive_five(others + [old_packet(1)], salvage: each(false, true))
  expect received == Received { slots: with_old_piece(), damaged: [1, 2, 3], rebuilt, missing: 0 }

  items = decode_words(received)
  expect items[0] == :intact(write_word("a"))
  expect items[1..4].all(item => item is :suspect(Suspect { trusted_size: 0, .. }))
  expect items[4] is :suspect(Suspect { trusted_size: 35, .. })
}

test "a burst that passes the checksum has its group's slots listed" {
  var arrivals = five_packets()
  for at, byte in hex("61d8f4ee") { arrivals[1][18 + at] ^= byte }
  received = receive_five(arrivals, salvage: each(false, true))
  slots = five_slots_from("161da58daad0cae4dcd85d194e930a10b70873616e64")
  expect received == Received { slots, damaged: [1, 2, 3], rebuilt: 0, missing: 0 }

  fourth = decode_words(received)[3]
  expect fourth is :suspect(_) and fourth.bits() == write_word("aB")
}

test "an old repair packet has its group's slots listed, though they're right" {
  received = receive_five(good([0, 1, 2, 3]) + [old_packet(4)], salvage: each(false, true))
  expect received == Received { slots: five_slots(), damaged: [0, 1, 3, 4], rebuilt: 0, missing: 0 }
  expect decode_words(received).filter(item => item is :intact(_)) == [:intact(write_word("ate"))]
}

test "a scratched repair packet contradicts nothing" {
  arrivals = good([0, 1, 2, 3]) + [scratched(4, 114)]
  expect receive_five(arrivals, salvage: each(false, true)) == whole(five_slots(), 0)
}

test "a group that lacks a good packet isn't checked" {
  var arrivals = good([0, 2, 4]) + [old_packet(1)]
  if each(false, true) { arrivals.push(scratched(3, 191)) }
  expect receive_five(arrivals, salvage: each(false, true)) == whole(with_old_piece(), 0)
}

test "a group that's all old agrees with itself, so none is listed" {
  arrivals = good([0, 2, 4]) + [old_packet(1), old_packet(3)]
  expect receive_five(arrivals, salvage: each(false, true)) == whole(with_old_piece(), 0)
}

test "a piece that's rebuilt from an old repair packet isn't listed" {
  arrivals = good([0, 2, 4]) + [old_packet(3)]
  expect receive_five(arrivals, salvage: each(false, true)) == whole(with_old_piece(), 1)
}

test "a wrong bit in the filling makes its group disagree, if the whole group arrives" {
  salvage = each(false, true)
  arrivals = good([0, 1]) + [forged(five_packets()[2], [159])] + good([3])
  expect receive_five(arrivals + good([4]), salvage)
    == Received { slots: five_slots(), damaged: [0, 1, 3, 4], rebuilt: 0, missing: 0 }
  expect receive_five(arrivals, salvage) == whole(five_slots(), 0)
}

test "a slot in both a group that disagrees and a lost piece is listed once" {
  arrivals = good([0, 3]) + [old_packet(1), scratched(2, 114)]
  with_zeros = five_slots_from("161da58daad0cae4c8d89a5d2e136bcb000000000000")
  expect receive_five(arrivals)
    == Received { slots: with_zeros, damaged: [1, 2, 3, 4], rebuilt: 0, missing: 1 }

  with_scratch = five_slots_from("161da58daad0cae4c8d89a5d2e136bcbb70853616e64")
  expect receive_five(arrivals, salvage: true)
    == Received { slots: with_scratch, damaged: [1, 2, 3, 4], rebuilt: 0, missing: 0, salvaged: 1 }
}

test "slots of size 0 aren't listed, though their group disagrees" {
  slots = erec.encode(List.filled(3, Bits.new()))
  expect slots.count == 3 and slots.slot_size == 0
  var arrivals = send(slots, frame_number: 7, packet_size: 17, group_size: 1)
  expect arrivals.size == 2

  arrivals[1] = forged(arrivals[1], [96])
  expect receive(arrivals, frame_number: 7, max_slots: 5, max_bytes: 22, salvage: each(false, true))
    == whole(slots, 0)
}

test "a group that disagrees changes no failure" {
  salvage = each(false, true)
  expect receive_five(five_packets() + [old_packet(1)], salvage) fails :conflict
  expect receive_five(good([0, 2, 3, 4]) + [old_packet(1)], salvage, max_slots: 4) fails :too_large
}

test "if each group has one packet wrong, one lost or neither, the unlisted slots are as sent" (
  shape: Shape,
  seed: Int,
) {
  var rng = random.new(seed)
  sent = shape.random_slots(edit rng)
  older = shape.packets_of(shape.random_slots(edit rng))
  var arrivals = shape.packets_of(sent)
  (_, group_count) = packet_model.packet_counts(shape.header(), shape.piece_size)
  for group in 0..group_count {
    number = group + group_count * rng.below((arrivals.size - group).ceil_div(group_count))
    match rng.below(4) {
      0 => arrivals[number] = older[number]
      1 => arrivals[number] = forged(arrivals[number], [shape.random_piece_bit(edit rng)])
      2 => arrivals[number] = flipped(arrivals[number], [rng.below(8 * arrivals[number].size)])
      else => {}
    }
  }

  rng.shuffle(edit arrivals)
  for salvage in [false, true] {
    received = receive(arrivals, shape.frame, sent.count, sent.to_bytes().size, salvage)
    expect_unlisted_as_sent(received, sent)
  }
}

test "every mix of a small frame's right, forged, scratched and lost packets is as the model says" {
  (count, slot_size) = each((0, 9), (3, 0), (1, 24), (5, 7))
  shape = Shape { frame: 7, count, slot_size, piece_size: 2, group_size: each(0, 1, 2, 3) }
  var rng = random.new(1)
  sent = shape.random_slots(edit rng)
  for mix in shape.every_mix(sent, Fate.all, edit rng) {
    // The scratched packets come first.
    arrivals = mix.arrivals.sorted_by(bytes => packet_model.is_checked(bytes))
    for salvage in [false, true] {
      expect outcome_of(
        receive(arrivals, shape.frame, max_slots: 5, max_bytes: 5, salvage: salvage)
      ) == packet_model.plain_receive(shape.header(), shape.piece_size, arrivals, salvage)
    }
  }
}
