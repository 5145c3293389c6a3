// Receiving with salvage on.
import random
import ./erec { Item, Received, Slots, Suspect, receive }
import ./packet_helpers {
  Shape, decode_words, expect_unlisted_as_sent, five_byte_count, five_header, five_packets,
  five_slots, five_slots_from, five_words, flipped, good, outcome_of, receive_five, scratched,
  whole, write_word,
}
import ./packet_model

fn salvage_five(arrivals: [List<u8>]) -> Received { receive_five(arrivals, salvage: true) }

fn last_piece_salvaged(slots: Slots) -> Received {
  Received { slots, damaged: [3, 4], rebuilt: 0, missing: 0, salvaged: 1 }
}

fn last_piece_missing() -> Received {
  slots = five_slots_from("161da58daad0cae4dcd85d194e936bc8000000000000")
  Received { slots, damaged: [3, 4], rebuilt: 0, missing: 1, salvaged: 0 }
}

test "a piece is salvaged if only its checksum was hit, and its slots are listed" {
  received = salvage_five(good([0, 1, 3]) + [scratched(2, 191)])
  expect received == last_piece_salvaged(five_slots())

  items = decode_words(received)
  expect items.map(item => copy item.bits()) == five_words()
  expect items[0] is :intact(_) and items[2] is :intact(_)
  expect items[1] is :suspect(Suspect { trusted_size: 35, .. })
  expect items[3..].all(item => item is :suspect(Suspect { trusted_size: 0, .. }))
}

test "salvage is off unless it's asked for" {
  arrivals = good([0, 1, 3]) + [scratched(2, 191)]
  expect receive_five(arrivals, salvage: false) == last_piece_missing()

  // `receive_five` has a default of its own, so this calls `receive` itself.
  expect receive(arrivals, five_header.frame, five_header.count, five_byte_count)
    == last_piece_missing()
}

test "a salvaged piece keeps its wrong bit" {
  var arrivals = five_packets(group_size: 0)
  arrivals[1] = flipped(arrivals[1], [108])
  received = salvage_five(arrivals)
  slots = five_slots_from("161da58daad0cae4dcd05d194e936bc8b70873616e64")
  expect received == Received { slots, damaged: [1, 2, 3], rebuilt: 0, missing: 0, salvaged: 1 }

  items = decode_words(received)
  expect items.map(item => copy item.bits())
    == ["a", "heron", "Ate", "my", "sandwich"].map(word => write_word(word))
  expect items.filter(item => item is :intact(_)) == [Item.intact(write_word("a"))]
}

test "a piece that the good packets can rebuild isn't salvaged" {
  for bit in 0..192 {
    expect salvage_five(good([0]) + [scratched(1, bit)] + good([2, 3, 4])) == whole(five_slots(), 1)
  }
}

test "a packet with another header, another size or too high a number isn't salvaged" {
  packet = five_packets()[2]
  others = List.filled_by(72, bit => scratched(2, bit))
    + [copy packet[..23], flipped(packet, [93, 94, 95])]
  for other in others {
    expect salvage_five(good([0, 1, 3]) + [other]) == last_piece_missing()
  }
}

test "the first scratched copy is taken, unless there's a good one" {
  copies = [scratched(2, 114), scratched(2, 191)]
  received = salvage_five(good([0, 1, 3]) + copies)
  expect received
    == last_piece_salvaged(five_slots_from("161da58daad0cae4dcd85d194e936bc8b70853616e64"))
  expect decode_words(received)[4].bits() == write_word("Sandwich")

  expect salvage_five(good([0, 1, 3]) + copies.reversed()) == last_piece_salvaged(five_slots())
  expect salvage_five(good([0, 1, 3]) + copies + good([2])) == whole(five_slots(), 0)
}

test "scratched packets may come before the first good one" {
  slots = five_slots_from("161da58daad0cae40000000000000000b70853616e64")
  expect salvage_five([scratched(0, 191), scratched(2, 114)] + good([4]))
    == Received { slots, damaged: [0, 1, 2, 3, 4], rebuilt: 0, missing: 1, salvaged: 2 }
}

test "a packet whose number was hit is taken for the number that it shows" {
  slots = five_slots_from("161da58daad0cae4dcd85d194e936bc8161da58daad0")
  expect salvage_five(good([0, 1, 3]) + [scratched(0, 94)]) == last_piece_salvaged(slots)
}

test "a piece that's rebuilt from a salvaged one inherits its wrong bit, and is listed" {
  // Packet 0 is lost, and its group's other data packet is scratched.
  slots = five_slots_from("161d858daad0cae4dcd85d194e936bc8b70853616e64")
  expect salvage_five(good([1, 3, 4]) + [scratched(2, 114)])
    == Received { slots, damaged: [0, 1, 3, 4], rebuilt: 1, missing: 0, salvaged: 1 }
}

test "a scratched repair packet rebuilds a piece, which is listed though none is salvaged" {
  (bit, slots) = each(
    (191, five_slots()),
    (114, five_slots_from("161da58daad0cae4dcd85d194e936bc8b70853616e64")),
  )
  expect salvage_five(good([0, 1, 3]) + [scratched(4, bit)])
    == Received { slots, damaged: [3, 4], rebuilt: 1, missing: 0, salvaged: 0 }
}

test "pieces that are rebuilt before and after salvage are counted together" {
  expect salvage_five(good([0, 3]) + [scratched(4, 191)])
    == Received { slots: five_slots(), damaged: [3, 4], rebuilt: 2, missing: 0, salvaged: 0 }
}

test "salvage changes no failure" {
  salvage = each(false, true)
  expect receive_five(
    List.filled_by(5, number => scratched(number, 191)),
    salvage,
  ) fails :no_packets

  arrivals = good([0, 1, 3]) + [scratched(2, 191)]
  expect receive_five(arrivals, salvage, max_slots: 4) fails :too_large
  expect receive_five(arrivals, salvage, max_bytes: 21) fails :too_large
  expect receive_five(arrivals + [five_packets(packet_size: 25)[2]], salvage) fails :conflict
}

// At least one arrival has to be good.
fn expect_salvage_as_model(shape: Shape, sent: Slots, arrivals: [List<u8>]) {
  max_bytes = sent.to_bytes().size
  received = receive(arrivals, shape.frame, sent.count, max_bytes, salvage: true)
  expect outcome_of(received)
    == packet_model.plain_receive(shape.header(), shape.piece_size, arrivals, salvage: true)
  expect_unlisted_as_sent(received, sent)

  plain = receive(arrivals, shape.frame, sent.count, max_bytes)
  checked = arrivals.filter(bytes => erec.frame_number_of(bytes) is not none)
  expect plain == receive(checked, shape.frame, sent.count, max_bytes)
  expect plain.damaged == received.damaged and plain.salvaged == 0
}

test "whatever is lost, repeated, reordered or flipped, salvage does as the model says" (
  shape: Shape,
  seed: Int,
) {
  var rng = random.new(seed)
  sent = shape.random_slots(edit rng)
  packets = shape.packets_of(sent)
  var arrivals: List<List<u8>> = [packets[rng.below(packets.size)]]
  good_percent = rng.below(100)
  for packet in packets {
    if rng.below(100) < good_percent { arrivals.push(packet) }
    for _ in 0..rng.below(4) {
      arrivals.push(
        flipped(packet, List.filled_by(1 + rng.below(2), _ => rng.below(8 * packet.size)))
      )
    }
  }

  rng.shuffle(edit arrivals)
  expect_salvage_as_model(shape, sent, arrivals)
}

test "every mix of a small frame's good, scratched and lost packets is as the model says" {
  (count, slot_size) = each((0, 9), (1, 40), (5, 11))
  shape = Shape { frame: 7, count, slot_size, piece_size: 2, group_size: each(0, 1, 2, 3, 6) }
  var rng = random.new(1)
  sent = shape.random_slots(edit rng)
  for mix in shape.every_mix(sent, [:right, :scratched, :lost], edit rng) {
    expect_salvage_as_model(shape, sent, mix.arrivals)
  }
}
