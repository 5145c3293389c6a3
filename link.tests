// Sending and receiving.
import random
import ./erec { Item, ReceiveError, Received, SendError, Slots, Suspect, receive, send }
import ./packet_helpers {
  Count, Shape, decode_words, expect_unlisted_as_sent, five_header, five_packets, five_slots,
  five_slots_from, five_words, good, outcome_of, random_bytes, receive_five, scratched, whole,
  write_word,
}
import ./packet_model { Header, hex, make_packet }

fn zero_slots(count: Size, slot_size: Size) -> Slots {
  Slots.of_bytes(List.filled((count * slot_size).ceil_div(8), u8(0)), count, slot_size)
}

test "five words make three data packets and two repair packets" {
  expect five_packets() == [
    hex("0007 000005 000023 02 000000 161da58daad0cae4 586a905c"),
    hex("0007 000005 000023 02 000001 dcd85d194e936bc8 491071d5"),
    hex("0007 000005 000023 02 000002 b70873616e640000 a1d40f75"),
    hex("0007 000005 000023 02 000003 dcd85d194e936bc8 67e65953"),
    hex("0007 000005 000023 02 000004 a115d6ecc4b4cae4 579992d7"),
  ]
  expect five_packets().all(packet => erec.frame_number_of(packet) == 7)
}

test "no slots still make a packet" {
  expect send(erec.encode([]), 0, 17, 0) == [hex("000000000000000000000000000f744682")]
}

test "sending says which setting is out of range" {
  for number in [-1, 65_536, Int.min_value(), Int.max_value()] {
    expect send(five_slots(), number, 24, 2) fails SendError.frame_number(number)
  }

  for size in [16, 65_536, Int.min_value(), Int.max_value()] {
    expect send(five_slots(), 7, size, 2) fails SendError.packet_size(size)
  }

  for size in [-1, 256, Int.min_value(), Int.max_value()] {
    expect send(five_slots(), 7, 24, size) fails SendError.group_size(size)
  }

  expect send(five_slots(), 65_535, 65_535, 255).map(packet => packet.size) == [65_535, 65_535]
  expect "{SendError.packet_size(16)}" == "packet size 16 isn't from 17 to 65,535"
}

test "sending says which number is too large for its field" {
  expect send(zero_slots(16_777_216, 0), 7, 24, 2) fails :slot_count(16_777_216)
  expect send(zero_slots(1, 16_777_216), 7, 24, 2) fails :slot_size(16_777_216)

  // The data packets alone would fit.
  expect send(zero_slots(8_388_609, 8), 7, 17, 1) fails :packet_number(16_777_217)

  expect send(zero_slots(16_777_215, 0), 7, 24, 2).size == 2
  expect send(zero_slots(1, 16_777_215), 7, 65_535, 0).size == 33
}

test "a frame that would need too many packets shows the first number that's too large" {
  (count, slot_size, expected) = each(
    (16_777_216, 8, "slot count 16777216 is more than 16,777,215"),
    (9, 16_777_216, "slot size 16777216 is more than 16,777,215"),
    (9, 16_777_215, "packet number 37748733 is more than 16,777,215"),
  )
  var shown = ""
  _ = send(zero_slots(count, slot_size), 7, 17, 1) catch error { shown = "{error}" }
  expect shown == expected
}

test "sending names the first of several faults" {
  slots = zero_slots(16_777_216, 0)
  expect send(slots, -1, -1, -1) fails :frame_number(-1)
  expect send(slots, 7, -1, -1) fails :packet_size(-1)
  expect send(slots, 7, 24, -1) fails :group_size(-1)
}

test "any slots are sent as the model says" (shape: Shape, seed: Int) {
  var rng = random.new(seed)
  slots = shape.random_slots(edit rng)
  expect shape.packets_of(slots)
    == packet_model.plain_send(shape.header(), slots.to_bytes(), shape.piece_size)
}

test "the data packets alone give the slots" {
  received = receive_five(good([0, 1, 2]))
  expect received == whole(five_slots(), 0)
  expect decode_words(received) == five_words().map(word => Item.intact(word))
}

test "a missing piece is zeros, and its slots are listed" {
  received = receive_five(good([0, 1, 3]))
  slots = five_slots_from("161da58daad0cae4dcd85d194e936bc8000000000000")
  expect received == Received { slots, damaged: [3, 4], rebuilt: 0, missing: 1 }

  items = decode_words(received)
  expect items[0] == :intact(write_word("a")) and items[2] == :intact(write_word("ate"))
  expect items[1] is :suspect(Suspect { trusted_size: 35, .. })
  expect items[3..].all(item => item is :suspect(Suspect { trusted_size: 0, .. }))
}

test "a frame of no slots is within limits of 0" {
  arrivals: List<List<u8>> = [hex("000000000000000000000000000f744682")]
  expect receive(arrivals, 0, 0, 0) == whole(erec.encode([]), 0)
  expect receive(arrivals, 0, -1, 0) fails :too_large
  expect receive(arrivals, 0, 0, -1) fails :too_large
}

test "receiving fails if no packet of the frame remains" {
  expect receive_five([]) fails :no_packets
  expect receive_five([[], hex("0007")]) fails :no_packets
  expect receive_five(
    five_packets(),
    frame_number: each(8, -1, 65_536 + 7),
    max_slots: each(5, 4),
  ) fails :no_packets
}

test "a frame that exceeds either limit is refused" {
  expect receive_five(five_packets(), max_slots: 4) fails :too_large
  expect receive_five(five_packets(), max_bytes: 21) fails :too_large

  // This claims 35 terabytes.
  forged = hex("0007ffffffffffff0000000000996600e2")
  expect receive([forged], 7, each(1_000_000, Int.max_value()), 10_000_000) fails :too_large
}

test "packets that differ conflict, wherever they come and whatever the limits" {
  piece = hex("161da58daad0cae4")
  other = each(
    five_packets(packet_size: 25)[0],
    make_packet(Header { ..five_header, count: 4 }, 0, piece),
    make_packet(Header { ..five_header, slot_size: 34 }, 0, piece),
    make_packet(Header { ..five_header, group_size: 1 }, 0, piece),
    make_packet(five_header, 1, piece),
    make_packet(five_header, 4, piece),
    make_packet(five_header, 2, hex("b70873616e640001")),  // Only its filling differs.
  )
  var arrivals = five_packets()
  arrivals.insert(each(0..6), other)
  expect receive_five(arrivals, max_slots: each(5, 4)) fails :conflict
}

test "packets of different sizes conflict, even with different numbers" {
  expect receive_five([five_packets()[0], five_packets(packet_size: 25)[1]]) fails :conflict
}

test "bad packets and other frames' packets conflict with nothing" {
  past_its_end = make_packet(Header { frame: 7, count: 1, slot_size: 8, group_size: 0 }, 1, [0])
  others =
    five_packets(frame_number: 8) + five_packets(frame_number: 8, packet_size: 25) + [past_its_end]
  expect receive_five(others + five_packets() + others) == whole(five_slots(), 0)
}

test "receiving's failures show as sentences" {
  expect "{ReceiveError.no_packets}" == "no good packet of the frame arrived"
  expect "{ReceiveError.conflict}" == "the frame's packets conflict"
  expect "{ReceiveError.too_large}" == "the frame exceeds max_slots or max_bytes"
}

test "a piece is rebuilt in each group that lacks one" {
  received = receive_five(good([4, 2, 3, 2]))
  expect received == whole(five_slots(), 2)
  expect decode_words(received) == five_words().map(word => Item.intact(word))
}

test "one repair packet is enough to receive a frame" {
  received = receive_five(good([3]))
  slots = five_slots_from("0000000000000000dcd85d194e936bc8000000000000")
  expect received == Received { slots, damaged: [0, 1, 3, 4], rebuilt: 1, missing: 2 }
  expect decode_words(received).filter(item => item is :intact(_)) == [:intact(write_word("ate"))]
}

test "a packet with any one bit flipped is ignored and rebuilt" {
  for bit in 0..192 {
    var arrivals = five_packets() + [[], five_packets(frame_number: 8)[1]]
    arrivals[1] = scratched(1, bit)
    expect receive_five(arrivals) == whole(five_slots(), 1)
  }
}

fn expect_repair_as_model(shape: Shape, sent: Slots, numbers: [Int], received: Received) {
  expect outcome_of(received)
    == packet_model.outcome_after_loss(shape.header(), sent.to_bytes(), shape.piece_size, numbers)
  expect_unlisted_as_sent(received, sent)
}

test "whatever is lost, repeated, reordered or corrupted, the unlisted slots are as sent" (
  shape: Shape,
  seed: Int,
) {
  var rng = random.new(seed), numbers = List<Int>(), arrivals = List<List<u8>>()
  sent = shape.random_slots(edit rng)
  loss_percent = rng.below(70)
  for number, packet in shape.packets_of(sent) {
    var corrupted = copy packet
    corrupted[rng.below(packet.size)] ^= u8(1 + rng.below(255))
    arrivals.push(corrupted)
    if rng.below(100) < loss_percent { continue }
    numbers.push(number)
    for _ in 0..=rng.below(3) { arrivals.push(packet) }
  }

  rng.shuffle(edit arrivals)
  if numbers.is_empty() {
    expect receive(arrivals, shape.frame, sent.count, sent.to_bytes().size) fails :no_packets
  } else {
    expect_repair_as_model(
      shape,
      sent,
      numbers,
      receive(arrivals, shape.frame, sent.count, sent.to_bytes().size),
    )
  }
}

test "every choice of a small frame's packets is received as the model says" {
  (count, slot_size) = each((0, 9), (3, 0), (1, 70), (5, 16), (7, 11), (20, 3))
  shape = Shape { frame: 7, count, slot_size, piece_size: 2, group_size: each(0, 1, 2, 3, 6) }
  var rng = random.new(1)
  sent = shape.random_slots(edit rng)
  for mix in shape.every_mix(sent, [:right, :lost], edit rng) {
    received = receive(mix.arrivals, shape.frame, max_slots: 20, max_bytes: 10)
    expect_repair_as_model(shape, sent, mix.good_numbers, received)
  }
}

test "losing any R packets in a row costs nothing" (shape: Shape, seed: Int) {
  var rng = random.new(seed)
  sent = shape.random_slots(edit rng)
  packets = shape.packets_of(sent)
  (data_count, repair_count) = packet_model.packet_counts(shape.header(), shape.piece_size)
  for first in 0..=data_count {
    var arrivals = copy packets
    arrivals.remove_range(first, first + repair_count)
    expect receive(arrivals, shape.frame, sent.count, sent.to_bytes().size)
      == whole(sent, min(repair_count, data_count - first))
  }
}

test "the largest group is rebuilt after one loss, and not after all but one" {
  var rng = random.new(1)
  sent = Slots.of_bytes(random_bytes(edit rng, 255), 255, 8)
  packets = send(sent, 7, 17, 255)
  expect receive(packets[1..], 7, 255, 255) == whole(sent, 1)
  expect receive(packets[255..], 7, 255, 255) is Received { rebuilt: 0, missing: 255, .. }
}

test "forged pieces give slots that are within the limits and can be decoded" (
  shape: Shape,
  max_slots: Count,
  max_bytes: u8,
  seed: Int,
) {
  var rng = random.new(seed), arrivals = List<List<u8>>()
  for number in 0..40 {
    piece = random_bytes(edit rng, shape.piece_size)
    if number == 0 or rng.below(4) > 0 { arrivals.push(make_packet(shape.header(), number, piece)) }
  }

  if shape.count > max_slots or shape.count * shape.slot_size > 8 * Int(max_bytes) {
    expect receive(arrivals, shape.frame, max_slots, max_bytes) fails :too_large
  } else {
    received = receive(arrivals, shape.frame, max_slots, max_bytes)
    expect received.slots.to_bytes().size <= max_bytes
      and decode_words(received).size == shape.count
  }
}
