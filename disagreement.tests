// Receiving good packets that hold wrong pieces.
import ./erec { Received, Slots, Suspect, receive, send }
import ./link { decode_words, five_packets, five_slots, whole, write_word }
import ./packet_model { hex }
import ./salvage { good, scratched, slots_of }

// A packet that's left over from an older frame with the same number and sizes.
fn old_packet(number: Int) -> List<u8> {
  slots = erec.encode(["a", "tiger", "bit", "my", "trousers"].map(word => write_word(word)))
  send(slots, 7, 24, 2)[number]
}

fn with_old_piece() -> Slots { slots_of("161da58daad0cae4c8d89a5d2e136bcbb70873616e64") }

test "an old data packet has its group's slots listed, even if another group is rebuilt" {
  (others, rebuilt) = each((good([0, 2, 3, 4]), 0), (good([2, 3, 4]), 1))
  received = receive(others + [old_packet(1)], 7, 5, 22, salvage: each(false, true))
  expect received == Received { slots: with_old_piece(), damaged: [1, 2, 3], rebuilt, missing: 0 }

  items = decode_words(received)
  expect items[0] == :intact(write_word("a"))
  expect items[1..4].all(item => item is :suspect(Suspect { trusted_size: 0, .. }))
  expect items[4] is :suspect(Suspect { trusted_size: 35, .. })
}

test "a burst that passes the checksum has its group's slots listed" {
  var arrivals = five_packets()
  for at, byte in hex("61d8f4ee") { arrivals[1][18 + at] ^= byte }
  received = receive(arrivals, 7, 5, 22, salvage: each(false, true))
  slots = slots_of("161da58daad0cae4dcd85d194e930a10b70873616e64")
  expect received == Received { slots, damaged: [1, 2, 3], rebuilt: 0, missing: 0 }

  fourth = decode_words(received)[3]
  expect fourth is :suspect(_) and fourth.bits() == write_word("aB")
}

test "an old repair packet has its group's slots listed, though they're right" {
  received = receive(good([0, 1, 2, 3]) + [old_packet(4)], 7, 5, 22, salvage: each(false, true))
  expect received == Received { slots: five_slots(), damaged: [0, 1, 3, 4], rebuilt: 0, missing: 0 }
  expect decode_words(received).filter(item => item is :intact(_)) == [:intact(write_word("ate"))]
}

test "a scratched repair packet contradicts nothing" {
  arrivals = good([0, 1, 2, 3]) + [scratched(4, 114)]
  expect receive(arrivals, 7, 5, 22, salvage: each(false, true)) == whole(five_slots(), 0)
}

test "a group that lacks a good packet isn't checked" {
  var arrivals = good([0, 2, 4]) + [old_packet(1)]
  if each(false, true) { arrivals.push(scratched(3, 191)) }
  expect receive(arrivals, 7, 5, 22, salvage: each(false, true)) == whole(with_old_piece(), 0)
}

test "a group that disagrees changes no failure" {
  is_on = each(false, true)
  expect receive(five_packets() + [old_packet(1)], 7, 5, 22, salvage: is_on) fails :conflict
  expect receive(good([0, 2, 3, 4]) + [old_packet(1)], 7, 4, 22, salvage: is_on) fails :too_large
}
