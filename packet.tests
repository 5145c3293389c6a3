import ./erec { frame_number_of }
import ./packet_helpers { flipped }
import ./packet_model { hex, with_checksum }

test "each field has its place, with its highest byte first" {
  frame = Frame {
    number: 0xf1f2,
    slot_count: 0xe1_e2e3,
    slot_size: 0xd1_d2d3,
    group_size: 0xc1,
    packet_size: 18,
  }

  piece = hex("a1a2")
  packet = Packet { frame, number: 0xb1_b2b3, piece }
  bytes = with_checksum(hex("f1f2 e1e2e3 d1d2d3 c1 b1b2b3 a1a2"))
  expect packet.to_bytes() == bytes
  expect Packet.parse(bytes) == packet
  expect frame_number_of(bytes) == 0xf1f2
}

test "a packet with a flipped bit, or one that's cut short, has no frame number" {
  good = hex("0007 000005 000023 02 000001 dcd85d194e936bc8 491071d5")
  expect frame_number_of(good) == 7
  for size in 0..good.size { expect frame_number_of(good[..size]) is none }
  for bit in 0..192 { expect frame_number_of(flipped(good, [bit])) is none }
}

test "a packet whose size is out of range is bad, even with the right checksum" {
  (size, is_good) = each((4, false), (16, false), (17, true), (65_535, true), (65_536, false))
  expect (frame_number_of(with_checksum(List.filled(size - 4, u8(0)))) is not none) == is_good
}

test "a packet is bad if its own header leaves no room for its number" {
  (group_size, last) = each((0, 2), (1, 5), (2, 4), (255, 3))
  for number in 0..8 {
    body = hex("0007 000005 000023 {group_size.hex(2)} {number.hex(6)} 0000000000000000")
    expect (frame_number_of(with_checksum(body)) is not none) == (number <= last)
  }
}

test "a packet is scratched if just its piece, its checksum or a number in range is wrong" {
  frame = Frame { number: 7, slot_count: 5, slot_size: 35, group_size: 2, packet_size: 24 }
  good = hex("0007 000005 000023 02 000001 dcd85d194e936bc8 491071d5")
  expect Packet.parse_scratched(good, frame) is none
  for bit in 0..192 {
    bytes = flipped(good, [bit])

    // Bits 94 and 95 make its number 3 and 0, and bits 72 to 93 make it 5 or more.
    if bit < 94 {
      expect Packet.parse_scratched(bytes, frame) is none
    } else {
      expect Packet.parse_scratched(bytes, frame)
        == Packet { frame, number: bytes[11], piece: bytes[12..20] }
    }
  }
}

test "a packet of another size isn't scratched" {
  frame = Frame { number: 7, slot_count: 5, slot_size: 35, group_size: 2, packet_size: 24 }
  long = hex("0007 000005 000023 02 000001 dcd85d194e936bc8 00000000 0000")
  for size in 0..=long.size {
    expect (Packet.parse_scratched(long[..size], frame) is not none) == (size == 24)
  }
}
