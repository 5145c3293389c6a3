// Sorting arrivals by their frame number.
import random
import ./erec { ReceiveError, Received, frame_number_of, receive }
import ./packet_helpers {
  Count, Shape, five_packets, five_slots, flipped, good, receive_five, scratched, whole,
}

test "a packet whose checksum is wrong has a frame number only with salvage on" {
  packet = five_packets()[2]
  (bytes, number) = each(
    (flipped(packet, [114]), 7),
    (flipped(packet, [191]), 7),
    (flipped(packet, [15]), 6),
    (List.filled(17, u8(0)), 0),
    (List.filled(65_535, u8(0)), 0),
  )
  expect frame_number_of(bytes, salvage: true) == number
  expect frame_number_of(bytes, salvage: false) is none and frame_number_of(bytes) is none
}

test "a good packet has the same frame number with salvage on or off" {
  expect frame_number_of(five_packets()[2], salvage: each(false, true)) == 7
}

test "a size or a packet number that's out of range gives no frame number, even with salvage on" {
  packet = five_packets()[2]
  bytes = each(
    flipped(packet, [93, 94, 95]),
    copy packet[..16],
    copy packet[..0],
    packet + List.filled(65_536 - 24, u8(0)),
    List.filled(65_536, u8(0)),
  )
  expect frame_number_of(bytes, salvage: each(false, true)) is none
}

test "frame_number_of can be passed as a function of just the bytes" {
  arrivals = [five_packets()[0], flipped(five_packets()[1], [191])]
  expect arrivals.filter_map(frame_number_of) == [7]
}

fn share_of(arrivals: [List<u8>], frame_number: Int) -> List<List<u8>> {
  arrivals.filter(bytes => frame_number_of(bytes, salvage: true) == frame_number)
}

test "a scratch in its frame number sorts a packet into a frame that was never sent" {
  arrivals = good([0, 1]) + [scratched(2, 15)] + good([3, 4])
  expect share_of(arrivals, 6) == [scratched(2, 15)]

  salvage = each(false, true)
  expect receive_five(share_of(arrivals, 6), salvage, frame_number: 6) fails :no_packets
  expect receive_five(share_of(arrivals, 7), salvage) == whole(five_slots(), 1)
}

type Answer = received(Received) | failed(ReceiveError)

fn answer(arrivals: [List<u8>], frame_number: Int, max_slots: Int, salvage: Bool) -> Answer {
  received = receive(arrivals, frame_number, max_slots, 1_000, salvage) catch error {
    return :failed(error)
  }

  :received(received)
}

// Frames 0 to 2 have the same sizes, so a scratch can move a packet from one to another. A few
// packets come from a second sending with one of their numbers, or from frame 3.
fn damaged_recording(shape: Shape, edit rng: random.Rng) -> List<List<u8>> {
  var arrivals = List<List<u8>>()
  for (frame, good_percent) in [(0, 90), (1, 50), (2, rng.below(100)), (rng.below(4), 10)] {
    for packet in Shape { ..shape, frame: u16(frame) }.packets_of(shape.random_slots(edit rng)) {
      if rng.below(100) < good_percent { arrivals.push(packet) }
      arrivals.push(match rng.below(4) {
        0 => flipped(packet, [14 + rng.below(2)])
        1 => copy packet[..rng.below(packet.size)]
        else => flipped(packet, [rng.below(8 * packet.size)])
      })
    }
  }

  rng.shuffle(edit arrivals)
  arrivals
}

test "each frame gets the same answer from its own share as from all the arrivals" (
  shape: Shape,
  max_slots: Count,
  seed: Int,
) {
  var rng = random.new(seed)
  arrivals = damaged_recording(shape, edit rng)
  for frame in 0..5 {
    share = share_of(arrivals, frame)
    for (limit, salvage) in [(shape.count, false), (shape.count, true), (max_slots, true)] {
      expect answer(share, frame, limit, salvage) == answer(arrivals, frame, limit, salvage)
    }
  }
}
