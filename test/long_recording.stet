// Sorts and salvages long recordings through the built package, as README.md says to, and prints
// how long each took.
import random
import ../erec { Received, Slots }

// This is many times what the longest takes, but far less than if the work grew with the square of
// the frames.
const time_limit = 30s

const slot_count = 32_400
const byte_count = 6 * slot_count

data Mismatch { frame_number: Int }
data TooSlow { frame_count: Size, ms: Int }

// Every packet arrives, but one in seven has bit 807 flipped.
fn record(frame_count: Size) -> List<List<u8>> {
  var rng = random.new(1), arrivals = List<List<u8>>()
  slots = Slots.of_bytes(List.filled_by(byte_count, _ => u8(rng.below(256))), slot_count, 48)
  for frame_number in 0..frame_count {
    var packets = erec.send(slots, frame_number, 188, 10)
    for number in 6..packets.size by 7 { packets[number][100] ^= 1 }
    arrivals.append(packets)
  }

  arrivals
}

fn try_recording(frame_count: Size) {
  arrivals = record(frame_count)
  started = Clock.monotonic()
  var shares = Map<Int, List<List<u8>>>()
  for bytes in take arrivals {
    frame_number = erec.frame_number_of(bytes, salvage: true) else continue
    shares.get_or_insert(frame_number, []).push(bytes)
  }

  for frame_number in 0..frame_count {
    share = shares.get(frame_number) else fail Mismatch { frame_number }
    if share.size != 1_245 { fail Mismatch { frame_number } }
    received = erec.receive(share, frame_number, slot_count, byte_count, salvage: true)
    if received.damaged.size != 3_227
        or received is not Received { salvaged: 110, rebuilt: 51, missing: 0, .. } {
      fail Mismatch { frame_number }
    }
  }

  taken = Clock.monotonic() - started
  if taken > time_limit { fail TooSlow { frame_count, ms: taken.ms() } }
  Console.print("{frame_count} frames: {taken.ms()} ms")
}

fn main() {
  for frame_count in [500, 1_000, 2_000] { try_recording(frame_count) }
}
