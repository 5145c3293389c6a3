// Sends and receives large frames through the built package, in shapes that would take hours if the
// work grew with the square of the packets or the slots, and prints how long each took.
import random
import ../erec { Received, Slots }
import ../packet { Frame, Packet }

// This is many times what the slowest call takes, so only a change in its growth should exceed it.
const time_limit = 60s

data Mismatch { shape: Text }
data TooSlow { shape: Text, ms: Int }

fn random_slots(count: Size, slot_size: Size) -> Slots {
  var rng = random.new(1)
  bytes = List.filled_by((count * slot_size).ceil_div(8), _ => u8(rng.below(256)))
  Slots.of_bytes(bytes, count, slot_size)
}

fn report_time(shape: Str, started: MonotonicTime) {
  taken = Clock.monotonic() - started
  if taken > time_limit { fail TooSlow { shape, ms: taken.ms() } }
  Console.print("{shape}: {taken.ms()} ms")
}

// The packets from `first` up to `end` are lost, and `rebuilt` of them are data packets.
data Burst { packet_count: Size, first: Size, end: Size, rebuilt: Size }

// The packets that aren't lost arrive in reverse order.
fn try_burst(shape: Str, slots: Slots, packet_size: Int, group_size: Int, burst: Burst) {
  started = Clock.monotonic()
  var packets = erec.send(slots, 7, packet_size, group_size)
  report_time("{shape}, sent", started)
  if packets.size != burst.packet_count { fail Mismatch { shape } }

  packets.remove_range(burst.first, burst.end)
  packets.reverse()
  arrived = Clock.monotonic()
  received = erec.receive(packets, 7, slots.count, (slots.count * slots.slot_size).ceil_div(8))
  report_time("{shape}, received", arrived)
  if received != Received { slots, damaged: [], rebuilt: burst.rebuilt, missing: 0 } {
    fail Mismatch { shape }
  }
}

// Packet 0 arrives whole, those from 1 up to `first` are lost, and the rest have their last bit
// flipped. Every slot from `first_listed` on should be listed.
data Scratches { first: Size, first_listed: Size, salvaged: Size, rebuilt: Size }

fn try_salvage(shape: Str, slots: Slots, packet_size: Int, group_size: Int, scratches: Scratches) {
  Scratches { first, first_listed, salvaged, rebuilt } = scratches
  var packets = erec.send(slots, 7, packet_size, group_size)
  packets.remove_range(1, first)
  for at in 1..packets.size { packets[at][packet_size - 1] ^= 1 }

  max_bytes = (slots.count * slots.slot_size).ceil_div(8)
  started = Clock.monotonic()
  received = erec.receive(packets, 7, slots.count, max_bytes, salvage: true)
  report_time("{shape}, salvaged", started)
  damaged = List.filled_by(slots.count - first_listed, at => first_listed + at)
  if received != Received { slots, damaged, rebuilt, missing: 0, salvaged } {
    fail Mismatch { shape }
  }
}

// Every packet arrives, but packet 0 is from a sending whose slots differ in their first bit.
fn try_old_packet(shape: Str, slots: Slots, packet_size: Int, group_size: Int, damaged: [Int]) {
  var bytes = slots.to_bytes()
  bytes[0] ^= 0x80
  others = Slots.of_bytes(bytes, slots.count, slots.slot_size)
  old_packet = copy erec.send(others, 7, packet_size, group_size)[0]
  var packets = erec.send(slots, 7, packet_size, group_size)
  packets[0] = old_packet

  started = Clock.monotonic()
  received = erec.receive(packets, 7, slots.count, bytes.size)
  report_time("{shape}, with an old packet", started)
  if received != Received { slots: others, damaged, rebuilt: 0, missing: 0 } {
    fail Mismatch { shape }
  }
}

// One packet claims more packets than can be numbered, and is within the limits.
fn try_lone_packet() {
  count = 10_000_000
  frame = Frame { number: 7, slot_count: count, slot_size: 8, group_size: 1, packet_size: 17 }
  forged = Packet { frame, number: 0, piece: [0xff] }.to_bytes()
  started = Clock.monotonic()
  received = erec.receive([forged], 7, count, count)
  report_time("a lone packet", started)
  if received.missing != count - 1 or received.damaged != List.filled_by(count - 1, at => at + 1) {
    fail Mismatch { shape: "a lone packet" }
  }
}

// Each of these claims 35 terabytes. Their numbers share their low bits, to crowd a weak hash
// table.
fn try_refusal() {
  most = 0xff_ffff
  frame = Frame { number: 7, slot_count: most, slot_size: most, group_size: 1, packet_size: 17 }
  forged = List.filled_by(1 << 18, at => Packet { frame, number: at << 6, piece: [0] }.to_bytes())
  started = Clock.monotonic()
  _ = erec.receive(forged, 7, 1_000_000, 10_000_000) catch :too_large {
    return report_time("forged packets, refused", started)
  }

  fail Mismatch { shape: "forged packets" }
}

fn main() {
  usual = Burst { packet_count: 34_884 + 3_489, first: 33_000, end: 36_489, rebuilt: 1_884 }
  try_burst("a million slots", random_slots(1_000_000, 48), 188, 10, usual)

  all_data = Burst { packet_count: 2_000_000, first: 0, end: 1_000_000, rebuilt: 1_000_000 }
  try_burst("a million groups", random_slots(1_000_000, 8), 17, 1, all_data)

  one_each = Burst { packet_count: 2_097_152 + 8_225, first: 5, end: 8_230, rebuilt: 8_225 }
  try_burst("the largest slot", random_slots(1, 0xff_ffff), 17, 255, one_each)

  only_one = Burst { packet_count: 34, first: 32, end: 33, rebuilt: 1 }
  try_burst("the most slots", random_slots(0xff_ffff, 1), 65_535, 255, only_one)

  first_half = Burst { packet_count: 1 << 24, first: 0, end: 1 << 23, rebuilt: 1 << 23 }
  try_burst("the most packets", random_slots(1 << 23, 8), 17, 1, first_half)

  none_lost = Scratches { first: 1, first_listed: 28, salvaged: 34_883, rebuilt: 0 }
  try_salvage("a million slots", random_slots(1_000_000, 48), 188, 10, none_lost)

  only_repairs = Scratches { first: 1 << 23, first_listed: 1, salvaged: 0, rebuilt: (1 << 23) - 1 }
  try_salvage("the most packets", random_slots(1 << 23, 8), 17, 1, only_repairs)

  // Pieces 0, 3,489 and so on to 31,401 each reach 29 slots, of which the last is 900,190.
  firsts = [0, 100_018, 200_036, 300_054, 400_072, 500_090, 600_108, 700_126, 800_144, 900_162]
  first_group = firsts.flat_map(first => List.filled_by(29, at => first + at))
  try_old_packet("a million slots", random_slots(1_000_000, 48), 188, 10, first_group)
  try_old_packet("the most packets", random_slots(1 << 23, 8), 17, 1, [0])

  try_lone_packet()
  try_refusal()
}
