// Packets as README.md describes them, slowly and bit by bit. It calls none of the package's code.
import codec

// Reads hex, in which spaces are only for reading.
pub fn hex(text: Str) -> List<u8> {
  codec.from_hex(text.replace(" ", "")) else panic("not hex: {text}")
}

fn field(number: Int, size: Size) -> List<u8> {
  List.filled_by(size, at => u8(number / 256.pow(size - 1 - at) % 256))
}

pub fn with_checksum(body: [u8]) -> List<u8> {
  var register = 0xffff_ffff
  for byte in body {
    register ^= byte
    for _ in 0..8 { register = (register >> 1) ^ (register % 2 * 0xedb8_8320) }
  }

  concat([body, field(register ^ 0xffff_ffff, 4)])
}

pub data Header { frame: Int, count: Size, slot_size: Size, group_size: Int }

pub fn make_packet(header: Header, number: Int, piece: [u8]) -> List<u8> {
  sizes = field(header.count, 3) + field(header.slot_size, 3) + field(header.group_size, 1)
  with_checksum(concat([field(header.frame, 2), sizes, field(number, 3), piece]))
}

// Returns D and R.
pub fn packet_counts(header: Header, piece_size: Int) -> (Int, Int) {
  var data_count = 1, repair_count = 0
  while 8 * data_count * piece_size < header.count * header.slot_size { data_count += 1 }
  while header.group_size > 0 and repair_count * header.group_size < data_count {
    repair_count += 1
  }

  (data_count, repair_count)
}

pub fn plain_send(header: Header, bytes: [u8], piece_size: Size) -> List<List<u8>> {
  (data_count, repair_count) = packet_counts(header, piece_size)
  var pieces = List.filled(data_count + repair_count, List.filled(piece_size, u8(0)))
  for at, byte in bytes { pieces[at / piece_size][at % piece_size] = byte }
  for repair in data_count..data_count + repair_count {
    for member in 0..data_count {
      if member % repair_count != repair % repair_count { continue }
      for at in 0..piece_size { pieces[repair][at] ^= pieces[member][at] }
    }
  }

  List.filled_by(pieces.size, number => make_packet(header, number, pieces[number]))
}

pub data Outcome {
  bytes: List<u8>,
  damaged: List<Int> = [],
  rebuilt: Size = 0,
  missing: Size = 0,
  salvaged: Size = 0,
}

// What should be received if just these numbers arrive, as they were sent. It starts from the bytes
// that were sent, so it needs no exclusive-or.
pub fn outcome_after_loss(
  header: Header,
  bytes: [u8],
  piece_size: Size,
  arrived: [Int],
) -> Outcome {
  (data_count, repair_count) = packet_counts(header, piece_size)
  lost = List
    .filled_by(data_count + repair_count, number => number)
    .filter(number => not arrived.has(number))
  var expected = Outcome { bytes }
  for number in lost {
    if number >= data_count { continue }
    if repair_count > 0
        and lost.count(other => other % repair_count == number % repair_count) == 1 {
      expected.rebuilt += 1
      continue
    }

    expected.missing += 1
    for bit in 8 * piece_size * number
        ..min(8 * piece_size * (number + 1), header.count * header.slot_size) {
      expected.bytes[bit / 8] = 0
      expected.damaged.push_unique(bit / header.slot_size)
    }
  }

  expected
}

// What should be received from any arrivals, if all the good packets have this header and size.
pub fn plain_receive(
  header: Header,
  piece_size: Size,
  arrivals: [List<u8>],
  salvage: Bool,
) -> Outcome {
  (data_count, repair_count) = packet_counts(header, piece_size)
  like = make_packet(header, 0, List.filled(piece_size, u8(0)))
  ours = arrivals.filter(bytes => bytes.size == like.size and bytes[..9] == like[..9])
  var pieces = Map<Int, List<u8>>()
  _ = take_first(edit pieces, ours.filter(bytes => is_checked(bytes)), data_count + repair_count)
  disagreeing = disagreeing_numbers(pieces, data_count, repair_count)
  sure = rebuild_lone(edit pieces, data_count, repair_count)
  to_salvage = ours.filter(bytes => salvage and not is_checked(bytes))
  taken = take_first(edit pieces, to_salvage, data_count + repair_count)
  unsure = rebuild_lone(edit pieces, data_count, repair_count)

  var expected = Outcome { bytes: [], rebuilt: sure.size + unsure.size }
  for number in 0..data_count {
    expected.bytes.extend(pieces.get(number) else List.filled(piece_size, u8(0)))
    if taken.has(number) { expected.salvaged += 1 }
    if not pieces.has(number) { expected.missing += 1 }
    if pieces.has(number) and not (taken + unsure + disagreeing).has(number) { continue }
    for bit in 8 * piece_size * number
        ..min(8 * piece_size * (number + 1), header.count * header.slot_size) {
      expected.damaged.push_unique(bit / header.slot_size)
    }
  }

  // The slots keep none of the bits that come after them.
  for bit in header.count * header.slot_size..8 * expected.bytes.size {
    expected.bytes[bit / 8] &= ~(u8(0x80) >> (bit % 8))
  }

  expected.bytes.truncate((header.count * header.slot_size).ceil_div(8))
  expected
}

pub fn is_checked(bytes: [u8]) -> Bool { with_checksum(bytes[..bytes.size - 4]) == bytes }

// Gives each number that has no piece that of its first packet, and returns those numbers.
fn take_first(edit pieces: Map<Int, List<u8>>, packets: [List<u8>], count: Int) -> List<Int> {
  var taken = List<Int>()
  for number in 0..count {
    if pieces.has(number) { continue }
    first = packets.first_where(bytes => bytes[9..12] == field(number, 3)) else continue
    pieces[number] = copy first[12..first.size - 4]
    taken.push(number)
  }

  taken
}

// Rebuilds each data piece that's all that its group lacks, and returns their numbers.
fn rebuild_lone(edit pieces: Map<Int, List<u8>>, data_count: Int, repair_count: Int) -> List<Int> {
  var rebuilt = List<Int>()
  for group in 0..repair_count {
    members = members_of(group, data_count, repair_count)
    [lacked] = members.filter(number => not pieces.has(number)) else continue
    if lacked >= data_count { continue }
    pieces[lacked] = exclusive_or(members.filter_map(number => copy pieces.get(number)))
    rebuilt.push(lacked)
  }

  rebuilt
}

// Returns the numbers in each whole group whose repair piece isn't the exclusive-or of its data.
fn disagreeing_numbers(
  pieces: Map<Int, List<u8>>,
  data_count: Int,
  repair_count: Int,
) -> List<Int> {
  var numbers = List<Int>()
  for group in 0..repair_count {
    members = members_of(group, data_count, repair_count)
    held = members.filter_map(number => copy pieces.get(number))
    if held.size == members.size and held[held.size - 1] != exclusive_or(held[..held.size - 1]) {
      numbers.extend(members)
    }
  }

  numbers
}

// The repair packet's number is the last.
fn members_of(group: Int, data_count: Int, repair_count: Int) -> List<Int> {
  List
    .filled_by(data_count + repair_count, number => number)
    .filter(number => number % repair_count == group)
}

fn exclusive_or(pieces: [List<u8>]) -> List<u8> {
  var mixed = List.filled(pieces[0].size, u8(0))
  for piece in pieces {
    for at, byte in piece { mixed[at] ^= byte }
  }

  mixed
}
