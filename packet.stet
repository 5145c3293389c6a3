// One packet's bytes: a header of 12, a piece, and a checksum of 4. README.md has the format.

import crc

const header_size = 12
const checksum_size = 4

// How many of a packet's bytes aren't its piece.
pub const overhead = header_size + checksum_size

pub type FrameNumber = Int where 0 <= it <= 65_535
pub type PacketSize = Int where 17 <= it <= 65_535
pub type GroupSize = Int where 0 <= it <= 255

// A number that fits a field of three bytes.
pub type U24 = Int where 0 <= it <= 0xff_ffff

// What all the packets of one frame have in common.
pub data Frame {
  number: FrameNumber,
  slot_count: U24,
  slot_size: U24,
  group_size: GroupSize,
  packet_size: PacketSize,
}

pub fn Frame.piece_size(self) -> Size { @packet_size - overhead }

// Returns how many bytes the slots take.
pub fn Frame.byte_count(self) -> Size {
  claim 8 * (result - 1) < @slot_count * @slot_size <= 8 * result

  (@slot_count * @slot_size).ceil_div(8)
}

pub fn Frame.data_count(self) -> Size {
  // As few as hold the slots, but at least one.
  claim result >= 1 and result * @piece_size() >= @byte_count()
  claim result == 1 or (result - 1) * @piece_size() < @byte_count()

  max(@byte_count().ceil_div(@piece_size()), 1)
}

// Returns the number of groups, each of which has one repair packet.
pub fn Frame.group_count(self) -> Size {
  claim result <= @data_count() and (result == 0) == (@group_size == 0)
  claim result == 0 or (result - 1) * @group_size < @data_count() <= result * @group_size

  if @group_size == 0 { 0 } else { @data_count().ceil_div(@group_size) }
}

pub fn Frame.packet_count(self) -> Size { @data_count() + @group_count() }

// Returns the number of the piece that holds a bit of the slots.
pub fn Frame.piece_of_bit(self, at: Size) -> Size { at / 8 / @piece_size() }

pub data Packet { frame: Frame, number: U24, piece: [u8] }

// The format, for claims.
pub spec fn Packet.is_written_as(self, bytes: [u8]) -> Bool {
  opaque

  @frame.is_shown_by(bytes)
    and three_bytes(bytes, 9) == @number
    and bytes[12..bytes.size - 4] == @piece
    and bytes.be32(bytes.size - 4) == crc.crc32_of(0, bytes[..bytes.size - 4])
}

// Whether the bytes are a scratched packet of this frame that shows this number.
pub spec fn Frame.is_scratched(self, number: Int, bytes: [u8]) -> Bool {
  opaque

  @is_shown_by(bytes)
    and three_bytes(bytes, 9) == number
    and number < @packet_count()
    and bytes.be32(bytes.size - 4) != crc.crc32_of(0, bytes[..bytes.size - 4])
}

// Whether the bytes have the size and the first nine bytes of this frame's packets.
spec fn Frame.is_shown_by(self, bytes: [u8]) -> Bool {
  bytes.size == @packet_size
    and bytes[0] * 256 + bytes[1] == @number
    and three_bytes(bytes, 2) == @slot_count
    and three_bytes(bytes, 5) == @slot_size
    and bytes[8] == @group_size
}

spec fn three_bytes(bytes: [u8], at: Int) -> Int {
  require 0 <= at <= bytes.size - 3

  bytes[at] * 65_536 + bytes[at + 1] * 256 + bytes[at + 2]
}

pub fn Packet.to_bytes(self) -> List<u8> {
  require @piece.size == @frame.piece_size()
  claim @is_written_as(result)
  claim never panics

  var bytes = List<u8>()
  bytes.reserve(@frame.packet_size)
  bytes.put_be16(u16(@frame.number))
  put_be24(edit bytes, @frame.slot_count)
  put_be24(edit bytes, @frame.slot_size)
  bytes.push(u8(@frame.group_size))
  put_be24(edit bytes, @number)
  bytes.extend(@piece)
  bytes.put_be32(crc.crc32(0, bytes))
  bytes
}

// Returns none if the packet is bad.
pub fn Packet.parse(bytes: [u8]) -> Packet? {
  claim if result is some(packet) {
    packet.is_written_as(bytes) and packet.number < packet.frame.packet_count()
  }

  claim every packet: Packet {
    if packet.is_written_as(bytes) and packet.number < packet.frame.packet_count() {
      result == packet
    }
  }

  claim never panics
  claim terminates

  packet = try Packet.parse_unchecked(bytes)
  if passes_checksum(bytes) { packet } else { none }
}

// Returns a packet of this frame whose checksum is wrong, so its number and piece may be wrong too.
pub fn Packet.parse_scratched(bytes: [u8], frame: Frame) -> Packet? {
  claim every number: Int {
    frame.is_scratched(number, bytes) == (result is some(packet) and packet.number == number)
  }

  claim if result is some(packet) {
    packet.number < frame.packet_count()
      and bytes.size == frame.packet_size
      and packet.piece == bytes[12..bytes.size - 4]
  }

  claim never panics
  claim terminates

  packet = try Packet.parse_unchecked(bytes)
  if packet.frame == frame and not passes_checksum(bytes) { packet } else { none }
}

// Ignores the checksum. Returns none if the size or the packet number is out of range.
pub fn Packet.parse_unchecked(bytes: [u8]) -> Packet? {
  packet_size = try PacketSize.of(bytes.size)
  frame = Frame {
    number: bytes.load_be16(0),
    slot_count: load_be24(bytes, 2),
    slot_size: load_be24(bytes, 5),
    group_size: bytes[8],
    packet_size,
  }

  number = load_be24(bytes, 9)
  if number >= frame.packet_count() { return none }
  Packet { frame, number, piece: bytes[header_size..packet_size - checksum_size] }
}

fn passes_checksum(bytes: [u8]) -> Bool {
  require bytes.size >= checksum_size

  end = bytes.size - checksum_size
  bytes.load_be32(end) == crc.crc32(0, bytes[..end])
}

// Changing any one byte of a good packet makes it bad.
pub proof fn changed_byte_is_caught(bytes: [u8], at: Int, byte: u8) {
  require Packet.parse(bytes) is not none, 0 <= at < bytes.size, byte != bytes[at]
  claim Packet.parse(bytes.with_item_at(at, byte)) is none

  end = bytes.size - checksum_size
  if at < end { crc.crc32_shows_change(0, bytes[..end], at, byte) }
}

fn put_be24(edit bytes: List<u8>, number: U24) {
  bytes.push(u8(number / 0x1_0000))
  bytes.put_be16(u16(number % 0x1_0000))
}

fn load_be24(bytes: [u8], at: Size) -> U24 {
  require at + 3 <= bytes.size

  Int(bytes[at]) * 0x1_0000 + bytes.load_be16(at + 1)
}
