// Fits self-ending bit strings into equal slots, so that every item starts at a known place with no
// index. The method is Redmill and Kingsbury's error-resilient entropy code (EREC).
//
// There's one slot for each item, and the slots are filled in stages. In each stage, every item
// puts as much of what it has left as fits into one slot, after what's already there. In stage 0
// that's its own slot, and offsets.stet says which it is in the later ones. Unused room is zeros.

pub module

part encoder, decoder, sender, receiver, assembly, promises, packet_promises
part proofs/encoder, proofs/decoder, proofs/transfer, proofs/blame, proofs/receiver

import ./bit_string { digits_of_bytes }
import ./layout { Layout, skipping, turn_after }
import ./offsets { Visit }
import ./packet { Frame, FrameNumber, GroupSize, Packet, PacketSize, U24 }
import ./pieces { Pieces, byte_is_in_a_piece }
import ./repair { Tally }

pub type Bits = bit_string.Bits
pub type Reader = bit_string.Reader
pub type ReadError = bit_string.ReadError
pub type Width = bit_string.Width

// Equal slots, laid end to end. The slot size is in bits.
pub type Slots { pub readonly count: Size, pub readonly slot_size: Size, bits: Bits }
  claim @bits.size == @count * @slot_size

Slots is Equal

// The bits of all the slots, for claims.
pub spec fn Slots.digits(self) -> [Bool] { @bits.digits() }

pub proof fn equal_digits_are_equal_slots(a: Slots, b: Slots) {
  require a.count == b.count, a.slot_size == b.slot_size
  claim (a == b) == (a.digits() == b.digits())

  bit_string.equal_digits_are_equal_bits(a.bits, b.bits)
}

// The bits of one slot, for claims.
pub spec fn Slots.slot_digits(self, index: Int) -> [Bool] {
  require 0 <= index < @count
  claim result.size == @slot_size

  @digits()[index * @slot_size..(index + 1) * @slot_size]
}

// Returns a copy of one slot, as for a checksum or a packet of its own.
pub fn Slots.slot(self, index: Int) -> Bits {
  require 0 <= index < @count
  claim result.digits() == @slot_digits(index)

  @bits.slice(index * @slot_size, (index + 1) * @slot_size)
}

// Returns all the slots, with no gaps between them and zeros to fill the last byte. The count and
// the slot size aren't included, so send those by some way that's safe from damage.
pub fn Slots.to_bytes(self) -> List<u8> {
  claim result.size == (@count * @slot_size).ceil_div(8)
  claim digits_of_bytes(result)[..@count * @slot_size] == @digits()

  @bits.to_bytes()
}

// The bytes were too many or too few for the slots.
pub data WrongSize { byte_count: Size, count: Size, slot_size: Size }

WrongSize is Shown {
  fn text(self) -> Text {
    "{@byte_count} bytes is the wrong size for {@count} slots of {@slot_size} bits"
  }
}

// Undoes `to_bytes`. Bytes of the wrong size are refused, since a wrong count or slot size would
// misplace every item. If some were lost, put zeros in their place and list their slots as damaged.
pub fn Slots.of_bytes(bytes: [u8], count: Size, slot_size: Size) -> Slots fails WrongSize {
  claim never panics
  claim fails == (bytes.size != (count * slot_size).ceil_div(8))
  claim if succeeds { result.count == count and result.slot_size == slot_size }
  claim if succeeds {
    result.digits() == digits_of_bytes(bytes)[..count * slot_size]
  }

  if count.checked_mul(slot_size) is some(size) and size.ceil_div(8) == bytes.size {
    bits = Bits.of_bytes(bytes, size) else panic("the bytes were just measured")
    return Slots { count, slot_size, bits }
  }

  fail WrongSize { byte_count: bytes.size, count, slot_size }
}
