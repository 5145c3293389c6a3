// Fits self-ending bit strings into equal slots, so that every item starts at a known place with no
// index. The method is Redmill and Kingsbury's error-resilient entropy code (EREC).
//
// There's one slot for each item, and the slots are filled in stages. In each stage, every item
// puts as much of what it has left as fits into one slot, after what's already there. In stage 0
// that's its own slot, and offsets.stet says which it is in the later ones. Unused room is zeros.

pub module

part encoder

import ./bit_string
import ./offsets

pub type Bits = bit_string.Bits
pub type Reader = bit_string.Reader
pub type OutOfBits = bit_string.OutOfBits
pub type Width = bit_string.Width

// Equal slots, laid end to end. The slot size is in bits.
pub type Slots { pub readonly count: Size, pub readonly slot_size: Size, bits: Bits }

Slots is Equal

// Returns a copy of one slot, as for a checksum or a packet of its own.
pub fn Slots.slot(self, index: Int) -> Bits {
  require 0 <= index < @count

  @bits.slice(index * @slot_size, (index + 1) * @slot_size)
}
