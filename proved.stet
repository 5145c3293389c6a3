// The rules that take several calls to state. This file is only here for its proofs.
import ./bit_string
import ./erec { Bits, Slots }

pub proof fn bits_survive_as_bytes(bits: Bits) {
  claim Bits.of_bytes(bits.to_bytes(), bits.size) == bits

  if Bits.of_bytes(bits.to_bytes(), bits.size) is some(restored) {
    bit_string.equal_digits_are_equal_bits(restored, bits)
  }
}

pub proof fn slots_survive_as_bytes(slots: Slots) {
  claim Slots.of_bytes(slots.to_bytes(), slots.count, slots.slot_size) == slots

  erec.equal_digits_are_equal_slots(
    Slots.of_bytes(slots.to_bytes(), slots.count, slots.slot_size),
    slots,
  )
}
