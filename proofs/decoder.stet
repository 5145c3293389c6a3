// What the decoder's loops keep true, whatever the bits are and whatever `read_item` says.
part of erec

spec fn Item.trusts_only_its_bits(self) -> Bool {
  if self is :suspect(suspect) { suspect.trusted_size <= suspect.bits.size } else { true }
}

// Whether these are different items, which aren't intact, and each has at most `room` bits.
spec fn can_wait(items: [Item], waiting: [Size], room: Int) -> Bool {
  waiting.all_distinct(index => index) and every index in waiting {
    items.get(index) is some(item)
      and item is not :intact(_)
      and item.trusts_only_its_bits()
      and item.bits().size <= room
  }
}

// Whether `size` is the right answer for any item that `read_item` knows the end of.
spec fn is_measured(size: Size?, digits: [Bool], index: Int) -> Bool {
  every item: Bits {
    if answers_fit(item, index) { is_right_size(size, digits, item.digits()) }
  }
}

// What stage 0 leaves for an item, given the size that was found in its own slot.
spec fn is_read_from_slot(item: Item, size: Size?, digits: [Bool], is_damaged: Bool) -> Bool {
  if size is some(length) {
    length <= digits.size and item.is_whole(digits[..length], is_damaged)
  } else {
    true
  }
}

// What stage 0 was given, and the sizes that it found.
spec data OwnSlots { slots: Slots, is_damaged: List<Bool>, sizes: List<Size?> }

spec fn OwnSlots.gave(self, items: [Item]) -> Bool {
  @is_damaged.size == @slots.count
    and @sizes.size == @slots.count
    and items.size == @slots.count
    and every index, size in @sizes {
      is_read_from_slot(items[index], size, @slots.slot_digits(index), @is_damaged[index])
    }
}

// Whether the items that ended in their own slots are as they were, and aren't waiting.
spec fn leaves_ended_items(before: [Item], after: [Item], sizes: [Size?], waiting: [Size]) -> Bool {
  every index, size in sizes {
    size is none or (after.get(index) == before.get(index) and not waiting.has(index))
  }
}

spec fn Spare.digits(self) -> [Bool] {
  opaque

  claim result.size == @bits.size - @start

  @bits.digits()[@start..]
}

spec fn is_pushed(before: Spare, digits: [Bool], after: Spare) -> Bool {
  after.digits() == digits + before.digits()
    and if before.trusted_size is some(trusted) {
      after.trusted_size is some(now) and now == trusted + digits.size
    } else {
      after.trusted_size is none
    }
}

// Whether `found` is the first `size` of the spare bits, and is only intact if they were trusted.
spec fn is_taken(before: Spare, size: Size?, found: Item, after: Spare) -> Bool {
  length = size else before.digits().size
  if length > before.digits().size { return false }
  if found.bits().digits() != before.digits()[..length]
      or after.digits() != before.digits()[length..] {
    return false
  }

  match before.trusted_size {
    none => after.trusted_size is none
      and if size is none { found is :unfinished(_) } else { found is :intact(_) }
    some(trusted) if size is not none and length <= trusted =>
      found is :intact(_) and after.trusted_size is some(left) and left == trusted - length
    some(trusted) =>
      found is :suspect(suspect) and suspect.trusted_size == trusted and after.trusted_size == 0
  }
}

// A size has to be more than `too_few`, so it can't be right for an item that ends within those.
spec fn is_right_size_after(too_few: Int, size: Size?, digits: [Bool], item: [Bool]) -> Bool {
  (size is none or (size else 0) > too_few)
    and ((item.size <= too_few and item.is_prefix_of(digits)) or is_right_size(size, digits, item))
}
