// What the decoder's loops keep true, whatever the bits are and whatever `read_item` says.
part of erec

spec fn Item.trusts_only_its_bits(self) -> Bool {
  if self is :suspect(suspect) { suspect.trusted_size <= suspect.bits.size } else { true }
}

// Whether these are different items, which aren't intact, and each has at most `room` bits.
spec fn can_wait(items: [Item], waiting: [Size], room: Int) -> Bool {
  waiting.all_distinct(index => index) and every index in waiting {
    items.get(index) is some(item)
      and item is not :intact(_)
      and item.trusts_only_its_bits()
      and item.bits().size <= room
  }
}

// Whether `size` is the right answer for any item that `read_item` knows the end of.
spec fn is_measured(size: Size?, digits: [Bool], index: Int) -> Bool {
  every item: Bits {
    if answers_fit(item, index) { is_right_size(size, digits, item.digits()) }
  }
}

// What stage 0 leaves for an item, given the size that was found in its own slot.
spec fn is_read_from_slot(item: Item, size: Size?, digits: [Bool], is_damaged: Bool) -> Bool {
  if size is some(length) {
    length <= digits.size and item.is_whole(digits[..length], is_damaged)
  } else {
    true
  }
}

// Whether the items that ended in their own slots are as they were, and aren't waiting.
spec fn leaves_ended_items(before: [Item], after: [Item], sizes: [Size?], waiting: [Size]) -> Bool {
  every index, size in sizes {
    size is none or (after.get(index) == before.get(index) and not waiting.has(index))
  }
}
