// What the decoder's loops keep true, whatever the bits are and whatever `read_item` says.
part of erec

spec fn Item.trusts_only_its_bits(self) -> Bool {
  if self is :suspect(suspect) { suspect.trusted_size <= suspect.bits.size } else { true }
}

// Whether these are different items, which aren't intact, and each has at most `room` bits.
spec fn can_wait(items: [Item], waiting: [Size], room: Int) -> Bool {
  waiting.all_distinct(index => index) and every index in waiting {
    items.get(index) is some(item)
      and item is not :intact(_)
      and item.trusts_only_its_bits()
      and item.bits().size <= room
  }
}
