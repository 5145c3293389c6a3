// The words that the claims of `encode` and `decode` are written in. None of this is compiled.
part of erec

// Whether every bit of every item is where layout.stet says.
pub spec fn Slots.hold(self, items: [Bits]) -> Bool {
  items.size == @count and Layout { items, count: @count, slot_size: @slot_size }.is_in(@digits())
}

// Whether the item has just these bits, and is reported only if its own slot is damaged.
pub spec fn Item.is_whole(self, digits: [Bool], is_damaged: Bool) -> Bool {
  @bits().digits() == digits
    and if is_damaged {
      self is :suspect(Suspect { trusted_size: 0, .. })
    } else {
      self is :intact(_)
    }
}

// Whether all that the item passes off as right is what was sent.
pub spec fn Item.is_true_to(self, sent: [Bool]) -> Bool {
  opaque

  match self {
    :intact(bits) => bits.digits() == sent
    :suspect(Suspect { bits, trusted_size }) =>
      trusted_size <= bits.size and bits.digits()[..trusted_size].is_prefix_of(sent)
    :unfinished(_) => false
  }
}

// Whether these are the slots that were sent, apart from those that are listed.
pub spec fn Slots.match_outside(self, sent: Slots, damaged: [Int]) -> Bool {
  @count == sent.count and @slot_size == sent.slot_size and every index in 0..@count {
    damaged.has(index) or @slot_digits(index) == sent.slot_digits(index)
  }
}

// What the claims ask of `read_item`: that each answer that it gave about an index during this
// call was right for this item. It's worded in answers, so that it suits any function at all.
pub spec fn answers_fit(item: Bits, index: Int) -> Bool {
  every item_size(asked, reader, _) returned size {
    asked != index or is_right_size(size, reader.rest(), item.digits())
  }
}

// A right answer stops at the item's end whatever follows, and never after only a part of the item.
pub spec fn is_right_size(size: Size?, digits: [Bool], item: [Bool]) -> Bool {
  opaque

  if item.is_prefix_of(digits) { return size is some(length) and length == item.size }
  if size is some(length) {
    length <= digits.size and not digits[..length].is_prefix_of(item)
  } else {
    true
  }
}

// Whether `sent` held the items, only listed slots have changed, and `read_item` knew their ends.
pub spec fn could_have_been_sent(items: [Bits], sent: Slots, slots: Slots, damaged: [Int]) -> Bool {
  sent.hold(items)
    and slots.match_outside(sent, damaged)
    and every index, item in items { answers_fit(item, index) }
}

pub spec fn are_true_to(found: [Item], items: [Bits]) -> Bool {
  found.size == items.size and every index, item in items { found[index].is_true_to(item.digits()) }
}

// Whether each item is intact, unless it was laid in a listed slot or passed over one.
pub spec fn are_reported_with_cause(
  found: [Item],
  items: [Bits],
  slot_size: Size,
  damaged: [Int],
) -> Bool {
  opaque

  count = Size.of(items.size) else return false
  every index, item in found {
    item is :intact(_)
      or any slot in damaged { Layout { items, count, slot_size }.depends_on(index, slot) }
  }
}
