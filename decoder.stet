part of erec

// What the decoder found for one item.
pub type Item =
  | intact(Bits)      // It ended, and didn't depend on a slot that was listed as damaged.
  | suspect(Suspect)  // It depended on one, so it may be wrong and may not have ended.
  | unfinished(Bits)  // It never ended, which points to damage that wasn't listed.

// The first `trusted_size` bits were read before the item came to a damaged slot.
pub data Suspect { bits: Bits, trusted_size: Size }

// Returns the item's bits, whether or not they can be trusted.
pub fn Item.bits(self) -> read Bits {
  claim if self is :intact(bits) | :unfinished(bits) { result == bits }
  claim if self is :suspect(suspect) { result == suspect.bits }

  match self {
    :intact(bits) | :unfinished(bits) => bits
    :suspect(suspect) => suspect.bits
  }
}

// The list of damaged slots had an index that's out of range.
pub data NoSuchSlot { index: Int }

NoSuchSlot is Shown {
  fn text(self) -> Text {
    "slot {@index} is listed as damaged, but there's no such slot"
  }
}

// Finds the items in their slots, and returns them in order. `damaged` lists the slots that may be
// wrong, in any order. An item depends on each slot that it read from or passed over, since a
// damaged slot that looks full may really have held part of it.
//
// `read_item` says whether an item is complete. It gets the item's index and a reader at its first
// bit. It reads to the item's end and returns, or fails if the bits run out first or are invalid.
// Damage can give it any bits at all. It's called up to three times for each item, and in no
// particular order of items.
pub fn decode(
  slots: Slots,
  damaged: [Int],
  read_item: fn(Size, edit Reader) fails ReadError,
) -> List<Item> fails NoSuchSlot {
  claim fails == damaged.any(index => index < 0 or index >= slots.count)
  claim if succeeds { result.size == slots.count }

  // An item that's whole in its own slot is found, whatever is in the others, listed or not.
  claim if succeeds {
    every index in 0..slots.count {
      every item: Bits {
        if answers_fit(item, index) and item.digits().is_prefix_of(slots.slot_digits(index)) {
          result[index].is_whole(item.digits(), damaged.has(index))
        }
      }
    }
  }

  // If every damaged slot is listed, no wrong bit is passed off as right, and an item is only
  // reported if it was laid in a listed slot or passed over one.
  claim if succeeds {
    every items: List<Bits> {
      every sent: Slots {
        if could_have_been_sent(items, sent, slots, damaged) {
          are_true_to(result, items)
            and are_reported_with_cause(result, items, slots.slot_size, damaged)
        }
      }
    }
  }

  var is_damaged = List.filled(slots.count, false)
  for done, index in damaged {
    invariant every slot in 0..slots.count { is_damaged[slot] == damaged[..done].has(slot) }

    if index < 0 or index >= slots.count { fail NoSuchSlot { index } }
    is_damaged[index] = true
  }

  var items = List<Item>(), spare = Spare.new(slots.bits.size)
  sizes = read_own_slots(slots, is_damaged, edit items, read_item)
  waiting = read_overflows(slots, is_damaged, sizes, edit items, edit spare, read_item)
  finish_overflows(waiting, edit items, edit spare, read_item)
  prove every index, size in sizes {
    is_read_from_slot(items[index], size, slots.slot_digits(index), damaged.has(index))
  }

  prove every originals: List<Bits> {
    every sent: Slots {
      if could_have_been_sent(originals, sent, slots, damaged) {
        are_true_to(items, originals)
          and are_reported_with_cause(items, originals, slots.slot_size, damaged)
      }
    }
  } by {
    undamaged_slots_arrive(originals, sent, slots, damaged, is_damaged)
    transfer = transfer_of(originals, sent, is_damaged)
    prove transfer.has_right_answers() and transfer.led_to(slots, is_damaged, sizes)
    right_in_any_order(transfer, items)
    blamed_in_any_order(transfer, items, damaged)
  }

  items
}

// In stage 0 an item sees only its own slot, so no other can affect one that ends there. Returns
// the size of each item that does.
fn read_own_slots(
  slots: Slots,
  is_damaged: [Bool],
  edit items: List<Item>,
  read_item: fn(Size, edit Reader) fails ReadError,
) -> List<Size?> {
  proved require is_damaged.size == slots.count, items.is_empty()
  claim OwnSlots { slots, is_damaged, sizes: result }.gave(items)
  claim every index, size in result { is_measured(size, slots.slot_digits(index), index) }

  var sizes = List<Size?>()
  for index in 0..slots.count {
    invariant items.size == index and sizes.size == index
    invariant every at, size in sizes {
      is_read_from_slot(items[at], size, slots.slot_digits(at), is_damaged[at])
    }

    // Each size is right, as long as `read_item` has been.
    invariant every at, size in sizes { is_measured(size, slots.slot_digits(at), at) }

    start = index * slots.slot_size
    size = size_between(slots.bits, start, start + slots.slot_size, index, read_item)
    sizes.push(size)
    items.push(
      if size is some(length) {
        bits = slots.bits.slice(start, start + length)
        if is_damaged[index] { :suspect(Suspect { bits, trusted_size: 0 }) } else { :intact(bits) }
      } else {
        :unfinished(Bits.new())  // The later stages replace this.
      }
    )
  }

  sizes
}

// Walks the ring, and gives each item that didn't end in its own slot the spare bits ahead of it.
// Returns those that still haven't ended.
fn read_overflows(
  slots: Slots,
  is_damaged: [Bool],
  sizes: [Size?],
  edit items: List<Item>,
  edit spare: Spare,
  read_item: fn(Size, edit Reader) fails ReadError,
) -> List<Size> {
  spec own = OwnSlots { slots, is_damaged, sizes }

  proved require own.gave(items), spare.start == slots.bits.size
  proved require spare.digits().is_empty(), spare.trusted_size is none
  claim items.size == slots.count and can_wait(items, result, spare.start)
  claim leaves_ended_items(old items, items, sizes, result)
  claim every transfer: Transfer {
    transfer.explains_walk(own, Progress { items, spare, waiting: result }, slots.count)
  }

  var waiting = List<Size>()
  proof walk_starts(Progress { items, spare, waiting })
  spec var turn = 0
  for Visit { index, upcoming } in offsets.backward(slots.count) {
    invariant _rest.count == slots.count and _rest.turns() == turn
    invariant items.size == slots.count and spare.start >= (slots.count - turn) * slots.slot_size
    invariant can_wait(items, waiting, spare.start - (slots.count - turn) * slots.slot_size)
    invariant every other in waiting { offsets.turn_of(slots.count, other) < turn }
    invariant leaves_ended_items(old items, items, sizes, waiting)
    invariant every transfer: Transfer {
      transfer.explains_walk(own, Progress { items, spare, waiting }, turn)
    }

    prove offsets.turn_of(slots.count, index) == turn
    spec before = Progress { items, spare, waiting }
    items.prefetch(upcoming)
    sizes.prefetch(upcoming)
    slots.bits.prefetch(upcoming * slots.slot_size)
    start = index * slots.slot_size
    spare.push_front(slots.bits, start + (sizes[index] else 0), start + slots.slot_size)
    if is_damaged[index] { spare.trusted_size = 0 }
    spec offered = spare
    spec var answer = sizes[index]
    if sizes[index] is none {
      size = spare.measure(index, slots.slot_size, read_item)
      items[index] = spare.take_item(size)
      if size is none { waiting.push(index) }
      spec answer = size
    }

    spec now = Progress { items, spare, waiting }
    prove every transfer: Transfer { transfer.explains_walk(own, now, turn + 1) } by {
      turn_advances(transfer, own, before, offered, answer, now, turn)
    }

    spec turn += 1
  }

  waiting
}

// These ran past the point where the walk began, so they get the bits that it left at its end.
fn finish_overflows(
  waiting: [Size],
  edit items: List<Item>,
  edit spare: Spare,
  read_item: fn(Size, edit Reader) fails ReadError,
) {
  spec walk = Progress { items: old items, spare: old spare, waiting }

  proved require can_wait(items, waiting, spare.start)
  claim items.size == old items.size
  claim every index, item in items { waiting.has(index) or item == (old items)[index] }
  claim every transfer: Transfer {
    if transfer.can_finish(walk) { transfer.are_right(items) }
  }

  for done, index in waiting {
    invariant items.size == old items.size and spare.start >= old spare.start
    invariant every at in done..waiting.size { items[waiting[at]] == (old items)[waiting[at]] }
    invariant every transfer: Transfer {
      if transfer.can_finish(walk) { transfer.has_finished(walk, items, spare, done) }
    }

    spec before = Progress { items, spare, waiting }
    so_far = items[index].bits()
    spare.push_front(so_far, 0, so_far.size)
    if items[index] is :suspect(suspect) { spare.trusted_size = suspect.trusted_size }
    spec offered = spare
    size = spare.measure(index, so_far.size, read_item)
    items[index] = spare.take_item(size)
    prove every transfer: Transfer {
      if transfer.can_finish(walk) { transfer.has_finished(walk, items, spare, done + 1) }
    } by {
      finishing_advances(transfer, walk, before, offered, size, items[index], spare, done)
    }
  }
}

// Returns the size of the item at `start`, or none if it's not complete by `end`.
inline fn size_between(
  bits: Bits,
  start: Size,
  end: Size,
  index: Size,
  read_item: fn(Size, edit Reader) fails ReadError,
) -> Size? {
  proved require start <= end <= bits.size
  claim if result is some(size) { size <= end - start }
  claim is_measured(result, bits.digits()[start..end], index)

  item_size(index, bits.reader_between(start, end), read_item)
}

// Returns the size of the item that the reader starts at, or none if it's not complete.
internal fn item_size(
  index: Size,
  take reader: Reader,
  read_item: fn(Size, edit Reader) fails ReadError,
) -> Size? {
  claim if result is some(size) { size <= reader.rest().size }

  available = reader.size_left()
  read_item(index, edit reader) catch _ { return none }

  // `read_item` may have put another reader in this one's place, so its position could be anything.
  if reader.position() <= available { reader.position() } else { none }
}

// The bits that no item has taken, of the slots that the walk has passed. They run from `start` to
// the end of `bits`, in the order that the stages would offer them to the next item. Once the walk
// has passed a damaged slot, `trusted_size` is how many of them come before the nearest one.
type Spare { bits: Bits, start: Size, trusted_size: Size? = none }
  claim @start + (@trusted_size else 0) <= @bits.size

fn Spare.new(capacity: Size) -> Spare { Spare { bits: Bits.zeros(capacity), start: capacity } }

fn Spare.push_front(edit self, source: Bits, start: Size, end: Size) {
  proved require start <= end <= source.size, end - start <= @start
  claim @start == old @start - (end - start) and @bits.size == old @bits.size
  claim is_pushed(old self, source.digits()[start..end], self)
  claim never panics

  @start -= end - start
  @bits.overwrite(@start, source, start, end)
  if @trusted_size is some(trusted) { @trusted_size = trusted + (end - start) }
}

// Returns the size of the item at the front, or none if it's not complete. Its first `too_few` bits
// weren't enough before. If `read_item` now ends within them, neither answer can be believed, and
// giving those bits to other items would spoil them without a sign.
fn Spare.measure(
  self,
  index: Size,
  too_few: Size,
  read_item: fn(Size, edit Reader) fails ReadError,
) -> Size? {
  claim if result is some(size) { too_few < size <= @bits.size - @start }
  claim every item: Bits {
    if answers_fit(item, index) {
      is_right_size_after(too_few, result, @digits(), item.digits())
    }
  }

  size = try size_between(@bits, @start, @bits.size, index, read_item)
  if size > too_few { size } else { none }
}

// Removes the item at the front, which takes all the bits if it has no size.
fn Spare.take_item(edit self, size: Size?) -> Item {
  proved require @start + (size else 0) <= @bits.size
  claim result.bits().size == (size else (old @bits.size - old @start))
  claim @start == old @start + result.bits().size and @bits == old @bits
  claim result.trusts_only_its_bits() and if size is none { result is not :intact(_) }
  claim is_taken(old self, size, result, self)
  claim never panics

  bits = @bits.slice(@start, if size is some(length) { @start + length } else { @bits.size })
  @start += bits.size
  trusted = @trusted_size else return if size is none { :unfinished(bits) } else { :intact(bits) }
  if size is not none and bits.size <= trusted {
    @trusted_size = trusted - bits.size
    return :intact(bits)
  }

  @trusted_size = 0
  :suspect(Suspect { bits, trusted_size: trusted })
}
