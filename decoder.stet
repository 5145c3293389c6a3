part of erec

// What the decoder found for one item.
pub type Item =
  | intact(Bits)      // It ended.
  | unfinished(Bits)  // It took all the room that it could reach, and still didn't end.

// Returns the item's bits, whether or not they can be trusted.
pub fn Item.bits(self) -> read Bits {
  match self {
    :intact(bits) | :unfinished(bits) => bits
  }
}

// Finds the items in their slots, and returns them in order.
//
// `read_item` says whether an item is complete. It gets the item's index and a reader at its first
// bit. It reads to the item's end and returns, or lets the reader's failure pass if the bits run
// out first. It's called up to three times for each item, and in no particular order of items.
pub fn decode(slots: Slots, read_item: fn(Size, edit Reader) fails OutOfBits) -> List<Item> {
  claim result.size == slots.count

  // In stage 0 an item sees only its own slot, so no other can affect one that ends there.
  var items = List<Item>(), sizes = List<Size?>()
  for index in 0..slots.count {
    start = index * slots.slot_size
    size = item_size(index, slots.bits.reader_between(start, start + slots.slot_size), read_item)
    sizes.push(size)
    items.push(match size {
      none => :unfinished(Bits.new())
      some(length) => :intact(slots.bits.slice(start, start + length))
    })
  }

  var spare = Spare.new(slots.bits.size), waiting = List<Size>()
  for index in offsets.backward(slots.count) {
    start = index * slots.slot_size
    spare.push_front(slots.bits, start + (sizes[index] else 0), start + slots.slot_size)
    if sizes[index] is not none { continue }
    size = spare.measure(index, slots.slot_size, read_item)
    items[index] = spare.take_item(size)
    if size is none { waiting.push(index) }
  }

  // These ran past the point where the walk began, so they get the bits that it left at its end.
  for index in waiting {
    so_far = items[index].bits()
    spare.push_front(so_far, 0, so_far.size)
    size = spare.measure(index, so_far.size, read_item)
    items[index] = spare.take_item(size)
  }

  items
}

// Returns the size of the item that the reader starts at, or none if it's not complete.
fn item_size(
  index: Size,
  take reader: Reader,
  read_item: fn(Size, edit Reader) fails OutOfBits,
) -> Size? {
  read_item(index, edit reader) catch _ { return none }
  reader.position()
}

// The bits that no item has taken, of the slots that the walk has passed. They run from `start` to
// the end of `bits`, in the order that the stages would offer them to the next item.
type Spare { bits: Bits, start: Size }

fn Spare.new(capacity: Size) -> Spare { Spare { bits: Bits.zeros(capacity), start: capacity } }

fn Spare.push_front(edit self, source: Bits, start: Size, end: Size) {
  @start -= end - start
  @bits.overwrite(@start, source, start, end)
}

// Returns the size of the item at the front, or none if it's not complete. Its first `too_few` bits
// weren't enough before. If `read_item` now ends within them, neither answer can be believed, and
// giving those bits to other items would spoil them without a sign.
fn Spare.measure(
  self,
  index: Size,
  too_few: Size,
  read_item: fn(Size, edit Reader) fails OutOfBits,
) -> Size? {
  size = try item_size(index, @bits.reader_between(@start, @bits.size), read_item)
  if size > too_few { size } else { none }
}

// Removes the item at the front, which takes all the bits if it has no size.
fn Spare.take_item(edit self, size: Size?) -> Item {
  end = if size is some(length) { @start + length } else { @bits.size }
  bits = @bits.slice(@start, end)
  @start = end
  if size is none { :unfinished(bits) } else { :intact(bits) }
}
