part of erec

// A stretch of the slots that nothing has filled yet.
type Room { start: Size, end: Size }

// An item, and how many of its bits are in the slots so far.
type Overflow { index: Size, placed: Size }

// Gives each item a slot, and moves the excess of long items into the leftovers of short ones.
pub fn encode(items: [Bits]) -> Slots {
  spec total = items.sum(item => item.size)

  claim result.count == items.size
  claim result.count * result.slot_size >= total
  claim result.slot_size == 0 or result.count * (result.slot_size - 1) < total

  count = items.size
  slot_size = if count == 0 { 0 } else { items.sum(item => item.size).ceil_div(count) }
  var bits = Bits.zeros(count * slot_size)
  var rooms = List<Room>()  // The last of these is the first that the next item will be offered.
  var waiting = List<Overflow>()
  for Visit { index, upcoming } in offsets.backward(count) {
    items.prefetch(upcoming)
    bits.prefetch(upcoming * slot_size)
    rooms.push(Room { start: index * slot_size, end: (index + 1) * slot_size })
    placed = pour(items[index], 0, edit rooms, edit bits)
    if placed < items[index].size { waiting.push(Overflow { index, placed }) }
  }

  // These ran past the point where the walk began, so they get the room that it left at its end.
  for Overflow { index, placed } in waiting {
    if pour(items[index], placed, edit rooms, edit bits) < items[index].size {
      panic("the slots hold the total, so there's room for every item")
    }
  }

  Slots { count, slot_size, bits }
}

// Writes an item from `start` on into the rooms, until it ends or they're full. Returns the
// position in the item that it reached.
fn pour(item: Bits, start: Size, edit rooms: List<Room>, edit bits: Bits) -> Size {
  var placed = start
  while placed < item.size and rooms.pop() is some(room) {
    count = min(item.size - placed, room.end - room.start)
    bits.overwrite(room.start, item, placed, placed + count)
    placed += count
    if room.start + count < room.end {
      rooms.push(Room { start: room.start + count, end: room.end })
    }
  }

  placed
}
