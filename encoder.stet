part of erec

// A stretch of the slots that nothing has filled yet.
type Room { start: Size, end: Size }
  claim @start <= @end

// An item, and how many of its bits are in the slots so far.
type Overflow { index: Size, placed: Size }

// Gives each item a slot, and moves the excess of long items into the leftovers of short ones.
pub fn encode(items: [Bits]) -> Slots {
  spec total = items.sum(item => item.size)

  claim result.count == items.size
  claim result.count * result.slot_size >= total
  claim result.slot_size == 0 or result.count * (result.slot_size - 1) < total
  claim result.hold(items)

  // Every item begins at the start of its own slot, and fills it before it goes elsewhere.
  claim every index, item in items {
    item.digits()[..min(item.size, result.slot_size)].is_prefix_of(result.slot_digits(index))
  } by {
    item_starts_its_slot(result, items, index)
  }

  count = items.size
  slot_size = if count == 0 { 0 } else { items.sum(item => item.size).ceil_div(count) }
  Slots { count, slot_size, bits: fill_slots(items, slot_size) }
}

// Returns the bits of all the slots, which have to be large enough to hold the total.
fn fill_slots(items: [Bits], slot_size: Size) -> Bits {
  spec plan = Layout { items, count: items.size, slot_size }

  require Size.of(items.size * slot_size) is not none
  proved require plan.has_room()
  claim result.size == items.size * slot_size and plan.is_in(result.digits())
  claim never panics
  claim terminates

  var bits = Bits.zeros(items.size * slot_size)
  var rooms = List<Room>()  // The last of these is the first that the next item will be offered.
  var waiting = List<Overflow>()
  spec var turn = 0
  for Visit { index, upcoming } in offsets.backward(items.size) {
    invariant _rest.count == items.size and _rest.turns() == turn
    invariant bits.size == items.size * slot_size and every room in rooms { room.end <= bits.size }
    invariant places_in(rooms) == plan.spare(turn)
    invariant has_placed_items(plan, bits.digits(), turn, 0)  // No write spoils an earlier item.
    invariant are_overflows(plan, waiting, turn)

    items.prefetch(upcoming)
    bits.prefetch(upcoming * slot_size)
    rooms.push(Room { start: index * slot_size, end: (index + 1) * slot_size })
    prove index == plan.index(turn) and items[index].digits() == plan.item(turn)
    prove places_in(rooms) == plan.offered(turn)
    proof layout.spare_places_differ(plan, turn)
    spec before = bits.digits()
    placed = pour(items[index], 0, edit rooms, edit bits)
    if placed < items[index].size { waiting.push(Overflow { index, placed }) }
    proof offered_places_are_filled(plan, before, bits.digits(), turn, placed)
    proof layout.next_turn(plan, turn)
    spec turn += 1
  }

  // These ran past the point where the walk began, so they get the room that it left at its end.
  spec short = plan.short_turns(items.size)
  for done, Overflow { index, placed } in waiting {
    invariant bits.size == items.size * slot_size and every room in rooms { room.end <= bits.size }
    invariant places_in(rooms) == plan.leftover(turn_after(short, done))

    // Every item is whole, up to the last one that this loop has poured.
    invariant has_placed_items(plan, bits.digits(), items.size, turn_after(short, done))

    spec before = bits.digits()
    proof {
      whole_items_are_finished(plan, before, turn_after(short, done), short[done])
      layout.spare_places_differ(plan, items.size)
      layout.every_bit_has_a_place(plan, short[done])
      layout.next_turn(plan, short[done])
      prove items[index].digits() == plan.item(short[done])
    }

    _ = pour(items[index], placed, edit rooms, edit bits)
    proof leftover_places_are_filled(plan, before, bits.digits(), short[done])
  }

  proof whole_items_are_finished(plan, bits.digits(), turn_after(short, short.size), items.size)
  bits
}

// Writes an item from `start` on into the rooms, until it ends or they're full. Returns the
// position in the item that it reached.
fn pour(item: Bits, start: Size, edit rooms: List<Room>, edit bits: Bits) -> Size {
  spec places = places_in(old rooms)
  spec digits = item.digits()[start..]

  proved require start <= item.size, are_places_in(places, bits.size)
  proved require every room in rooms { room.end <= bits.size }
  claim every room in rooms { room.end <= bits.size }
  claim result == min(item.size, start + places.size) and bits.size == old bits.size
  claim places_in(rooms) == places[result - start..]
  claim is_written(
    (old bits).digits(),
    bits.digits(),
    places[..result - start],
    digits[..result - start],
  )
  claim never panics
  claim terminates

  var placed = start
  while placed < item.size and rooms.pop() is some(room) {
    spec done = placed - start

    invariant start <= placed <= min(item.size, start + places.size) and bits.size == old bits.size
    invariant every other in rooms { other.end <= bits.size }
    invariant places_in(rooms) == places[done..]
    invariant is_written((old bits).digits(), bits.digits(), places[..done], digits[..done])
    decreases (item.size - placed, rooms.size)

    count = min(item.size - placed, room.end - room.start)
    spec before = bits.digits()
    prove places[placed - start..] == range_list(room.start, room.end) + places_in(rooms)
    bits.overwrite(room.start, item, placed, placed + count)
    proof one_more_run_is_written(
      (old bits).digits(),
      before,
      bits.digits(),
      places,
      digits,
      placed - start,
      room.start,
      count,
    )
    placed += count
    if room.start + count < room.end {
      rooms.push(Room { start: room.start + count, end: room.end })
    }
  }

  placed
}
