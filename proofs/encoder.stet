// What the encoder's loops keep true, in terms of the layout.
part of erec

// The rooms' places, in the order that they'll be filled.
spec fn places_in(rooms: [Room]) -> [Int] {
  room = rooms.last() else return []
  range_list(room.start, room.end) + places_in(rooms[..rooms.size - 1])
}

spec fn are_places_in(places: [Int], size: Int) -> Bool {
  places.all_distinct(place => place) and every place in places { 0 <= place < size }
}

// Whether `after` is `before` with just these places changed, to these digits.
spec fn is_written(before: [Bool], after: [Bool], places: [Int], digits: [Bool]) -> Bool {
  opaque

  after.size == before.size
    and places.size == digits.size
    and (every at, place in places { after.get(place) == digits[at] })
    and every place in 0..after.size { places.has(place) or after[place] == before[place] }
}

proof fn one_more_run_is_written(
  first: [Bool],
  before: [Bool],
  after: [Bool],
  places: [Int],
  digits: [Bool],
  done: Int,
  start: Int,
  count: Int,
) {
  require 0 <= done <= done + count <= min(places.size, digits.size)
  require are_places_in(places, after.size), after.size == before.size
  require is_written(first, before, places[..done], digits[..done])
  require places[done..done + count] == range_list(start, start + count)
  require every place in 0..after.size {
    after[place]
      == if start <= place < start + count { digits[done + place - start] } else { before[place] }
  }

  claim is_written(first, after, places[..done + count], digits[..done + count])

  prove every at in 0..done { not (start <= places[at] < start + count) }
}

// Writing more of one item in its places leaves all that was placed before.
proof fn writing_places_an_item(
  plan: Layout,
  before: [Bool],
  after: [Bool],
  turn: Int,
  start: Int,
  end: Int,
) {
  require 0 <= turn < plan.count,
    0 <= start <= end <= min(plan.item(turn).size, plan.path(turn).size)
  require start == 0 or plan.has_placed(before, turn, start)
  require is_written(before, after, plan.path(turn)[start..end], plan.item(turn)[start..end])
  claim plan.has_placed(after, turn, end)

  places = plan.path(turn)[start..end]
  prove every at in 0..start { not places.has(plan.path(turn)[at]) } by {
    place_is_not_written(plan, turn, start, end, turn, at)
  }
}

proof fn writing_spares_an_item(
  plan: Layout,
  before: [Bool],
  after: [Bool],
  turn: Int,
  start: Int,
  end: Int,
  other: Int,
  size: Int,
) {
  require 0 <= turn < plan.count,
    0 <= start <= end <= min(plan.item(turn).size, plan.path(turn).size)
  require is_written(before, after, plan.path(turn)[start..end], plan.item(turn)[start..end])
  require 0 <= other < plan.count, other != turn, plan.has_placed(before, other, size)
  claim plan.has_placed(after, other, size)

  prove every at in 0..size { not plan.path(turn)[start..end].has(plan.path(other)[at]) } by {
    place_is_not_written(plan, turn, start, end, other, at)
  }
}

proof fn place_is_not_written(
  plan: Layout,
  turn: Int,
  start: Int,
  end: Int,
  other: Int,
  other_at: Int,
) {
  require 0 <= turn < plan.count,
    0 <= start <= end <= min(plan.item(turn).size, plan.path(turn).size)
  require plan.has_place(other, other_at), other != turn or other_at < start
  claim not plan.path(turn)[start..end].has(plan.path(other)[other_at])

  prove every at in start..end { plan.path(turn)[at] != plan.path(other)[other_at] } by {
    layout.no_place_is_shared(plan, turn, at, other, other_at)
  }
}

// The first `walked` items have taken what they were offered, and the first `finished` are whole.
spec fn has_placed_items(plan: Layout, digits: [Bool], walked: Int, finished: Int) -> Bool {
  opaque

  every turn in 0..walked {
    plan.has_placed(digits, turn, placed_size(plan, turn, finished))
  }
}

spec fn placed_size(plan: Layout, turn: Int, finished: Int) -> Int {
  plan.item(turn).size - if turn < finished { 0 } else { plan.shortfall(turn) }
}

proof fn offered_places_are_filled(
  plan: Layout,
  before: [Bool],
  after: [Bool],
  turn: Int,
  size: Int,
) {
  require 0 <= turn < plan.count, size == min(plan.item(turn).size, plan.offered(turn).size)
  require has_placed_items(plan, before, turn, 0)
  require is_written(before, after, plan.offered(turn)[..size], plan.item(turn)[..size])
  claim has_placed_items(plan, after, turn + 1, 0)

  prove every other in 0..turn { plan.has_placed(after, other, placed_size(plan, other, 0)) } by {
    writing_spares_an_item(plan, before, after, turn, 0, size, other, placed_size(plan, other, 0))
  }
}

proof fn leftover_places_are_filled(plan: Layout, before: [Bool], after: [Bool], turn: Int) {
  require 0 <= turn < plan.count, 0 < plan.shortfall(turn) <= plan.leftover(turn).size
  require has_placed_items(plan, before, plan.count, turn)
  require is_written(
    before,
    after,
    plan.leftover(turn)[..plan.shortfall(turn)],
    plan.item(turn)[plan.offered(turn).size..],
  )
  claim has_placed_items(plan, after, plan.count, turn + 1)

  (start, end) = (plan.offered(turn).size, plan.item(turn).size)
  writing_places_an_item(plan, before, after, turn, start, end)
  prove every other in 0..plan.count {
    plan.has_placed(after, other, placed_size(plan, other, turn + 1))
  } by {
    if other != turn {
      writing_spares_an_item(
        plan,
        before,
        after,
        turn,
        start,
        end,
        other,
        placed_size(plan, other, turn),
      )
    }
  }
}

// Whether these are the items of the first turns that fell short.
spec fn are_overflows(plan: Layout, waiting: [Overflow], walked: Int) -> Bool {
  turns = plan.short_turns(walked)
  waiting.size == turns.size and every at, overflow in waiting {
    overflow.index == plan.index(turns[at]) and overflow.placed == plan.offered(turns[at]).size
  }
}

// The items between two that fell short are already whole.
proof fn whole_items_are_finished(plan: Layout, digits: [Bool], from: Int, to: Int) {
  require 0 <= from <= to,
    plan.none_falls_short(from, to),
    has_placed_items(plan, digits, plan.count, from)
  claim has_placed_items(plan, digits, plan.count, to) and plan.leftover(to) == plan.leftover(from)
}

proof fn item_starts_its_slot(slots: Slots, items: [Bits], index: Int) {
  require slots.hold(items), 0 <= index < items.size
  claim items[index].digits()[..min(items[index].size, slots.slot_size)]
    .is_prefix_of(slots.slot_digits(index))

  plan = Layout { items, count: slots.count, slot_size: slots.slot_size }
  layout.path_starts_in_own_slot(plan, slots.digits(), offsets.turn_of(slots.count, index))
}
