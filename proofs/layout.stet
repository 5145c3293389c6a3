// Why the layout has a place for every bit, and never gives one place to two.
part of layout

// Whether these are different places in the slots of the first turns.
pub spec fn Layout.are_places(self, places: [Int], turns: Int) -> Bool {
  places.all_distinct(place => place) and every place in places {
    0 <= place < @count * @slot_size and 0 <= @turn_at(place) < turns
  }
}

pub proof fn own_places_are_in_own_slot(layout: Layout, turn: Int) {
  require 0 <= turn < layout.count
  claim every place in layout.own(turn) {
    0 <= place < layout.count * layout.slot_size and layout.turn_at(place) == turn
  }
}

pub proof fn next_turn(layout: Layout, turn: Int) {
  require turn >= 0
  claim layout.spare(turn + 1) == skipping(layout.offered(turn), layout.item(turn).size)
  claim layout.owed(turn + 1) == layout.owed(turn) + layout.shortfall(turn)
  claim layout.leftover(turn + 1) == skipping(layout.leftover(turn), layout.shortfall(turn))
  claim layout.short_turns(turn + 1)
    == layout.short_turns(turn) + if layout.shortfall(turn) > 0 { [turn] } else { [] }
}

pub proof fn spare_places_differ(layout: Layout, turn: Int) {
  require 0 <= turn <= layout.count
  claim layout.are_places(layout.spare(turn), turn)
  claim if turn < layout.count { layout.are_places(layout.offered(turn), turn + 1) }

  if turn > 0 { spare_places_differ(layout, turn - 1) }

  if turn < layout.count { own_places_are_in_own_slot(layout, turn) }
}

proof fn taken_place_is_never_offered(layout: Layout, turn: Int, at: Int, later: Int) {
  require 0 <= turn < later <= layout.count,
    0 <= at < min(layout.item(turn).size, layout.offered(turn).size)
  decreases later
  claim every place in layout.spare(later) { place != layout.offered(turn)[at] }
  claim if later < layout.count {
    every place in layout.offered(later) { place != layout.offered(turn)[at] }
  }

  spare_places_differ(layout, turn)
  if later > turn + 1 { taken_place_is_never_offered(layout, turn, at, later - 1) }
  if later < layout.count { own_places_are_in_own_slot(layout, later) }
}

proof fn debts_only_grow(layout: Layout, turn: Int, later: Int) {
  require 0 <= turn < later
  claim layout.owed(turn) + layout.shortfall(turn) <= layout.owed(later)

  if later > turn + 1 { debts_only_grow(layout, turn, later - 1) }
}

// Whether an item has a bit at a position, and a place for it.
pub spec fn Layout.has_place(self, turn: Int, at: Int) -> Bool {
  0 <= turn < @count and 0 <= at < min(@item(turn).size, @path(turn).size)
}

pub proof fn no_place_is_shared(layout: Layout, turn: Int, at: Int, other: Int, other_at: Int) {
  require layout.has_place(turn, at), layout.has_place(other, other_at)
  require turn != other or at != other_at
  claim layout.path(turn)[at] != layout.path(other)[other_at]

  is_offered = at < layout.offered(turn).size
  is_other_offered = other_at < layout.offered(other).size
  if is_offered and is_other_offered {
    if turn == other { spare_places_differ(layout, turn) }
    if turn < other { taken_place_is_never_offered(layout, turn, at, other) }
    if other < turn { taken_place_is_never_offered(layout, other, other_at, turn) }
  } else if is_offered {
    taken_place_is_never_offered(layout, turn, at, layout.count)
  } else if is_other_offered {
    taken_place_is_never_offered(layout, other, other_at, layout.count)
  } else {
    spare_places_differ(layout, layout.count)
    if turn != other { debts_only_grow(layout, min(turn, other), max(turn, other)) }
  }
}

proof fn places_add_up(layout: Layout, turns: Int) {
  require turns >= 0
  claim layout.spare(turns).size - layout.owed(turns)
    == turns * layout.slot_size - range_list(0, turns).sum(turn => layout.item(turn).size)

  if turns > 0 { places_add_up(layout, turns - 1) }
}

proof fn order_keeps_total(layout: Layout) {
  claim range_list(0, layout.count).sum(turn => layout.item(turn).size)
    == layout.items.sum(item => item.size)

  offsets.order_keeps_sum(
    layout.items.map(item => item.size),
    range_list(0, layout.count).map(turn => layout.item(turn).size),
    layout.count,
  )
}

pub proof fn every_bit_has_a_place(layout: Layout, turn: Int) {
  require layout.has_room(), 0 <= turn < layout.count
  claim layout.item(turn).size <= layout.path(turn).size

  places_add_up(layout, layout.count)
  order_keeps_total(layout)
  debts_only_grow(layout, turn, layout.count)
}

pub spec fn Layout.none_falls_short(self, from: Int, to: Int) -> Bool {
  every turn in from..to { @shortfall(turn) == 0 }
}

// The turn that follows the first `count` of a list of turns.
pub spec fn turn_after(turns: [Int], count: Int) -> Int { (turns.get(count - 1) else -1) + 1 }

// Those of the first turns that have a shortfall.
pub spec fn Layout.short_turns(self, walked: Int) -> [Int] {
  opaque

  claim every at, turn in result {
    0 <= turn_after(result, at) <= turn < walked and @shortfall(turn) > 0
  }

  claim every at, turn in result { @none_falls_short(turn_after(result, at), turn) }
  claim @none_falls_short(turn_after(result, result.size), walked)

  if walked <= 0 { return [] }
  @short_turns(walked - 1) + if @shortfall(walked - 1) > 0 { [walked - 1] } else { [] }
}

pub proof fn whole_items_owe_nothing(layout: Layout, from: Int, to: Int) {
  require 0 <= from <= to, layout.none_falls_short(from, to)
  claim layout.owed(to) == layout.owed(from)

  if to > from { whole_items_owe_nothing(layout, from, to - 1) }
}

pub proof fn path_starts_in_own_slot(layout: Layout, digits: [Bool], turn: Int) {
  spec size = min(layout.item(turn).size, layout.slot_size)
  spec start = layout.index(turn) * layout.slot_size

  require 0 <= turn < layout.count, layout.is_in(digits)

  claim every at in 0..size { digits.get(start + at) == layout.item(turn)[at] }
}

// An item that falls short leaves nothing, so all that's spare afterward is in later slots.
proof fn later_spare_is_in_later_slots(layout: Layout, turn: Int, later: Int) {
  require 0 <= turn < later <= layout.count, layout.shortfall(turn) > 0
  claim every place in layout.spare(later) { turn < layout.turn_at(place) < later }

  own_places_are_in_own_slot(layout, later - 1)
  if later > turn + 1 { later_spare_is_in_later_slots(layout, turn, later - 1) }
}

pub proof fn leftovers_come_from_later_turns(layout: Layout, turn: Int) {
  require 0 <= turn < layout.count, layout.shortfall(turn) > 0
  claim every place in layout.leftover(turn) { turn < layout.turn_at(place) < layout.count }

  later_spare_is_in_later_slots(layout, turn, layout.count)
}
