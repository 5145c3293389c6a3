// Which bit of which item goes where. This is only for proofs: the encoder is proved to write this
// layout, and the decoder to read it.
//
// It follows the walk of offsets.stet, so it names an item or a slot by its turn in that walk. A
// place is the position of one bit among all the slots.

part proofs/layout

import ./bit_string { Bits }
import ./offsets

pub spec data Layout { items: List<Bits>, count: Size, slot_size: Size } where items.size == count

pub spec fn Layout.index(self, turn: Int) -> Int { offsets.order(@count).get(turn) else 0 }

pub spec fn Layout.item(self, turn: Int) -> [Bool] { @items.get(@index(turn))?.digits() else [] }

pub spec fn Layout.own(self, turn: Int) -> [Int] {
  start = @index(turn) * @slot_size
  range_list(start, start + @slot_size)
}

// An item is offered its own slot, and then the places that earlier turns have left.
pub spec fn Layout.offered(self, turn: Int) -> [Int] { @own(turn) + @spare(turn) }

// Each item takes the first of the places that it's offered, and leaves the rest for the next.
pub spec fn Layout.spare(self, turn: Int) -> [Int] {
  opaque

  if turn <= 0 { return [] }
  skipping(@own(turn - 1) + @spare(turn - 1), @item(turn - 1).size)
}

// How many more places an item needs than it's offered.
pub spec fn Layout.shortfall(self, turn: Int) -> Int {
  max(@item(turn).size - @offered(turn).size, 0)
}

// The shortfalls of all the earlier turns.
pub spec fn Layout.owed(self, turn: Int) -> Int {
  opaque

  claim result >= 0

  if turn <= 0 { 0 } else { @owed(turn - 1) + @shortfall(turn - 1) }
}

// Shortfalls are made up in turn, from the places that the whole walk has left.
pub spec fn Layout.leftover(self, turn: Int) -> [Int] { skipping(@spare(@count), @owed(turn)) }

// An item's bits go in the first of these places.
pub spec fn Layout.path(self, turn: Int) -> [Int] {
  opaque

  @offered(turn) + @leftover(turn)
}

// Whether the first `size` bits of an item are in their places.
pub spec fn Layout.has_placed(self, digits: [Bool], turn: Int, size: Int) -> Bool {
  opaque

  size <= min(@path(turn).size, @item(turn).size)
    and every at in 0..size { digits.get(@path(turn)[at]) == @item(turn)[at] }
}

// Whether every bit of every item is in its place.
pub spec fn Layout.is_in(self, digits: [Bool]) -> Bool {
  every turn in 0..@count { @has_placed(digits, turn, @item(turn).size) }
}

// The turn of the slot that a place is in.
pub spec fn Layout.turn_at(self, place: Int) -> Int {
  opaque

  offsets.turn_of(@count, place / max(@slot_size, 1))
}

// The stage in which one turn's item is offered another turn's slot.
pub spec fn Layout.stage(self, turn: Int, other: Int) -> Int {
  if other <= turn { turn - other } else { turn - other + @count }
}

// Whether one turn's item starts in another turn's slot, has bits there, or passes over it.
pub spec fn Layout.reaches(self, turn: Int, other: Int) -> Bool {
  opaque

  other == turn or any at in 0..min(@item(turn).size, @path(turn).size) {
    @stage(turn, other) <= @stage(turn, @turn_at(@path(turn)[at]))
  }
}

// The same, by their indexes.
pub spec fn Layout.depends_on(self, item: Int, slot: Int) -> Bool {
  @reaches(offsets.turn_of(@count, item), offsets.turn_of(@count, slot))
}

pub spec fn Layout.has_room(self) -> Bool { @items.sum(item => item.size) <= @count * @slot_size }

pub spec fn skipping<T: Exact>(list: [T], count: Int) -> [T] {
  list[min(max(count, 0), list.size)..]
}
