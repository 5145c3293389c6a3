// Why the decoder finds what was sent. Its trusted spare bits are always the first of those that
// the layout leaves at that turn, and until it passes a damaged slot it has all of them.
part of erec

// The items that were sent, the bits of the slots that held them, and which of those are listed.
spec data Transfer { plan: Layout, digits: List<Bool>, is_damaged: List<Bool> }

spec fn Transfer.is_valid(self) -> Bool { @plan.is_in(@digits) and @is_damaged.size == @plan.count }

// The bits that were sent in some places.
spec fn Transfer.sent_in(self, places: [Int]) -> [Bool] {
  opaque

  claim result.size == places.size
  claim every at, digit in result { digit == (@digits.get(places[at]) else false) }

  places.map(place => @digits.get(place) else false)
}

// Whether each slot that isn't listed arrived as it was sent.
spec fn Transfer.arrived_as(self, slots: Slots, is_damaged: [Bool]) -> Bool {
  @is_valid()
    and @is_damaged == is_damaged
    and @plan.count == slots.count
    and @plan.slot_size == slots.slot_size
    and every turn in 0..slots.count { @is_received(slots.slot_digits(@plan.index(turn)), turn) }
}

// Whether stage 0 was also told the right size for each item.
spec fn Transfer.led_to(self, slots: Slots, is_damaged: [Bool], sizes: [Size?]) -> Bool {
  opaque

  @arrived_as(slots, is_damaged) and sizes.size == slots.count and every index, size in sizes {
    is_right_size(size, slots.slot_digits(index), @plan.items[index].digits())
  }
}

spec fn Transfer.is_received(self, slot: [Bool], turn: Int) -> Bool {
  opaque

  @is_listed(turn) or slot == @sent_in(@plan.own(turn))
}

spec fn Transfer.is_listed(self, turn: Int) -> Bool {
  @is_damaged.get(@plan.index(turn)) else false
}

spec fn Transfer.has_right_answers(self) -> Bool {
  every index, item in @plan.items { answers_fit(item, index) }
}

// Whether the trusted bits are those that were sent in the first of these places.
spec fn Transfer.agrees(self, spare: Spare, places: [Int]) -> Bool {
  opaque

  trusted = spare.trusted_size else spare.digits().size
  (if spare.trusted_size is none { trusted == places.size } else { trusted <= places.size })
    and every at in 0..trusted { spare.digits()[at] == (@digits.get(places[at]) else false) }
}

proof fn item_is_on_its_path(transfer: Transfer, turn: Int) {
  spec plan = transfer.plan

  require transfer.is_valid(), 0 <= turn < plan.count

  claim plan.path(turn) == plan.offered(turn) + plan.leftover(turn)
  claim plan.item(turn).size <= plan.path(turn).size
  claim every at, digit in plan.item(turn) { transfer.digits.get(plan.path(turn)[at]) == digit }
}

proof fn pushing_agrees(
  transfer: Transfer,
  before: Spare,
  after: Spare,
  front: [Int],
  places: [Int],
) {
  require transfer.agrees(before, places), is_pushed(before, transfer.sent_in(front), after)
  claim transfer.agrees(after, front + places)
}

proof fn taking_agrees(
  transfer: Transfer,
  before: Spare,
  size: Size?,
  found: Item,
  after: Spare,
  places: [Int],
  turn: Int,
) {
  spec item = transfer.plan.item(turn)

  require transfer.is_valid(), 0 <= turn < transfer.plan.count
  require transfer.agrees(before, places), places.is_prefix_of(transfer.plan.path(turn))
  require is_taken(before, size, found, after), is_right_size(size, before.digits(), item)

  claim transfer.agrees(after, skipping(places, item.size))
  claim if found is :unfinished(bits) {
    bits.digits() == transfer.sent_in(places)
  } else {
    found.is_true_to(item)
  }

  claim (found is :intact(_)) == (item.size <= (before.trusted_size else places.size))

  item_is_on_its_path(transfer, turn)

  // The trusted bits start as the item does, so a right answer ends within them only if it does.
  trusted = before.trusted_size else before.digits().size
  prove every at in 0..min(trusted, item.size) { before.digits()[at] == item[at] }
}

// The decoder's state between two turns.
spec data Progress { items: List<Item>, spare: Spare, waiting: List<Size> }

spec fn is_unfinished(items: [Item], index: Int) -> Bool {
  items.get(index) is some(:unfinished(_))
}

spec fn Transfer.is_right(self, items: [Item], turn: Int) -> Bool {
  items.get(@plan.index(turn)) is some(found)
    and found.is_true_to(@plan.item(turn))
    and (found is :intact(_) or @meets_damage(turn))
}

// Each item of the first turns is right, or is waiting for the rest of its bits.
spec fn Transfer.are_right_or_waiting(self, items: [Item], waiting: [Size], walked: Int) -> Bool {
  opaque

  every turn in 0..walked {
    @is_right(items, turn)
      or (is_unfinished(items, @plan.index(turn))
        and any index in waiting { index == @plan.index(turn) })
  }
}

// The unfinished items come first. They're the layout's short ones, and have what it offered them.
spec fn Transfer.wait_in_order(self, items: [Item], waiting: [Size], walked: Int) -> Bool {
  opaque

  every at, index in waiting {
    if items.get(index) is some(:unfinished(bits)) {
      @plan.short_turns(walked).get(at) is some(turn)
        and @plan.index(turn) == index
        and bits.digits() == @sent_in(@plan.offered(turn))
        and every earlier in 0..at { is_unfinished(items, waiting[earlier]) }
    }
  }
}

spec fn Transfer.has_walked(self, now: Progress, walked: Int) -> Bool {
  opaque

  @agrees(now.spare, @plan.spare(walked))
    and @explains_doubt(now.spare, @plan.spare(walked), walked)
    and @are_right_or_waiting(now.items, now.waiting, walked)
    and @wait_in_order(now.items, now.waiting, walked)
    and if now.spare.trusted_size is none {
      now.waiting.size == @plan.short_turns(walked).size
        and every index in now.waiting { is_unfinished(now.items, index) }
    } else {
      true
    }
}

spec fn Transfer.explains_walk(self, own: OwnSlots, now: Progress, walked: Int) -> Bool {
  not (@led_to(own.slots, own.is_damaged, own.sizes) and @has_right_answers())
    or @has_walked(now, walked)
}

proof fn walk_starts(now: Progress) {
  require now.spare.digits().is_empty(), now.spare.trusted_size is none, now.waiting.is_empty()
  claim every transfer: Transfer { transfer.has_walked(now, 0) }
}

proof fn walk_advances(
  transfer: Transfer,
  before: Progress,
  after: Progress,
  found: Item,
  waits: Bool,
  index: Size,
  turn: Int,
) {
  spec plan = transfer.plan

  require 0 <= turn < plan.count, index == plan.index(turn), before.items.size == plan.count
  require transfer.has_walked(before, turn), not before.waiting.has(index)
  require after.items == before.items.with_item_at(index, found)
  require after.waiting == if waits { before.waiting + [index] } else { before.waiting }
  require transfer.agrees(after.spare, skipping(plan.offered(turn), plan.item(turn).size))
  require transfer.explains_doubt(
    after.spare,
    skipping(plan.offered(turn), plan.item(turn).size),
    turn + 1,
  )
  require if found is :unfinished(bits) {
    waits
      and after.spare.trusted_size is none
      and bits.digits() == transfer.sent_in(plan.offered(turn))
  } else {
    transfer.is_right(after.items, turn)
  }

  require if after.spare.trusted_size is none {
    before.spare.trusted_size is none
      and waits == (plan.shortfall(turn) > 0)
      and waits == (found is :unfinished(_))
  }

  claim transfer.has_walked(after, turn + 1)

  prove every earlier in 0..turn { plan.index(earlier) != index }
  prove transfer.are_right_or_waiting(after.items, after.waiting, turn + 1)
}

// Whether the walk has pushed the unused bits of a slot, and stopped trusting if that's listed.
spec fn is_offered(before: Spare, digits: [Bool], is_damaged: Bool, after: Spare) -> Bool {
  if is_damaged {
    after.trusted_size == 0 and after.digits() == digits + before.digits()
  } else {
    is_pushed(before, digits, after)
  }
}

proof fn ended_item_advances(
  transfer: Transfer,
  before: Progress,
  after: Progress,
  slot: [Bool],
  size: Size,
  index: Size,
  turn: Int,
) {
  spec plan = transfer.plan

  require transfer.is_valid(),
    0 <= turn < plan.count,
    index == plan.index(turn),
    before.items.size == plan.count
  require transfer.has_walked(before, turn), not before.waiting.has(index)
  require transfer.is_received(slot, turn), is_right_size(size, slot, plan.item(turn))
  require size <= slot.size, before.items[index].is_whole(slot[..size], transfer.is_listed(turn))
  require after.items == before.items, after.waiting == before.waiting
  require is_offered(before.spare, slot[size..], transfer.is_listed(turn), after.spare)

  claim transfer.has_walked(after, turn + 1)

  if not transfer.is_listed(turn) {
    item_is_on_its_path(transfer, turn)
    prove slot == transfer.sent_in(plan.own(turn))
    prove every at in 0..min(slot.size, plan.item(turn).size) { slot[at] == plan.item(turn)[at] }

    prove plan.item(turn).is_prefix_of(slot) or slot[..size].is_prefix_of(plan.item(turn))
    prove plan.item(turn) == slot[..size]
    prove slot[size..] == transfer.sent_in(plan.own(turn)[size..])
    pushing_agrees(transfer, before.spare, after.spare, plan.own(turn)[size..], plan.spare(turn))
    prove skipping(plan.offered(turn), size) == plan.own(turn)[size..] + plan.spare(turn)
  }

  offering_explains_doubt(transfer, before.spare, after.spare, plan.item(turn).size, turn)

  // The item stays as stage 0 left it, and doesn't wait.
  walk_advances(transfer, before, after, before.items[index], false, index, turn)
}

proof fn overflow_advances(
  transfer: Transfer,
  before: Progress,
  offered: Spare,
  after: Progress,
  slot: [Bool],
  size: Size?,
  index: Size,
  turn: Int,
) {
  spec plan = transfer.plan

  require transfer.is_valid(),
    0 <= turn < plan.count,
    index == plan.index(turn),
    before.items.size == plan.count
  require transfer.has_walked(before, turn), not before.waiting.has(index)
  require transfer.is_received(slot, turn), is_right_size(none, slot, plan.item(turn))
  require is_offered(before.spare, slot, transfer.is_listed(turn), offered)
  require is_right_size_after(slot.size, size, offered.digits(), plan.item(turn))
  require after.items.size == plan.count, is_taken(offered, size, after.items[index], after.spare)
  require after.items == before.items.with_item_at(index, after.items[index])
  require after.waiting == if size is none { before.waiting + [index] } else { before.waiting }

  claim transfer.has_walked(after, turn + 1)

  taking_agrees(transfer, offered, size, after.items[index], after.spare, plan.offered(turn), turn)
  offering_explains_doubt(transfer, before.spare, offered, 0, turn)
  if after.items[index] is :suspect(_) { offered_doubt_is_damage(transfer, offered, turn) }
  walk_advances(transfer, before, after, after.items[index], size is none, index, turn)
}

// One pass of `read_overflows`, where `size` is the last answer about the item.
proof fn turn_advances(
  transfer: Transfer,
  own: OwnSlots,
  before: Progress,
  offered: Spare,
  size: Size?,
  after: Progress,
  turn: Int,
) {
  spec plan = transfer.plan
  spec index = Size(plan.index(turn))
  spec slot = own.slots.slot_digits(index)

  require transfer.arrived_as(own.slots, own.is_damaged), own.sizes.size == plan.count
  require transfer.led_to(own.slots, own.is_damaged, own.sizes), 0 <= turn < plan.count
  require before.items.size == plan.count, after.items.size == plan.count
  require transfer.has_walked(before, turn), not before.waiting.has(index)
  require is_read_from_slot(before.items[index], own.sizes[index], slot, own.is_damaged[index])
  require is_offered(
    before.spare,
    slot[(own.sizes[index] else 0)..],
    own.is_damaged[index],
    offered,
  )
  require if own.sizes[index] is none {
    is_right_size_after(slot.size, size, offered.digits(), plan.item(turn))
      and is_taken(offered, size, after.items[index], after.spare)
      and after.items == before.items.with_item_at(index, after.items[index])
      and after.waiting == if size is none { before.waiting + [index] } else { before.waiting }
  } else {
    after == Progress { ..before, spare: offered }
  }

  claim transfer.has_walked(after, turn + 1)

  if own.sizes[index] is some(length) {
    ended_item_advances(transfer, before, after, slot, length, index, turn)
  } else {
    overflow_advances(transfer, before, offered, after, slot, size, index, turn)
  }
}

// Whether the first `done` of the items that the walk left waiting have been put right. The spare
// bits only matter while those were unfinished, since a suspect gains no trusted bits.
spec fn Transfer.has_finished(
  self,
  walk: Progress,
  items: [Item],
  spare: Spare,
  done: Int,
) -> Bool {
  opaque

  @are_right_or_waiting(items, skipping(walk.waiting, done), @plan.count)
    and if every at in 0..min(done, walk.waiting.size) {
      is_unfinished(walk.items, walk.waiting[at])
    } {
      places = @plan.leftover(turn_after(@plan.short_turns(@plan.count), done))
      @agrees(spare, places) and @explains_doubt(spare, places, @plan.count)
    } else {
      true
    }
}

spec fn Transfer.can_finish(self, walk: Progress) -> Bool {
  @is_valid()
    and @plan.count == walk.items.size
    and @has_walked(walk, @plan.count)
    and @has_right_answers()
}

spec fn Transfer.are_right(self, items: [Item]) -> Bool {
  opaque

  every turn in 0..@plan.count { @is_right(items, turn) }
}

// Whether an item's bits have been pushed back, to be measured again with those that follow.
spec fn is_offered_again(before: Spare, item: Item, after: Spare) -> Bool {
  if item is :suspect(suspect) {
    after.trusted_size == suspect.trusted_size
      and after.digits() == suspect.bits.digits() + before.digits()
  } else {
    item is :unfinished(bits) and is_pushed(before, bits.digits(), after)
  }
}

proof fn finishing_advances(
  transfer: Transfer,
  walk: Progress,
  before: Progress,
  offered: Spare,
  size: Size?,
  found: Item,
  after: Spare,
  done: Int,
) {
  spec plan = transfer.plan
  spec items = before.items
  spec index = walk.waiting[done]
  spec so_far = items[index].bits()

  require transfer.is_valid(),
    transfer.has_walked(walk, plan.count),
    transfer.has_finished(walk, items, before.spare, done)
  require 0 <= done < walk.waiting.size, index < items.size, items.size == plan.count
  require walk.items.get(index) == items[index], items[index].trusts_only_its_bits()
  require is_offered_again(before.spare, items[index], offered),
    is_taken(offered, size, found, after)
  require is_right_size_after(so_far.size, size, offered.digits(), plan.items[index].digits())

  claim transfer.has_finished(walk, items.with_item_at(index, found), after, done + 1)

  turn = offsets.turn_of(plan.count, index)
  prove plan.index(turn) == index and plan.item(turn) == plan.items[index].digits()
  if items[index] is :suspect(suspect) {
    prove transfer.is_right(items, turn)
  } else {
    short = plan.short_turns(plan.count)
    prove transfer.wait_in_order(walk.items, walk.waiting, plan.count)
    prove short.get(done) == turn and so_far.digits() == transfer.sent_in(plan.offered(turn))
    prove every at in 0..done { is_unfinished(walk.items, walk.waiting[at]) }
    layout.whole_items_owe_nothing(plan, turn_after(short, done), turn)
    layout.next_turn(plan, turn)
    item_is_on_its_path(transfer, turn)
    pushing_agrees(transfer, before.spare, offered, plan.offered(turn), plan.leftover(turn))
    taking_agrees(transfer, offered, size, found, after, plan.path(turn), turn)
    prove skipping(plan.path(turn), plan.item(turn).size) == plan.leftover(turn + 1)
    if found is :suspect(_) { leftover_doubt_is_damage(transfer, before.spare, turn) }
  }
}

spec fn transfer_of(items: [Bits], sent: Slots, is_damaged: [Bool]) -> Transfer {
  require items.size == sent.count

  Transfer {
    plan: Layout { items, count: sent.count, slot_size: sent.slot_size },
    digits: sent.digits(),
    is_damaged,
  }
}

proof fn undamaged_slots_arrive(
  items: [Bits],
  sent: Slots,
  slots: Slots,
  damaged: [Int],
  is_damaged: [Bool],
) {
  require sent.hold(items), slots.match_outside(sent, damaged)
  require is_damaged.size == slots.count,
    every index, is_listed in is_damaged { is_listed == damaged.has(index) }
  claim transfer_of(items, sent, is_damaged).arrived_as(slots, is_damaged)
}

proof fn right_in_any_order(transfer: Transfer, found: [Item]) {
  require transfer.are_right(found), found.size == transfer.plan.count
  claim every index, item in transfer.plan.items { found[index].is_true_to(item.digits()) } by {
    prove transfer.is_right(found, offsets.turn_of(transfer.plan.count, index))
  }
}

proof fn blamed_in_any_order(transfer: Transfer, found: [Item], damaged: [Int]) {
  spec plan = transfer.plan

  require transfer.is_valid(), transfer.are_right(found), found.size == plan.count
  require every index, is_listed in transfer.is_damaged { is_listed == damaged.has(index) }

  claim are_reported_with_cause(found, plan.items, plan.slot_size, damaged)

  prove every index, item in found {
    item is :intact(_) or any slot in damaged { plan.depends_on(index, slot) }
  } by {
    turn = offsets.turn_of(plan.count, index)
    prove transfer.is_right(found, turn) and transfer.meets_damage(turn)
  }
}
