// Why a stride that shares no factor with the count reaches every slot once.
part of offsets

spec fn shares_no_factor(step: Int, count: Int) -> Bool {
  every factor in 2..count + 1 { step % factor != 0 or count % factor != 0 }
}

// If some steps made whole laps, so would the remainder of the count by them, as in Euclid's
// algorithm. That ends at a divisor of the count, which gives a shared factor.
proof fn few_steps_make_no_whole_laps(count: Int, step: Int, steps: Int, laps: Int) {
  require 0 < steps < count, step >= 0, shares_no_factor(step, count)
  decreases steps
  claim steps * step != laps * count

  if steps * step != laps * count { return }
  times = count / steps
  if count % steps > 0 {
    few_steps_make_no_whole_laps(count, step, count % steps, step - times * laps)
  } else {
    prove step == times * laps  // So `times` is a factor of both.
    prove step % times == 0 and count % times == 0
  }
}

// How many times the walk has wrapped around after some steps.
spec fn laps_after(count: Size, steps: Int) -> Int {
  require count > 0, steps >= 0
  claim after_steps(count, steps) + steps * stride(count) == result * count

  if steps == 0 { return 0 }
  laps_after(count, steps - 1) + if after_steps(count, steps - 1) < stride(count) { 1 } else { 0 }
}

proof fn no_slot_comes_twice(count: Size, earlier: Int, later: Int) {
  require 0 <= earlier < later < count
  claim after_steps(count, earlier + 1) != after_steps(count, later + 1)

  laps = laps_after(count, later + 1) - laps_after(count, earlier + 1)
  few_steps_make_no_whole_laps(count, stride(count), later - earlier, laps)
}

proof fn steps_reach_each_slot_once(count: Size, slots: [Int]) {
  require slots.size == count,
    every turn in 0..count { slots[turn] == after_steps(count, turn + 1) }
  claim has_each_once(slots)

  prove every later in 0..count {
    every earlier in 0..later { slots[earlier] != slots[later] }
  } by {
    no_slot_comes_twice(count, earlier, later)
  }

  pigeonhole_in_range(slots, slot => slot, 0, count)
}

proof fn distinct_items_count_once(list: [Int], item: Int) {
  require list.all_distinct(each => each)
  claim list.count_of(item) == if list.has(item) { 1 } else { 0 }

  if list.size > 0 { distinct_items_count_once(list[..list.size - 1], item) }
}

// A number for each slot adds up to the same in the order of the walk.
pub proof fn order_keeps_sum(by_slot: [Int], by_turn: [Int], count: Size) {
  require by_slot.size == count, by_turn.size == count
  require every turn in 0..count { by_turn[turn] == by_slot[order(count)[turn]] }
  claim by_turn.sum() == by_slot.sum()

  slots = range_list(0, count)
  prove every slot in order(count) + slots {
    order(count).count_of(slot) == slots.count_of(slot)
  } by {
    distinct_items_count_once(order(count), slot)
    distinct_items_count_once(slots, slot)
    prove slots[slot] == slot
  }

  permutation_sum(order(count), slots, slot => by_slot.get(slot) else 0)
  prove by_turn == order(count).map(slot => by_slot.get(slot) else 0)
  prove by_slot == slots.map(slot => by_slot.get(slot) else 0)
}
