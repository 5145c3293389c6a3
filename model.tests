// The format as the spec words it: stage by stage and bit by bit, on text that's made of 0 and 1.
// It calls none of the package's code.

fn share_a_factor(a: Int, b: Int) -> Bool {
  for factor in 2..=b {
    if a % factor == 0 and b % factor == 0 { return true }
  }

  false
}

// Returns the offset of each stage.
pub fn stage_offsets(count: Size) -> List<Int> {
  var stride = count * 6_180_339_887 / 10_000_000_000
  while share_a_factor(stride, count) { stride += 1 }
  List.filled_by(count, stage => stage * stride % count)
}

pub fn staged_encode(items: [Text]) -> List<Text> {
  total = items.sum(item => item.size)
  var slot_size = 0
  while slot_size * items.size < total { slot_size += 1 }

  var slots = List<Text>.filled(items.size, ""), placed = List.filled(items.size, 0)
  for offset in stage_offsets(items.size) {
    for index, item in items {
      edit slot = slots[(index + offset) % items.size]
      while placed[index] < item.size and slot.size < slot_size {
        slot.add(item[placed[index]..placed[index] + 1])
        placed[index] += 1
      }
    }
  }

  slots.map(slot => slot.pad_end(slot_size, '0'))
}

// `size_at_damage` is how many bits the item had when it first came to a damaged slot.
pub data Found { digits: Text = "", is_complete: Bool = false, size_at_damage: Size? = none }

// Replays the stages, and asks after each bit whether the item is complete.
pub fn staged_decode(
  slots: [Text],
  damaged: [Int],
  is_complete: fn(Size, Str) -> Bool,
) -> List<Found> {
  var items = List.filled_by(slots.size, index => Found { is_complete: is_complete(index, "") })
  var used = List.filled(slots.size, 0)
  for offset in stage_offsets(slots.size) {
    for index in 0..slots.size {
      edit item = items[index]
      slot = (index + offset) % slots.size
      looks_at_slot = slot == index or not item.is_complete
      if looks_at_slot and damaged.has(slot) and item.size_at_damage is none {
        item.size_at_damage = item.digits.size
      }

      while not item.is_complete and used[slot] < slots[slot].size {
        item.digits.add(slots[slot][used[slot]..used[slot] + 1])
        used[slot] += 1
        item.is_complete = is_complete(index, item.digits)
      }
    }
  }

  items
}
