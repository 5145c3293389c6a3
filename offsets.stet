// The fixed order of offsets. In stage t, item i is offered what's left of slot (i + t * stride) %
// count.
//
// The stride shares no factor with the count, so stepping by it threads all the slots into one
// ring. Each item goes around that ring from its own slot, one step in each stage, and nobody
// overtakes. So an item only ever gets what the items ahead of it have left, and the stages can be
// worked out by going backward around the ring and giving each item all of its room at once.

part proofs/offsets

// 2^64 divided by the golden ratio.
const golden_fraction: u64 = 0x9e37_79b9_7f4a_7c15

// Returns the first number from 0.618 of the count, rounded down, that shares no factor with it.
// That ratio scatters neighbors evenly around the ring, so a run of long items soon finds room.
pub fn stride(count: Size) -> Size {
  require count > 0
  claim result < count and result.gcd(count) == 1
  claim never panics
  claim terminates

  for candidate in Int(u64(count).mul_high(golden_fraction))..count - 1 {
    if candidate.gcd(count) == 1 { return candidate }
  }

  count - 1
}

// The slots in the order that `backward` visits them. A position in this list is called a turn.
pub spec fn order(count: Size) -> [Int] {
  opaque

  claim result.size == count and has_each_once(result)

  slots = range_list(0, count).map(turn => after_steps(count, turn + 1))
  proof steps_reach_each_slot_once(count, slots)
  slots
}

pub spec fn turn_of(count: Size, slot: Int) -> Int {
  opaque

  claim if 0 <= slot < count { 0 <= result < count and order(count)[result] == slot }
  claim every turn, visited in order(count) {
    if visited == slot { result == turn }
  }

  order(count).find(slot) else 0
}

pub spec fn has_each_once(slots: [Int]) -> Bool {
  (every slot in slots { 0 <= slot < slots.size })
    and slots.all_distinct(slot => slot)
    and every slot in 0..slots.size { slots.has(slot) }
}

// The slot that's some strides back from slot 0.
spec fn after_steps(count: Size, steps: Int) -> Int {
  claim 0 <= result < max(count, 1)

  if steps <= 0 or count == 0 { return 0 }
  slot = after_steps(count, steps - 1) - stride(count)
  if slot < 0 { slot + count } else { slot }
}

// A slot to visit, and one that will be visited soon. The walk jumps about in memory, so its users
// prefetch what they'll need for the second.
pub data Visit { index: Size, upcoming: Size }

const prefetch_distance = 12

// Visits each slot once, going backward around the ring.
pub type Backward {
  pub readonly count: Size,
  stride: Size,
  index: Size,
  upcoming: Size,
  left: Size,
}
  claim @left <= @count and @index == after_steps(@count, @count - @left)
  claim if @count > 0 { @stride == stride(@count) and @upcoming < @count }

// How many slots it has visited.
pub spec fn Backward.turns(self) -> Int { @count - @left }

pub fn backward(count: Size) -> Backward {
  claim result.count == count and result.turns() == 0
  claim never panics

  if count == 0 {
    return Backward { count, stride: 0, index: 0, upcoming: 0, left: 0 }
  }

  var walk = Backward { count, stride: stride(count), index: 0, upcoming: 0, left: count }
  for _ in 0..prefetch_distance { walk.upcoming = walk.before(walk.upcoming) }
  walk
}

fn Backward.before(self, index: Size) -> Size {
  if index >= @stride { index - @stride } else { index + @count - @stride }
}

pub Backward is Iterator {
  fn next(edit self) -> Visit? {
    claim result is none or @left < old @left  // So a loop over it ends.
    claim (result is none) == ((old self).turns() == @count) and @count == old @count
    claim if result is some(visit) {
      visit.index == order(@count)[(old self).turns()] and visit.upcoming < @count
    }

    claim @turns() == min((old self).turns() + 1, @count)
    claim never panics

    if @left == 0 { return none }
    (@left, @index, @upcoming) = (@left - 1, @before(@index), @before(@upcoming))
    Visit { index: @index, upcoming: @upcoming }
  }
}
