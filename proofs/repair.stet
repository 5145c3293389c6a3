// Why the repair pieces balance their groups, and why that gives a missing piece back.
part of repair

// Pieces that are fewer than `group_count` apart are in different groups.
pub proof fn neighbors_are_in_other_groups(a: Int, b: Int, group_count: Int) {
  require a >= 0, b >= 0, a - b < group_count, b - a < group_count
  claim a == b or a % group_count != b % group_count
}

// The index of a group's repair piece.
spec fn repair_index(count: Int, group_count: Int, group: Int) -> Int {
  opaque

  require 0 <= group < group_count <= count
  claim count - group_count <= result < count and result % group_count == group

  laps = (count - 1 - group) / group_count
  proof index_splits(laps, group, group_count)
  laps * group_count + group
}

// If just one piece of a group changes, its parity changes by the same bits.
proof fn parity_follows_one_piece(
  a: Pieces,
  b: Pieces,
  group_count: Int,
  index: Int,
  at: Int,
  end: Int,
) {
  require group_count > 0, index >= 0
  require every other in 0..end {
    if other != index and other % group_count == index % group_count {
      a.byte(other, at) == b.byte(other, at)
    }
  }

  claim a.parity(group_count, index % group_count, at, end)
    == b.parity(group_count, index % group_count, at, end)
      ^ (if index < end { a.byte(index, at) ^ b.byte(index, at) } else { 0 })

  if end > 0 {
    parity_follows_one_piece(a, b, group_count, index, at, end - 1)
  }
}

// Whether the repair pieces before `end` have been filled in, and nothing else has changed.
spec fn has_repairs_before(bare: Pieces, pieces: Pieces, group_count: Int, end: Int) -> Bool {
  group_count > 0
    and pieces.count == bare.count
    and pieces.size == bare.size
    and every index in 0..bare.count {
      every at in 0..bare.size {
        pieces.byte(index, at)
          == if bare.count - group_count <= index < end {
            bare.parity(group_count, index % group_count, at, bare.count)
          } else {
            bare.byte(index, at)
          }
      }
    }
}

proof fn repairs_balance_groups(bare: Pieces, pieces: Pieces, group_count: Int) {
  require has_repairs_before(bare, pieces, group_count, bare.count), group_count <= bare.count
  require every index in bare.count - group_count..bare.count {
    every at in 0..bare.size { bare.byte(index, at) == 0 }
  }

  claim are_balanced(pieces, group_count)

  prove every group in 0..group_count {
    every at in 0..pieces.size { pieces.parity(group_count, group, at, pieces.count) == 0 }
  } by {
    index = repair_index(bare.count, group_count, group)

    // The group has no other repair piece, so just this one has changed.
    prove every other in bare.count - group_count..bare.count {
      other == index or other % group_count != group
    } by {
      neighbors_are_in_other_groups(other, index, group_count)
    }

    parity_follows_one_piece(pieces, bare, group_count, index, at, bare.count)
  }
}

// How many of a group's pieces before `end` are missing.
spec fn missing_before(is_missing: [Bool], group_count: Int, group: Int, end: Int) -> Int {
  require group_count > 0, 0 <= end <= is_missing.size
  claim 0 <= result <= end
  claim (result == 0)
    == every index in 0..end { not is_missing[index] or index % group_count != group }

  if end == 0 { return 0 }
  missing_before(is_missing, group_count, group, end - 1)
    + Int(is_missing[end - 1] and (end - 1) % group_count == group)
}

proof fn one_missing_means_no_other(is_missing: [Bool], group_count: Int, index: Int, end: Int) {
  require group_count > 0, 0 <= index < end <= is_missing.size, is_missing[index]
  claim (missing_before(is_missing, group_count, index % group_count, end) == 1)
    == every other in 0..end {
      if is_missing[other] and other % group_count == index % group_count { other == index }
    }

  if index < end - 1 {
    one_missing_means_no_other(is_missing, group_count, index, end - 1)
  }
}

proof fn lone_missing_piece_can_be_rebuilt(is_missing: [Bool], group_count: Int, index: Int) {
  require group_count > 0, 0 <= index < is_missing.size - group_count
  claim can_rebuild(is_missing, group_count, index)
    == (is_missing[index]
      and missing_before(is_missing, group_count, index % group_count, is_missing.size) == 1)

  if is_missing[index] {
    one_missing_means_no_other(is_missing, group_count, index, is_missing.size)
  }
}

// If the rest of a group is as sent, its exclusive-or is just the bits that are wrong in this
// piece.
pub proof fn lone_error_is_the_parity(
  pieces: Pieces,
  sent: Pieces,
  group_count: Int,
  index: Int,
  at: Int,
) {
  require group_count > 0,
    are_balanced(sent, group_count),
    0 <= index < sent.count,
    0 <= at < sent.size
  require every other in 0..sent.count {
    if other != index and other % group_count == index % group_count {
      pieces.byte(other, at) == sent.byte(other, at)
    }
  }

  claim pieces.byte(index, at) ^ pieces.parity(group_count, index % group_count, at, sent.count)
    == sent.byte(index, at)

  parity_follows_one_piece(pieces, sent, group_count, index, at, sent.count)
}
