// A frame's pieces are its data pieces and then one repair piece for each group. The repair piece
// makes the exclusive-or of its whole group zero, so any one piece is the exclusive-or of the rest.

part proofs/repair

import ./pieces { Pieces }

// Whether the exclusive-or of each group is zero.
pub spec fn are_balanced(pieces: Pieces, group_count: Int) -> Bool {
  every group in 0..group_count {
    every at in 0..pieces.size { pieces.parity(group_count, group, at, pieces.count) == 0 }
  }
}

// Whether the pieces are the same, apart from those that may differ.
pub spec fn match_outside(pieces: Pieces, others: Pieces, may_differ: [Bool]) -> Bool {
  pieces.count == others.count
    and pieces.size == others.size
    and may_differ.size == others.count
    and every index in 0..others.count {
      every at in 0..others.size {
        may_differ[index] or pieces.byte(index, at) == others.byte(index, at)
      }
    }
}

// Whether a piece is a data piece, and the only lost piece of its group.
pub spec fn can_rebuild(is_lost: [Bool], group_count: Int, index: Int) -> Bool {
  opaque

  group_count > 0
    and 0 <= index < is_lost.size - group_count
    and is_lost[index]
    and every other, lost in is_lost {
      if lost and other % group_count == index % group_count { other == index }
    }
}

// Whether a piece's group has lost nothing, and yet its exclusive-or isn't zero.
pub spec fn group_disagrees(pieces: Pieces, is_lost: [Bool], group_count: Int, index: Int) -> Bool {
  opaque

  group_count > 0
    and (every other, lost in is_lost { not lost or other % group_count != index % group_count })
    and any at in 0..pieces.size {
      pieces.parity(group_count, index % group_count, at, pieces.count) != 0
    }
}

// Whether each piece that can be rebuilt has its group's exclusive-or mixed in, and no other
// changed.
pub spec fn are_rebuilt_from(
  pieces: Pieces,
  given: Pieces,
  is_lost: [Bool],
  group_count: Int,
) -> Bool {
  pieces.count == given.count and pieces.size == given.size and every index in 0..given.count {
    every at in 0..given.size {
      pieces.byte(index, at)
        == if group_count > 0 and can_rebuild(is_lost, group_count, index) {
          given.byte(index, at) ^ given.parity(group_count, index % group_count, at, given.count)
        } else {
          given.byte(index, at)
        }
    }
  }
}

// Fills in the repair pieces, which come last and have to be zeros.
pub fn add_repairs(edit pieces: Pieces, group_count: Size) {
  require group_count <= pieces.count
  proved require every index in pieces.count - group_count..pieces.count {
    every at in 0..pieces.size { pieces.byte(index, at) == 0 }
  }

  claim pieces.count == old pieces.count and pieces.size == old pieces.size
  claim every index in 0..pieces.count - group_count {
    every at in 0..pieces.size { pieces.byte(index, at) == (old pieces).byte(index, at) }
  }

  claim are_balanced(pieces, group_count)
  claim never panics

  if group_count == 0 { return }
  parities = pieces.parities(group_count)
  for index in pieces.count - group_count..pieces.count {
    invariant has_repairs_before(old pieces, pieces, group_count, index)

    pieces.mix_in(index, parities.piece(index % group_count))
  }

  proof repairs_balance_groups(old pieces, pieces, group_count)
}

// How many pieces were rebuilt, and for each group, whether it disagrees.
pub data Findings { rebuilt: Size, disagrees: List<Bool> }

// Nothing shows which piece of a group that disagrees is wrong, so this is true for all of them.
pub fn Findings.group_disagrees(self, index: Size) -> Bool {
  not @disagrees.is_empty() and @disagrees[index % @disagrees.size]
}

// Rebuilds each data piece that's the only lost piece of its group, and checks each group that has
// lost none. Lost pieces have to be zeros.
pub fn rebuild(edit pieces: Pieces, edit is_lost: List<Bool>, group_count: Size) -> Findings {
  require group_count <= pieces.count, is_lost.size == pieces.count
  claim pieces.count == old pieces.count and pieces.size == old pieces.size
  claim is_lost.size == pieces.count
  claim every index, lost in is_lost {
    lost == ((old is_lost)[index] and not can_rebuild(old is_lost, group_count, index))
  }

  claim result.rebuilt == range_list(0, pieces.count - group_count)
    .count(index => can_rebuild(old is_lost, group_count, index))

  claim every index in 0..pieces.count {
    result.group_disagrees(index) == group_disagrees(old pieces, old is_lost, group_count, index)
  }

  claim match_outside(pieces, old pieces, old is_lost)
  claim are_rebuilt_from(pieces, old pieces, old is_lost, group_count)
  claim never panics

  if group_count == 0 { return Findings { rebuilt: 0, disagrees: [] } }
  loss_counts = count_losses(is_lost, group_count)
  parities = pieces.parities(group_count)
  var rebuilt = 0
  for index in 0..pieces.count - group_count {
    invariant every other, lost in is_lost {
      lost
        == ((old is_lost)[other]
          and not (other < index and can_rebuild(old is_lost, group_count, other)))
    }

    invariant every other in 0..pieces.count {
      every at in 0..pieces.size {
        pieces.byte(other, at)
          == if other < index and can_rebuild(old is_lost, group_count, other) {
            (old pieces).byte(other, at) ^ parities.byte(other % group_count, at)
          } else {
            (old pieces).byte(other, at)
          }
      }
    }

    proof lone_loss_can_be_rebuilt(old is_lost, group_count, index)
    group = index % group_count
    if is_lost[index] and loss_counts[group] == 1 {
      pieces.mix_in(index, parities.piece(group))
      is_lost[index] = false
      rebuilt += 1
    }
  }

  disagrees = List.filled_by(
    group_count,
    group => loss_counts[group] == 0 and parities.piece(group).any(byte => byte != 0),
  )

  Findings { rebuilt, disagrees }
}

// Returns how many pieces each group has lost.
fn count_losses(is_lost: [Bool], group_count: Size) -> List<Int> {
  require group_count > 0
  claim result.size == group_count
  claim every group, count in result {
    count == losses_before(is_lost, group_count, group, is_lost.size)
  }

  claim never panics

  var loss_counts = List.filled(group_count, 0)
  for index, lost in is_lost {
    if lost { loss_counts[index % group_count] += 1 }
  }

  loss_counts
}
