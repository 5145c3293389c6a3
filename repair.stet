// A frame's pieces are its data pieces and then one repair piece for each group. The repair piece
// makes the exclusive-or of its whole group zero, so any one piece is the exclusive-or of the rest.

import ./pieces { Pieces }

// Fills in the repair pieces, which come last and have to be zeros.
pub fn add_repairs(edit pieces: Pieces, group_count: Size) {
  require group_count <= pieces.count
  claim pieces.count == old pieces.count and pieces.size == old pieces.size
  claim never panics

  if group_count == 0 { return }
  parities = pieces.parities(group_count)
  for index in pieces.count - group_count..pieces.count {
    pieces.mix_in(index, parities.piece(index % group_count))
  }
}

// Rebuilds each data piece that's the only lost piece of its group, and returns how many that was.
// Lost pieces have to be zeros.
pub fn rebuild(edit pieces: Pieces, edit is_lost: List<Bool>, group_count: Size) -> Size {
  require group_count <= pieces.count, is_lost.size == pieces.count
  claim pieces.count == old pieces.count and pieces.size == old pieces.size
  claim is_lost.size == pieces.count
  claim never panics

  if group_count == 0 { return 0 }
  losses = count_losses(is_lost, group_count)
  parities = pieces.parities(group_count)
  var rebuilt = 0
  for index in 0..pieces.count - group_count {
    group = index % group_count
    if is_lost[index] and losses[group] == 1 {
      pieces.mix_in(index, parities.piece(group))
      is_lost[index] = false
      rebuilt += 1
    }
  }

  rebuilt
}

// Returns how many pieces each group has lost.
fn count_losses(is_lost: [Bool], group_count: Size) -> List<Int> {
  require group_count > 0
  claim result.size == group_count
  claim never panics

  var losses = List.filled(group_count, 0)
  for index, lost in is_lost {
    invariant every count in losses { 0 <= count <= index }

    if lost { losses[index % group_count] += 1 }
  }

  losses
}
