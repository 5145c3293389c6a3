// A frame's pieces are its data pieces and then one repair piece for each group. The repair piece
// makes the exclusive-or of its whole group zero, so any one piece is the exclusive-or of the rest.

part proofs/repair

import ./pieces { Pieces }

// Whether the exclusive-or of each group is zero.
pub spec fn are_balanced(pieces: Pieces, group_count: Int) -> Bool {
  every group in 0..group_count {
    every at in 0..pieces.size { pieces.parity(group_count, group, at, pieces.count) == 0 }
  }
}

// Whether the pieces are the same, apart from those that may differ.
pub spec fn match_outside(pieces: Pieces, others: Pieces, may_differ: [Bool]) -> Bool {
  pieces.count == others.count
    and pieces.size == others.size
    and may_differ.size == others.count
    and every index in 0..others.count {
      every at in 0..others.size {
        may_differ[index] or pieces.byte(index, at) == others.byte(index, at)
      }
    }
}

// Whether a piece is a data piece, and the only missing piece of its group.
pub spec fn can_rebuild(is_missing: [Bool], group_count: Int, index: Int) -> Bool {
  opaque

  group_count > 0
    and 0 <= index < is_missing.size - group_count
    and is_missing[index]
    and every other, missing in is_missing {
      if missing and other % group_count == index % group_count { other == index }
    }
}

// Whether a piece's group is missing nothing, and yet its exclusive-or isn't zero.
pub spec fn group_disagrees(
  pieces: Pieces,
  is_missing: [Bool],
  group_count: Int,
  index: Int,
) -> Bool {
  opaque

  group_count > 0
    and (every other, missing in is_missing {
      not missing or other % group_count != index % group_count
    })
    and any at in 0..pieces.size {
      pieces.parity(group_count, index % group_count, at, pieces.count) != 0
    }
}

// Whether each piece that can be rebuilt has its group's exclusive-or mixed in, and no other
// changed.
pub spec fn are_rebuilt_from(
  pieces: Pieces,
  given: Pieces,
  is_missing: [Bool],
  group_count: Int,
) -> Bool {
  pieces.count == given.count and pieces.size == given.size and every index in 0..given.count {
    every at in 0..given.size {
      pieces.byte(index, at)
        == if group_count > 0 and can_rebuild(is_missing, group_count, index) {
          given.byte(index, at) ^ given.parity(group_count, index % group_count, at, given.count)
        } else {
          given.byte(index, at)
        }
    }
  }
}

// Fills in the repair pieces, which come last and have to be zeros.
pub fn add_repairs(edit pieces: Pieces, group_count: Size) {
  require group_count <= pieces.count
  proved require every index in pieces.count - group_count..pieces.count {
    every at in 0..pieces.size { pieces.byte(index, at) == 0 }
  }

  claim pieces.count == old pieces.count and pieces.size == old pieces.size
  claim every index in 0..pieces.count - group_count {
    every at in 0..pieces.size { pieces.byte(index, at) == (old pieces).byte(index, at) }
  }

  claim are_balanced(pieces, group_count)
  claim never panics

  if group_count == 0 { return }
  parities = pieces.parities(group_count)
  for index in pieces.count - group_count..pieces.count {
    invariant has_repairs_before(old pieces, pieces, group_count, index)

    pieces.mix_in(index, parities.piece(index % group_count))
  }

  proof repairs_balance_groups(old pieces, pieces, group_count)
}

// For each group, how many of its pieces are missing, and the exclusive-or of them all. Checking
// and rebuilding both need these, and they take a pass over every byte, so the two share one tally.
pub type Tally { missing_counts: List<Int>, parities: Pieces }
  where missing_counts.size == parities.count

pub fn Tally.group_count(self) -> Size { @parities.count }

pub spec fn Tally.is_of(self, pieces: Pieces, is_missing: [Bool]) -> Bool {
  @group_count() <= pieces.count
    and is_missing.size == pieces.count
    and @parities.size == pieces.size
    and every group in 0..@group_count() {
      @missing_counts[group] == missing_before(is_missing, @group_count(), group, pieces.count)
        and every at in 0..pieces.size {
          @parities.byte(group, at) == pieces.parity(@group_count(), group, at, pieces.count)
        }
    }
}

pub fn Tally.of(pieces: Pieces, is_missing: [Bool], group_count: Size) -> Tally {
  require group_count <= pieces.count, is_missing.size == pieces.count
  claim result.group_count() == group_count and result.is_of(pieces, is_missing)
  claim never panics

  if group_count == 0 {
    return Tally { missing_counts: [], parities: Pieces.zeros(0, pieces.size) }
  }

  Tally {
    missing_counts: count_missing(is_missing, group_count),
    parities: pieces.parities(group_count),
  }
}

// Returns how many pieces each group is missing.
fn count_missing(is_missing: [Bool], group_count: Size) -> List<Int> {
  require group_count > 0
  claim result.size == group_count
  claim every group, count in result {
    count == missing_before(is_missing, group_count, group, is_missing.size)
  }

  claim never panics

  var counts = List.filled(group_count, 0)
  for index, missing in is_missing {
    if missing { counts[index % group_count] += 1 }
  }

  counts
}

// For each group, whether it disagrees.
pub data Disagreements { by_group: List<Bool> }

// Whether a piece is in a group that disagrees. Nothing shows which of that group's pieces is
// wrong.
pub fn Disagreements.include(self, index: Size) -> Bool {
  not @by_group.is_empty() and @by_group[index % @by_group.size]
}

// Checks each group that's missing nothing against its repair piece.
pub fn check_groups(tally: Tally) -> Disagreements {
  claim every pieces: Pieces {
    every is_missing: List<Bool> {
      every index in 0..pieces.count {
        if tally.is_of(pieces, is_missing) {
          result.include(index) == group_disagrees(pieces, is_missing, tally.group_count(), index)
        }
      }
    }
  }

  claim never panics

  by_group = List.filled_by(tally.group_count(), group => {
    tally.missing_counts[group] == 0 and tally.parities.piece(group).any(byte => byte != 0)
  })

  Disagreements { by_group }
}

// Rebuilds each data piece that's the only missing piece of its group, and returns how many that
// was. Missing pieces have to be zeros. It takes the tally, which is then out of date.
pub fn rebuild(edit pieces: Pieces, edit is_missing: List<Bool>, take tally: Tally) -> Size {
  spec group_count = (old tally).group_count()

  // `is_of` implies these sizes, but stating them keeps guards out of the loop.
  require is_missing.size == pieces.count, tally.parities.size == pieces.size
  proved require tally.is_of(pieces, is_missing)
  claim pieces.count == old pieces.count and pieces.size == old pieces.size
  claim is_missing.size == pieces.count
  claim every index, missing in is_missing {
    missing == ((old is_missing)[index] and not can_rebuild(old is_missing, group_count, index))
  }

  claim result == range_list(0, pieces.count - group_count)
    .count(index => can_rebuild(old is_missing, group_count, index))

  claim match_outside(pieces, old pieces, old is_missing)
  claim are_rebuilt_from(pieces, old pieces, old is_missing, group_count)
  claim never panics

  if tally.group_count() == 0 { return 0 }
  var rebuilt = 0
  for index in 0..pieces.count - tally.group_count() {
    invariant every other in 0..pieces.count {
      every at in 0..pieces.size {
        pieces.byte(other, at)
          == if other < index and can_rebuild(old is_missing, group_count, other) {
            (old pieces).byte(other, at) ^ tally.parities.byte(other % group_count, at)
          } else {
            (old pieces).byte(other, at)
          }
      }
    }

    proof lone_missing_piece_can_be_rebuilt(old is_missing, group_count, index)
    group = index % tally.group_count()
    if is_missing[index] and tally.missing_counts[group] == 1 {
      pieces.mix_in(index, tally.parities.piece(group))
      is_missing[index] = false
      rebuilt += 1
    }
  }

  rebuilt
}
