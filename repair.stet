// A frame's pieces are its data pieces and then one repair piece for each group. The repair piece
// makes the exclusive-or of its whole group zero, so any one piece is the exclusive-or of the rest.

import ./pieces { Pieces }

// Fills in the repair pieces, which come last and have to be zeros.
pub fn add_repairs(edit pieces: Pieces, group_count: Size) {
  if group_count == 0 { return }
  parities = pieces.parities(group_count)
  for index in pieces.count - group_count..pieces.count {
    pieces.mix_in(index, parities.piece(index % group_count))
  }
}
