// Pieces of equal size, laid end to end. Piece p belongs to group p modulo the number of groups.

pub type Pieces { pub readonly count: Size, pub readonly size: Size, pub readonly bytes: List<u8> }
  claim @bytes.size == @count * @size

// Cuts the bytes into pieces, and fills the rest of them with zeros.
pub fn Pieces.of_bytes(take bytes: List<u8>, count: Size, size: Size) -> Pieces {
  proved require bytes.size <= count * size
  claim result.count == count and result.size == size

  bytes.grow_to(count * size, 0)
  Pieces { count, size, bytes }
}

pub fn Pieces.zeros(count: Size, size: Size) -> Pieces {
  claim result.count == count and result.size == size

  Pieces { count, size, bytes: List.filled(count * size, u8(0)) }
}

pub fn Pieces.piece(self, index: Size) -> [u8] {
  require index < @count
  claim result.size == @size
  claim never panics

  @bytes[index * @size..(index + 1) * @size]
}

// Replaces a piece by its exclusive-or with `other`. So a piece of zeros becomes a copy of that.
pub fn Pieces.mix_in(edit self, index: Size, other: [u8]) {
  require index < @count, other.size == @size
  claim @count == old @count and @size == old @size
  claim never panics

  edit piece = @bytes[index * @size..(index + 1) * @size]
  for at, byte in other { piece[at] ^= byte }
}

// Returns the exclusive-or of each group's pieces.
pub fn Pieces.parities(self, group_count: Size) -> Pieces {
  require 0 < group_count <= @count
  claim result.count == group_count and result.size == @size
  claim never panics

  var parities = Pieces.zeros(group_count, @size)
  for index in 0..@count { parities.mix_in(index % group_count, @piece(index)) }
  parities
}
