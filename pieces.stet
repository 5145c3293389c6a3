// Pieces of equal size, laid end to end. Piece p belongs to group p modulo the number of groups.

pub type Pieces { pub readonly count: Size, pub readonly size: Size, pub readonly bytes: List<u8> }
  claim @bytes.size == @count * @size

// One byte of one piece, for claims.
pub spec fn Pieces.byte(self, index: Int, at: Int) -> u8 {
  opaque

  @bytes.get(index * @size + at) else 0
}

pub proof fn byte_is_in_a_piece(pieces: Pieces, at: Int) {
  require 0 <= at < pieces.bytes.size
  claim pieces.size > 0 and pieces.bytes[at] == pieces.byte(at / pieces.size, at % pieces.size)
}

// The exclusive-or of one byte of each of a group's pieces that come before `end`.
pub spec fn Pieces.parity(self, group_count: Int, group: Int, at: Int, end: Int) -> u8 {
  if end <= 0 or group_count <= 0 { return 0 }
  earlier = @parity(group_count, group, at, end - 1)
  if (end - 1) % group_count == group { earlier ^ @byte(end - 1, at) } else { earlier }
}

// Cuts the bytes into pieces, and fills the rest of them with zeros.
pub fn Pieces.of_bytes(take bytes: List<u8>, count: Size, size: Size) -> Pieces {
  proved require bytes.size <= count * size
  claim result.count == count and result.size == size
  claim every at, byte in result.bytes { byte == ((old bytes).get(at) else 0) }

  bytes.grow_to(count * size, 0)
  Pieces { count, size, bytes }
}

pub fn Pieces.zeros(count: Size, size: Size) -> Pieces {
  claim result.count == count and result.size == size
  claim every index in 0..count {
    every at in 0..size { result.byte(index, at) == 0 }
  }

  Pieces { count, size, bytes: List.filled(count * size, u8(0)) }
}

pub fn Pieces.piece(self, index: Size) -> [u8] {
  require index < @count
  claim result.size == @size and every at in 0..@size { result[at] == @byte(index, at) }
  claim never panics

  @bytes[index * @size..(index + 1) * @size]
}

// Replaces a piece by its exclusive-or with `other`. So a piece of zeros becomes a copy of that.
pub fn Pieces.mix_in(edit self, index: Size, other: [u8]) {
  require index < @count, other.size == @size
  claim @count == old @count and @size == old @size
  claim every at in 0..@size { @byte(index, at) == (old self).byte(index, at) ^ other[at] }
  claim every kept in 0..@count {
    every at in 0..@size {
      kept == index or @byte(kept, at) == (old self).byte(kept, at)
    }
  }

  claim never panics

  edit piece = @bytes[index * @size..(index + 1) * @size]
  for at, byte in other { piece[at] ^= byte }
}

// Returns the exclusive-or of each group's pieces.
pub fn Pieces.parities(self, group_count: Size) -> Pieces {
  require 0 < group_count <= @count
  claim result.count == group_count and result.size == @size
  claim every group in 0..group_count {
    every at in 0..@size {
      result.byte(group, at) == @parity(group_count, group, at, @count)
    }
  }

  claim never panics

  var parities = Pieces.zeros(group_count, @size)
  for index in 0..@count { parities.mix_in(index % group_count, @piece(index)) }
  parities
}
