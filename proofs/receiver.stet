// What the steps of `receive` hand on to each other.
part of erec

spec fn fit_frame(arrived: Map<Int, [u8]>, frame: Frame) -> Bool {
  every number, piece in arrived {
    0 <= number < min(frame.packet_count(), 1 << 24) and piece.size == frame.piece_size()
  }
}

// Whether the map has just the pieces of the packets that remain, which are all of this frame.
spec fn are_gathered(
  arrivals: [List<u8>],
  frame_number: Int,
  frame: Frame?,
  arrived: Map<Int, [u8]>,
) -> Bool {
  (every bytes in arrivals {
    if kept(bytes, frame_number) is some(given) {
      frame == given.frame and arrived.get(given.number) == given.piece
    }
  })
    and every number, piece in arrived {
      any bytes in arrivals {
        kept(bytes, frame_number) is some(given) and given.number == number and given.piece == piece
      }
    }
}
