part of erec

// A setting that's out of range, or a number that's too large for its field.
pub type SendError =
  | frame_number(Int)
  | packet_size(Int)
  | group_size(Int)
  | slot_count(Int)
  | slot_size(Int)
  | packet_number(Int)  // This is the number that the last packet would have.

SendError is Shown {
  fn text(self) -> Text {
    match self {
      :frame_number(number) => "frame number {number} isn't from 0 to 65,535"
      :packet_size(size) => "packet size {size} isn't from 17 to 65,535"
      :group_size(size) => "group size {size} isn't from 0 to 255"
      :slot_count(count) => "slot count {count} is more than 16,777,215"
      :slot_size(size) => "slot size {size} is more than 16,777,215"
      :packet_number(number) => "packet number {number} is more than 16,777,215"
    }
  }
}

// Returns the slots as packets of exactly `packet_size` bytes, in the order of their numbers.
// There's one repair packet for each `group_size` data packets, or none if that's 0.
pub fn send(slots: Slots, frame_number: Int, packet_size: Int, group_size: Int) -> List<List<u8>>
    fails SendError {
  claim never panics
  claim terminates

  frame = Frame {
    number: FrameNumber.of(frame_number) else fail :frame_number(frame_number),
    packet_size: PacketSize.of(packet_size) else fail :packet_size(packet_size),
    group_size: GroupSize.of(group_size) else fail :group_size(group_size),
    slot_count: U24.of(slots.count) else fail :slot_count(slots.count),
    slot_size: U24.of(slots.slot_size) else fail :slot_size(slots.slot_size),
  }

  last = frame.packet_count() - 1
  if U24.of(last) is none { fail :packet_number(last) }

  var pieces = Pieces.of_bytes(slots.to_bytes(), frame.packet_count(), frame.piece_size())
  repair.add_repairs(edit pieces, frame.group_count())
  List.filled_by(
    pieces.count,
    number => Packet { frame, number, piece: pieces.piece(number) }.to_bytes(),
  )
}
