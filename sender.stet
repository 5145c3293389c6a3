part of erec

// A setting that's out of range, or a number that's too large for its field.
pub type SendError =
  | frame_number(Int)
  | packet_size(Int)
  | group_size(Int)
  | slot_count(Int)
  | slot_size(Int)
  | packet_number(Int)  // This is the number that the last packet would have.

SendError is Shown {
  fn text(self) -> Text {
    match self {
      :frame_number(number) => "frame number {number} isn't from 0 to 65,535"
      :packet_size(size) => "packet size {size} isn't from 17 to 65,535"
      :group_size(size) => "group size {size} isn't from 0 to 255"
      :slot_count(count) => "slot count {count} is more than 16,777,215"
      :slot_size(size) => "slot size {size} is more than 16,777,215"
      :packet_number(number) => "packet number {number} is more than 16,777,215"
    }
  }
}

// Returns the slots as packets of exactly `packet_size` bytes, in the order of their numbers.
// There's one repair packet for each `group_size` data packets, or none if that's 0.
pub fn send(slots: Slots, frame_number: Int, packet_size: Int, group_size: Int) -> List<List<u8>>
    fails SendError {
  claim if FrameNumber.of(frame_number) is none {
    fails :frame_number(_)
  } else if PacketSize.of(packet_size) is none {
    fails :packet_size(_)
  } else if GroupSize.of(group_size) is none {
    fails :group_size(_)
  } else if slots.count >= 1 << 24 {
    fails :slot_count(_)
  } else if slots.slot_size >= 1 << 24 {
    fails :slot_size(_)
  } else {
    asked = Frame {
      number: frame_number,
      slot_count: slots.count,
      slot_size: slots.slot_size,
      group_size,
      packet_size,
    }

    if asked.packet_count() > 1 << 24 {
      fails :packet_number(_)
    } else {
      succeeds and any all: Pieces { Sending { slots, frame: asked, pieces: all }.gave(result) }
    }
  }

  claim never panics
  claim terminates

  frame = Frame {
    number: FrameNumber.of(frame_number) else fail :frame_number(frame_number),
    packet_size: PacketSize.of(packet_size) else fail :packet_size(packet_size),
    group_size: GroupSize.of(group_size) else fail :group_size(group_size),
    slot_count: U24.of(slots.count) else fail :slot_count(slots.count),
    slot_size: U24.of(slots.slot_size) else fail :slot_size(slots.slot_size),
  }

  last = frame.packet_count() - 1
  if U24.of(last) is none { fail :packet_number(last) }

  pieces = cut(slots, frame)
  List.filled_by(
    pieces.count,
    number => Packet { frame, number, piece: pieces.piece(number) }.to_bytes(),
  )
}

// Returns the data pieces and then the repair pieces.
fn cut(slots: Slots, frame: Frame) -> Pieces {
  proved require frame.slot_count == slots.count, frame.slot_size == slots.slot_size
  claim result.count == frame.packet_count() and result.size == frame.piece_size()
  claim Sending { slots, frame, pieces: result }.is_right()
  claim never panics

  var pieces = Pieces.of_bytes(slots.to_bytes(), frame.packet_count(), frame.piece_size())
  spec bare = pieces
  repair.add_repairs(edit pieces, frame.group_count())
  prove every at in 0..frame.data_count() * frame.piece_size() {
    pieces.bytes[at] == bare.bytes[at]
  } by {
    byte_is_in_a_piece(pieces, at)
    byte_is_in_a_piece(bare, at)
  }

  pieces
}
