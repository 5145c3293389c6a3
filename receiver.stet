part of erec

// Returns a packet's frame number, to sort arrivals by, or none if the packet is bad.
pub fn frame_number_of(bytes: [u8]) -> Int? { Packet.parse(bytes)?.frame.number }
