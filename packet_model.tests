// Packets as their ticket words them, slowly and bit by bit. It calls none of the package's code.
import codec

// Reads hex, in which spaces are only for reading.
pub fn hex(text: Str) -> List<u8> {
  codec.from_hex(text.replace(" ", "")) else panic("not hex: {text}")
}

fn field(number: Int, size: Size) -> List<u8> {
  List.filled_by(size, at => u8(number / 256.pow(size - 1 - at) % 256))
}

pub fn with_checksum(body: [u8]) -> List<u8> {
  var register = 0xffff_ffff
  for byte in body {
    register ^= byte
    for _ in 0..8 { register = (register >> 1) ^ (register % 2 * 0xedb8_8320) }
  }

  concat([body, field(register ^ 0xffff_ffff, 4)])
}
