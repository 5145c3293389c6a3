// Sends five words as packets, loses more and more of them, and shows what comes back.
import erec { Bits, Reader }

// An item has to say where it ends. This one is a 4-bit count, and then that many letters.
fn write_word(word: Str) -> Bits {
  var bits = Bits.new()
  bits.put(word.size, 4)
  for letter in word.bytes { bits.put(letter, 8) }
  bits
}

fn read_word(edit reader: Reader) -> Text {
  var letters = List<u8>()
  for _ in 0..reader.unsigned(4) { letters.push(u8(reader.unsigned(8))) }
  letters.utf8_lossy()
}

fn main() {
  slots = erec.encode(["a", "heron", "ate", "my", "sandwich"].map(word => write_word(word)))
  packets = erec.send(slots, frame_number: 7, packet_size: 24, group_size: 2)

  // Two of the five packets are for repair, so any two in a row can be lost.
  for lost in [2, 3] {
    received = erec.receive(packets[lost..], frame_number: 7, max_slots: 100, max_bytes: 1_000)
    items = erec.decode(received.slots, received.damaged, (_, edit reader) => {
      _ = read_word(edit reader)
    })

    words = items.map(item => {
      :intact(bits) = item else return Text("?")
      var reader = bits.reader()
      read_word(edit reader)
    })

    Console.print("{lost} lost, {received.rebuilt} rebuilt: {words.join(" ")}")
  }
}
