// Compresses a picture row by row, flips one bit, and shows what survives when the rows are joined
// end to end and when they're in slots.
import erec { Bits, Reader, Slots }

const width = 32

const picture: List<Text> = [
  "................................",
  "...............#.........###....",
  "..............##........#####...",
  ".............###.#.......###....",
  "............####.##.............",
  "...........#####.###............",
  "..........######.####...........",
  ".........#######.#####..........",
  "...............#................",
  ".......##################.......",
  "........################........",
  "##..##...##############...##..##",
  "################################",
  "################################",
]

// Writes the length of each run of dots or of ink, starting with dots. A length is written as its
// fours in unary, and then two bits for the rest. The row ends when its runs fill the width.
fn compress_row(row: Str) -> Bits {
  var bits = Bits.new(), at = 0, is_ink = false
  while at < width {
    run = row[at..].find_or_end(if is_ink { '.' } else { '#' })
    bits.put(1, run / 4 + 1)
    bits.put(run % 4, 2)
    at += run
    is_ink = not is_ink
  }

  bits
}

// This one function both tells the decoder where a row ends and draws the row afterward. A damaged
// run can go past the edge, which just ends the row.
fn read_row(edit reader: Reader) -> Text {
  var row = "", is_ink = false
  while row.size < width {
    run = 4 * reader.unary() + reader.unsigned(2)
    row.add((if is_ink { "#" } else { "." }).repeat(min(run, width - row.size)))
    is_ink = not is_ink
  }

  row
}

fn draw_row(edit reader: Reader) -> Text {
  read_row(edit reader) catch _ { "?".repeat(width) }
}

fn flip_bit(take bytes: List<u8>, at: Size) -> List<u8> {
  bytes[at / 8] ^= u8(0x80) >> (at % 8)
  bytes
}

// Stands in for whatever checksum a link has for each of its packets.
fn parity(bits: Bits) -> Int { bits.to_bytes().sum(byte => byte.count_ones()) % 2 }

fn main() {
  rows = picture.map(row => compress_row(row))

  // Both copies lose the same bit of the picture, which is the first of row 2.
  var joined = Bits.new()
  for row in rows { joined.extend(row) }
  joined_bytes = flip_bit(joined.to_bytes(), rows[0].size + rows[1].size)
  stream = Bits.of_bytes(joined_bytes, joined.size) else panic("a flip doesn't change the size")

  sent = erec.encode(rows)
  slot_bytes = flip_bit(sent.to_bytes(), 2 * sent.slot_size)
  received = Slots.of_bytes(slot_bytes, sent.count, sent.slot_size)
  var damaged = List<Int>()
  for index in 0..sent.count {
    if parity(received.slot(index)) != parity(sent.slot(index)) { damaged.push(index) }
  }

  items = erec.decode(received, damaged, (_, edit reader) => { _ = read_row(edit reader) })

  left_title = "End to end, {joined.size} bits"
  Console.print("{left_title.pad_end(width)}   In {sent.count} slots of {sent.slot_size} bits")
  var stream_reader = stream.reader()
  for item in items {
    var item_reader = item.bits().reader()
    note = match item {
      :intact(_) => ""
      :suspect(_) => " suspect"
      :unfinished(_) => " unfinished"
    }

    Console.print("{draw_row(edit stream_reader)}   {draw_row(edit item_reader)}{note}")
  }
}
