# erec
This package keeps an error in one part of your data from ruining the rest. It's for data that's made of many *items* of different lengths, such as the compressed rows of a picture, where each item's own bits say where it ends.

If such items are joined end to end, one wrong bit hides where all the later ones start. Here each item starts its own *slot*, and all the slots are the same size, so every item starts at a known place with no index. The excess of long items goes in the room that short ones leave, which costs less than one bit of padding for each item. The method is Redmill and Kingsbury's error-resilient entropy code (EREC). The package can also carry the slots over an unreliable link, in packets that check and repair themselves.

Start with the example below, and then see [what's proved](#whats-proved) and [what's only tested](#whats-only-tested). The rest is for looking things up: [the calls](#the-calls), [warnings](#warnings), [limits and speed](#limits-and-speed), and [the formats](#the-formats).

## From items through damage and back
The whole trip takes four calls.

1. `encode` fits your items into slots.
2. `send` turns the slots into a *frame*, which is a set of packets that share a number of your choosing. Each data packet holds a *piece* of the slots' bytes, and a checksum. The packets are divided into *groups*, and each group has one repair packet, which can make up for any one packet that the group loses.
3. `receive` takes whatever arrived, and rebuilds the pieces that it can. It returns the slots, and *lists* those that may be damaged.
4. `decode` finds the items in the slots, by asking a function of yours where each one ends. An item that depended on a listed slot comes back as *suspect*, and any other that ends is *intact*.

Add this folder to your project with `stet add DIR codecs/erec`, where DIR is its path. Then save this program as main.stet, and run it with `stet run main.stet`.

```stet
import codecs/erec { Bits, Reader }

// An item has to say where it ends. This one is a 4-bit count, and then that many letters.
fn write_word(word: Str) -> Bits {
  var bits = Bits.new()
  bits.put(word.size, 4)
  for letter in word.bytes { bits.put(letter, 8) }
  bits
}

fn read_word(edit reader: Reader) -> Text {
  var letters = List<u8>()
  for _ in 0..reader.unsigned(4) { letters.push(u8(reader.unsigned(8))) }
  letters.utf8_lossy()
}

fn main() {
  slots = erec.encode(["a", "heron", "ate", "my", "sandwich"].map(word => write_word(word)))
  packets = erec.send(slots, frame_number: 7, packet_size: 24, group_size: 2)

  // Two of the five packets are for repair, so any two in a row can be lost.
  for lost in [2, 3] {
    received = erec.receive(packets[lost..], frame_number: 7, max_slots: 100, max_bytes: 1_000)
    items = erec.decode(received.slots, received.damaged, (_, edit reader) => {
      _ = read_word(edit reader)
    })

    words = items.map(item => {
      :intact(bits) = item else return Text("?")
      var reader = bits.reader()
      read_word(edit reader)
    })

    Console.print("{lost} lost, {received.rebuilt} rebuilt: {words.join(" ")}")
  }
}
```

It prints these lines. Two lost packets cost nothing, and after three, the one word that's still sure is told apart from the rest.

```text
2 lost, 2 rebuilt: a heron ate my sandwich
3 lost, 1 rebuilt: ? ? ate ? ?
```

To try the same program from this folder, run `stet run demo/lossy_link.stet`.

You can also use *bare* slots, without packets. Carry them with `to_bytes` and `Slots.of_bytes`, and list the damaged ones yourself. `stet run demo/main.stet` does that to a picture, and shows what one flipped bit costs with and without slots.

## What's proved
The compiler proves these statements for every input. Where one says that a call doesn't crash or hang, it assumes that memory doesn't run out. Nothing is proved about time or memory.

### Items and slots
`encode` makes one slot for each item, of the smallest equal size that holds the total. Every item begins at the start of its own slot and fills it before it goes elsewhere, and every bit gets a place of its own. It doesn't crash or hang, unless the bits and their padding come to about 2^56.

No bits make `decode` crash or hang, unless your function does. It fails only if a listed slot doesn't exist, and otherwise returns one item for each slot.

Your function *answers rightly* if it stops at the end of the item that was sent, whatever follows, and never after only a part of it. That's proved of one example, for a gamma code. If yours answers rightly:
- Undamaged data decodes exactly, with every item intact.
- An item that fits its own undamaged slot is found, whatever is in the other slots. It's intact unless its own slot is listed.
- If every damaged slot is listed, every item is intact or suspect. The intact ones are right, and so are the first bits of a suspect one, as far as `decode` calls them trusted. An item is then suspect only if `encode` started it in a listed slot, put some of it there or took it past one.

### Packets
A packet is *good* if it follows [the format](#the-formats), with the right checksum, and *bad* otherwise. A group *disagrees* if all of its packets arrive good, but its repair packet doesn't match the others. *Salvage* is an option that fills gaps from packets that fail their checksum, and everything here holds with it on or off.

`send` fails just when a setting or a number is out of range, and says which. Otherwise its packets follow the format. Changing any one byte of a good packet makes it bad.

Whatever bytes arrive:
- `receive` never returns more than your limits, and it, `send` and `frame_number_of` never crash or hang.
- `receive` tells good packets from bad ones rightly, fails just as [its table](#sending-and-receiving) says, and counts the rebuilt, salvaged and missing pieces rightly.
- It lists exactly the slots that have a bit in a piece that the good packets neither hold nor rebuild, or in a group that disagrees. The list is ascending, with no repeats.
- With salvage on, `frame_number_of` answers as if a packet's checksum were right. So sorting by it gives each frame all of its good packets, and all that it could salvage.

If the frame is within your limits, and every good packet with its number came from the same `send`, then whatever is lost, repeated, reordered or bad, and whatever other frames arrive:
- Any one good packet is enough for `receive` to succeed. No group disagrees, and every slot that isn't listed is exactly as sent.
- If there are repair packets and no group loses more than one packet, all the slots come back exactly, with none listed or salvaged. A packet that only arrives bad counts as lost. So it costs nothing to lose as many packets in a row as there are repair packets.

Forgery, an older frame with the same number, or damage that passes the checksum can put a wrong piece in a good packet. If there are repair packets, and the rest of each such packet's group arrives as sent, every slot that isn't listed is still exactly as sent. Other groups may lose any of their packets.

### Bits and readers
- `Bits` has exactly the right bits after `parse`, `push`, `put`, `extend`, `slice`, `to_bytes` and `of_bytes`, and `==` compares just those.
- `Slots` keeps its contents through `slot`, `to_bytes` and `of_bytes`. `to_bytes` returns the fewest bytes that hold the slots, and `Slots.of_bytes` accepts exactly that many.
- Each read returns the next bits, or fails without moving. None panics, whatever number it's given, and none sees past the reader's end.

## What's only tested
- **The whole trip with a real code is only tested.** `decode` is proved with a stand-in for your function, which may fail or stop anywhere, differently on each call. If a claim of your own relies on `decode`, your release proves it again for your function. No proof calls both `receive` and `decode`.
- **The slots' exact format is compared with a slow model.** The proofs only show that `encode` and `decode` agree on it. The model also checks that every item that depended on a listed slot is suspect even if its bits are right, how many bits are trusted, the bits past those, and what unlisted damage does to items that overflow.
- **What a listed slot holds is compared with a slow model too.** That covers the zeros of a missing piece, the bits of a salvaged piece or one that's rebuilt after salvage, and the pieces of a group that disagrees.
- **Sorting by frame is tested on random recordings.** Each frame gets exactly the same answer from its own share as from all the arrivals.
- **Some details of the calls have only tests.** They are the ranges of a frame number, a packet size and a group size, the number that a `SendError` holds, and that salvage is off by default. So are the limit of three calls to your function for an item, and what happens if it replaces its reader.
- **Large inputs are run by the scripts in test/.** Nothing stalls on a million items, the most slots, the largest slot, the most packets or 2,000 frames, and a header that claims 35 terabytes is refused at once.

To run the proofs and the tests, use `stet prove --thorough` and `stet test --thorough --scripts`. Each claim is on its function, or in proved.stet if it takes several calls to state.

## The calls
### Encoding and decoding
| Call or type | What it does |
|-|-|
| `encode(items)` | Returns the `Slots` for a list of `Bits`. |
| `decode(slots, damaged, read_item)` | Returns an `Item` for each slot. `damaged` lists the slots that you know or fear are wrong. |
| `Slots` | Has `count`, `slot_size` in bits, `slot(index)`, `to_bytes()` and `Slots.of_bytes(bytes, count, slot_size)`. |
| `Bits` | Is made by `new()`, `parse("0110")` or `of_bytes(bytes, size)`. It has `push`, `put`, `extend`, `size`, `bit`, `slice`, `to_bytes` and `reader`. |
| `Reader` | Has `bit()`, `unsigned(width)`, `unary()`, `peek(width)`, `skip(count)` and `position()`. A width is from 0 to 63, and any other fails with `invalid`. `peek` doesn't move, and shows zeros past the end. |

Your function, `read_item`, gets an item's index and a reader. It reads to the item's end and returns, or fails with a `ReadError`, as the reader does when its bits run out. For a bad code, write `fail erec.ReadError.invalid`. Where it stops must depend only on the index and the item's own bits, since it's called up to three times for an item, and in no particular order of items. If it replaces its reader and stops past the bits that it was given, the item counts as not complete.

| An `Item`, whose bits are `item.bits()`, is | When |
|-|-|
| `:intact(bits)` | It ended, and didn't read or pass over a slot that you listed. |
| `:suspect(suspect)` | It read or passed over one. The first `suspect.trusted_size` of `suspect.bits` came before that. |
| `:unfinished(bits)` | It met no listed slot, but never ended. There's damage that you didn't list, or `read_item` doesn't match the items. |

### Sending and receiving
| Call or type | What it does |
|-|-|
| `send(slots, frame_number, packet_size, group_size)` | Returns the packets in order, each of exactly `packet_size` bytes. There's one repair packet for each `group_size` data packets, or none if that's 0. |
| `receive(arrivals, frame_number, max_slots, max_bytes, salvage = false)` | Returns a `Received` from byte strings in any order. It ignores other frames' packets, exact repeats, and bad packets that it doesn't salvage. `max_bytes` limits the slots' bytes, and not the packets'. |
| `Received` | Has `slots` and `damaged`, for `decode`, and how many data pieces were `rebuilt`, were `salvaged` and are still `missing`. |
| `frame_number_of(bytes, salvage = false)` | Returns one packet's frame number, to sort arrivals by, or none if it's bad. With salvage on, the answer is what it would be if the checksum were right. |

| `receive` fails with the first of | When |
|-|-|
| `:no_packets` | No good packet of the frame arrived. |
| `:conflict` | The good ones differ in size, slot count, slot size or group size, or give one packet number different pieces. |
| `:too_large` | The frame exceeds either limit. |

Otherwise any one good packet is enough. If a group lacks just one packet, and that's a data packet, its piece is rebuilt. Pieces that are still missing are zeros, and each slot with a bit in one is listed.

If a group disagrees, nothing shows which packet is wrong, so each slot with a bit in any of its data pieces is listed. The pieces stay as they arrived, and count as neither rebuilt, salvaged nor missing. That isn't a failure, and other groups are unaffected.

### Salvage
One flipped bit fails a packet's checksum, and costs its whole piece. If you'd rather have nearly right bits than zeros, pass `salvage: true` to `receive`. It then uses *scratched* packets, which have a wrong checksum, but the size and the first nine bytes of the frame's good packets, and a packet number that the frame has.

1. Pieces are first rebuilt from the good packets.
2. Each packet number, data or repair, that still has no piece takes the piece of the first scratched packet in `arrivals` with that number. A data piece that's taken this way counts as `salvaged`, and not as rebuilt or missing.
3. Then, if a group lacks just one piece, and that's a data piece, it's rebuilt, and counts as `rebuilt`.

The pieces from steps 2 and 3 may be wrong, so their slots stay listed. That makes `damaged` the same as with salvage off, and it can have slots even when `salvaged` and `missing` are both 0. Items in those slots are suspect, so use `item.bits()` to show them.

To salvage several frames, sort the arrivals with salvage on too, and receive each frame from its own share. Keep their order, and drop those that have no frame number, whose size or packet number is out of range:

```stet
var shares = Map<Int, List<List<u8>>>()
for bytes in take arrivals {
  frame_number = erec.frame_number_of(bytes, salvage: true) else continue
  shares.get_or_insert(frame_number, []).push(bytes)
}
```

## Warnings
- **Nothing checks that `read_item` answers rightly.** One item that doesn't end where your function says can leave others wrong and marked intact.
- **Bare slots don't detect damage.** Use a checksum for each slot, or put zeros in place of lost slots and list them. Damage that you don't list still spares every item that fits its own undamaged slot, but it can leave a wrong item marked intact.
- **Bare slots' bytes don't hold the count or the slot size,** and a wrong one can still fit the bytes, so send those safely. If they come from a stranger, check both with `Size.of`, since a number below 0 or above 2^56 panics. Limit the count too, since any number of empty slots fits in no bytes.
- **Checksums don't stop forgery.** Anyone who can put packets on the link can have wrong items marked intact, or have a frame refused as a conflict. If that matters, authenticate each packet before you pass it on. Random damage passes too, about once in 2^32 damaged packets.
- **A group that lacks a good packet can't be checked, nor can a frame without repair.** There, a good packet with a wrong piece goes unlisted, and so does a piece that's rebuilt from it. Several wrong pieces in one group can also cancel out, as they do if all its packets are from an older frame.
- **Drop a frame's old packets before you use its number again.** Two frames with the same number and sizes can be mixed, with nothing listed unless a group disagrees.
- **Check salvaged items as you would any untrusted input.** Salvage believes the packet number and the frame number that a packet shows, so a scratch in a header can put a whole piece in the wrong place or frame. Its slots are listed there.
- **Sorting with salvage on can make a share for a frame that was never sent.** Receiving that one fails with `:no_packets`.

## Limits and speed
A frame number is from 0 to 65,535, a packet size from 17 to 65,535, and a group size from 0 to 255. A frame's slot count, slot size and packet numbers are each at most 16,777,215. Otherwise `send` fails with a `SendError` that says which, such as `:packet_size(16)`. A mistake in your own code panics, as with a number that's too large for the width given to `put`.

Give `receive` limits that you can afford. Refusing a frame takes memory only for the packets that arrived. But one packet that's within your limits can make it take about 12 bytes for each of `max_bytes`, and 8 to 24 for each of `max_slots`. `decode` needs about 70 bytes for each slot, even an empty one.

How far damage spreads depends on the room to spare. Among a million items of random sizes, one bad slot made about 40 suspect when there was half a bit to spare for each item, and about 1,100 when there was none. At worst it reaches every item that overflows. In one trial with one bit in 10,000 flipped, 188-byte packets and groups of 10, salvage cut the wrong items among 32,400 from about 8,700 to about 1,100.

The calls take time that's linear in the items, slots and bytes.

| Job | About how long it took |
|-|-|
| A million items of about 48 bits | 50 ms to encode or to decode, or 30 to 160 ms to decode with from a tenth to all of the slots lost and listed |
| A million slots of 48 bits, in 188-byte packets | 10 ms to send, 20 ms to receive and repair, or 10 ms to salvage with all but one packet scratched |
| The most packets that a frame can have, at 17 bytes each | 1 s to send and 2 s to receive, in 1.7 GB |
| 2,000 frames of 1,245 packets | 1 s to sort and salvage |

## The formats
### Slots
For `n` items there are `n` slots, laid end to end with the first bit highest in its byte. In stage `t`, from 0 to `n - 1`, item `i` puts as much of its remainder as fits in slot `(i + t * stride) % n`, after what's already there. The stride is the first number from `(n * 0x9e3779b97f4a7c15) >> 64`, about `0.618 * n`, that shares no factor with `n`. Unused room is zeros.

### Packets
A packet has these fields, and each number has its highest byte first.

| Bytes | What they hold |
|-|-|
| 2 | The frame number |
| 3 | The slot count |
| 3 | The slot size, in bits |
| 1 | The group size |
| 3 | The packet number, from 0 |
| The packet size less 16 | A piece |
| 4 | The CRC-32, as in PNG, of everything before it |

The slots' bytes are cut in order into data pieces, as few as hold them but at least one, with zeros filling the last. Call their number D. The repair packets follow, and their number, R, is D divided by the group size, rounded up, or 0 for group size 0. Packet `p`, data or repair, belongs to group `p % R`. A repair piece is the exclusive-or of its group's data pieces.

A packet is bad if its size is out of range, its checksum is wrong, or its number is D + R or more by its own header.
