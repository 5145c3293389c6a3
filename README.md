# erec
Fits self-ending bit strings into equal slots by tucking overflow into other slots' spare room, so every item starts at a known place with no index.

When variable-length items are joined end to end, one error hides where all the later ones start. Here each item starts its own slot, and the excess of long items goes in the leftovers of short ones. That costs less than one bit of padding for each item. The method is Redmill and Kingsbury's error-resilient entropy code (EREC).

It can also carry the slots over a link, in packets that check and repair themselves.

## Using it
Add this folder to your project with `stet add DIR codecs/erec`.

```stet
import codecs/erec { Bits, Reader, Slots }

// An item has to say where it ends. This one is a 4-bit count, and then that many letters.
fn write_word(word: Str) -> Bits {
  var bits = Bits.new()
  bits.put(word.size, 4)
  for letter in word.bytes { bits.put(letter, 8) }
  bits
}

fn read_word(edit reader: Reader) -> Text {
  var letters = List<u8>()
  for _ in 0..reader.unsigned(4) { letters.push(u8(reader.unsigned(8))) }
  letters.utf8_lossy()
}

fn main() {
  sent = erec.encode(["a", "heron", "ate", "my", "sandwich"].map(word => write_word(word)))
  var bytes = sent.to_bytes()
  bytes[5] ^= 0xff  // This damages slot 1, which is bits 35 to 69.

  received = Slots.of_bytes(bytes, sent.count, sent.slot_size)
  for item in erec.decode(received, [1], (_, edit reader) => { _ = read_word(edit reader) }) {
    match item {
      :intact(bits) => {
        var reader = bits.reader()
        Console.print(read_word(edit reader))
      }
      :suspect(suspect) => Console.print("(only {suspect.trusted_size} bits are sure)")
      :unfinished(_) => Console.print("(never ended)")
    }
  }
}
```
It prints `a`, `(only 0 bits are sure)`, `ate`, `my` and `sandwich`.

| Call | What it does |
|-|-|
| `encode(items)` | Returns the `Slots` for a list of `Bits`. |
| `decode(slots, damaged, read_item)` | Returns an `Item` for each slot. `damaged` lists the slots that you know or fear are wrong. |
| `Slots` | Has `count`, `slot_size` in bits, `slot(index)`, `to_bytes()` and `Slots.of_bytes(bytes, count, slot_size)`. |
| `Bits` | Is made by `new()`, `parse("0110")` or `of_bytes(bytes, size)`. It has `push`, `put`, `extend`, `size`, `bit`, `slice`, `to_bytes` and `reader`. |
| `Reader` | Has `bit()`, `unsigned(width)`, `unary()`, `peek(width)`, `skip(count)` and `position()`. A width is from 0 to 63, and any other fails with `invalid`. `peek` doesn't move, and shows zeros past the end. |

**`read_item` says whether an item is complete.** It gets the item's index and a reader. It reads to the item's end and returns, or fails with a `ReadError`, as the reader does when its bits run out. For a bad code, write `fail erec.ReadError.invalid`. Where it stops must depend only on the index and the item's own bits, since it's called up to three times for an item, and in no particular order of items.

| An `Item` is | When |
|-|-|
| `:intact(bits)` | It ended, and didn't read or pass over a slot that you listed. |
| `:suspect(suspect)` | It read or passed over one. The first `suspect.trusted_size` of `suspect.bits` came before that. |
| `:unfinished(bits)` | It met no listed slot, but never ended. There's damage that you didn't list, or `read_item` doesn't match the items. |

`item.bits()` gives the bits in any of these cases.

**Bare slots don't detect damage.** Send them as packets, as below. Or use a checksum for each slot, or list the slots of a lost packet and put zeros in their place. Damage that you don't list still spares every item that fits its own undamaged slot, but it can leave a wrong item marked `:intact`.

**With bare slots, send the count and the slot size safely,** as the bytes don't hold them. If they come from a stranger, check both with `Size.of`, since a number below 0 or above 2^56 panics. Limit the count too: any number of empty slots fits in no bytes, and `decode` needs about 70 bytes for each slot.

demo/main.stet damages a picture with and without slots. Build it with `stet build demo/main.stet -o tmp/demo`, and run tmp/demo.

## Sending it in packets
This uses `write_word` and `read_word` from above. Run it with `stet run demo/lossy_link.stet`.

```stet
fn main() {
  slots = erec.encode(["a", "heron", "ate", "my", "sandwich"].map(word => write_word(word)))
  packets = erec.send(slots, frame_number: 7, packet_size: 24, group_size: 2)

  // Two of the five packets are for repair, so any two in a row can be lost.
  for lost in [2, 3] {
    received = erec.receive(packets[lost..], frame_number: 7, max_slots: 100, max_bytes: 1_000)
    items = erec.decode(received.slots, received.damaged, (_, edit reader) => {
      _ = read_word(edit reader)
    })

    words = items.map(item => {
      :intact(bits) = item else return Text("?")
      var reader = bits.reader()
      read_word(edit reader)
    })

    Console.print("{lost} lost, {received.rebuilt} rebuilt: {words.join(" ")}")
  }
}
```
It prints `2 lost, 2 rebuilt: a heron ate my sandwich` and `3 lost, 1 rebuilt: ? ? ate ? ?`.

| Call | What it does |
|-|-|
| `send(slots, frame_number, packet_size, group_size)` | Returns the packets in order, each of exactly `packet_size` bytes. There's one repair packet for each `group_size` data packets, or none if that's 0. |
| `receive(arrivals, frame_number, max_slots, max_bytes, salvage = false)` | Returns a `Received` from byte strings in any order. It ignores other frames' packets, exact repeats, and bad packets that it doesn't salvage. `max_bytes` limits the slots' bytes, and not the packets'. |
| `Received` | Has `slots` and `damaged`, for `decode`, and how many data pieces were `rebuilt`, were `salvaged` and are still `missing`. |
| `frame_number_of(bytes, salvage = false)` | Returns one packet's frame number, to sort arrivals by, or none if it's bad. With salvage on, the answer is what it would be if the checksum were right. |

A frame number is from 0 to 65,535, a packet size from 17 to 65,535, and a group size from 0 to 255. A slot count, a slot size or a packet number is at most 16,777,215. Otherwise `send` fails with a `SendError` that says which, such as `:packet_size(16)`.

| `receive` fails with the first of | When |
|-|-|
| `:no_packets` | No good packet of the frame remains. |
| `:conflict` | Those remaining differ in size, slot count, slot size or group size, or give one number different pieces. |
| `:too_large` | The frame exceeds either limit. |

Otherwise any one good packet is enough. If a group lacks just one packet, and that's a data packet, its piece is rebuilt. Pieces still missing are zeros, and `damaged` names each slot with a bit in one, ascending.

A group *disagrees* if a good packet arrived for every one of its numbers, and its repair piece isn't the exclusive-or of its data pieces. Nothing shows which packet is wrong, so `damaged` also names each slot with a bit in any of that group's data pieces, with salvage on or off. The pieces stay as they arrived, and count as neither rebuilt, salvaged nor missing. It's no failure, and other groups are unaffected.

**A group that lacks a good packet can't be checked, nor can a frame without repair.** There, a good packet with a wrong piece goes unlisted, and so does a piece that's rebuilt from it. Several wrong pieces in one group can also cancel out, as they do if all its packets are from an older frame.

**Checksums don't stop forgery.** Anyone who can put packets on the link can make them pass, and so have wrong items marked `:intact`, or have a frame refused as a conflict. If that matters, authenticate each packet before you pass it on. Random damage passes too, about once in 2^32 damaged packets.

**Drop a frame's old packets before you use its number again.** Two frames with the same number and sizes can be mixed, with nothing listed unless a group disagrees.

**Set limits that you can afford.** Refusing takes memory only for the packets that arrived. But one packet that's within your limits can make `receive` take about 12 bytes for each of `max_bytes` and 8 to 24 for each of `max_slots`, and `decode` then needs about 70 for each slot.

### Salvaging scratched packets
One flipped bit fails a packet's checksum, and costs its whole piece. If you'd rather have nearly right bits than zeros, turn salvage on:

```stet
received = erec.receive(arrivals, frame_number: 7, max_slots: 100, max_bytes: 1_000, salvage: true)
```
A packet is *scratched* if its checksum is wrong, but it has the size and the first nine bytes of the frame's good packets, and its number is less than D + R (see "The packet format"). Other bad packets are still ignored.

1. Pieces are first rebuilt from the good packets.
2. Each packet number, data or repair, that still has no piece takes the piece of the first scratched packet in `arrivals` with that number. A data piece taken this way counts as `salvaged`, and not as rebuilt or missing.
3. Then, if a group lacks just one piece, and that's a data piece, it's rebuilt, and counts as `rebuilt`.

**The pieces from steps 2 and 3 may be wrong, so their slots are listed as damaged.** That makes `damaged` the same as with salvage off, and it can have slots even when `salvaged` and `missing` are both 0. Items in those slots are `:suspect`, so show their `item.bits()`, and check them as you would any untrusted input. Salvage never changes whether `receive` fails, or how. With it off, `salvaged` is 0.

**A scratch in a packet's header can put its whole piece in the wrong place or frame,** since salvage believes the packet number and the frame number that it shows. Its slots are listed there.

**To salvage several frames, sort the arrivals with salvage on too.** Keep their order, and drop those that have no frame number, whose size or packet number is out of range:

```stet
var shares = Map<Int, List<List<u8>>>()
for bytes in take arrivals {
  frame_number = erec.frame_number_of(bytes, salvage: true) else continue
  shares.get_or_insert(frame_number, []).push(bytes)
}
```
Each frame gets exactly the same answer from its own share as from all the arrivals, and the time grows in step with the frames: 2,000 frames of 1,245 packets took about a second. A scratch can make a share for a frame that was never sent, and receiving that fails with `:no_packets`.

In one trial with one bit in 10,000 flipped, 188-byte packets and groups of 10, salvage cut the wrong items among 32,400 from about 8,700 to about 1,100.

## The format
For `n` items there are `n` slots, laid end to end with the first bit highest in its byte. In stage `t`, from 0 to `n - 1`, item `i` puts as much of its remainder as fits in slot `(i + t * stride) % n`, after what's already there. The stride is the first number from `(n * 0x9e3779b97f4a7c15) >> 64`, about `0.618 * n`, that shares no factor with `n`. Unused room is zeros.

Both directions get the stages' result in time that's linear in the items and their bits. A million items of about 48 bits took about 50 ms each way. With from a tenth to all of the slots lost and listed, decoding took 30 to 160 ms.

How far damage spreads depends on the room to spare. Among a million items of random sizes, one bad slot made about 40 suspect when there was half a bit to spare for each item, and about 1,100 when there was none. At worst it reaches every item that overflows.

## The packet format
Each number has its highest byte first.

| Bytes | What they hold |
|-|-|
| 2 | The frame number |
| 3 | The slot count |
| 3 | The slot size, in bits |
| 1 | The group size |
| 3 | The packet number, from 0 |
| The packet size less 16 | A piece |
| 4 | The CRC-32, as in PNG, of everything before it |

The slots' bytes are cut in order into D data pieces, as few as hold them but at least one, with zeros filling the last. R repair packets follow: D divided by the group size, rounded up, or none for group size 0. Packet `p`, data or repair, belongs to group `p % R`. A repair piece is the exclusive-or of its group's data pieces.

A packet is bad if its size is out of range, its checksum is wrong, or its number is D + R or more by its own header.

Sending and receiving take time that's linear in the bytes and slots. A million slots of 48 bits, in packets of 188 bytes, took about 10 ms to send and 20 ms to receive and repair, or 10 ms to salvage when all but one were scratched. The most packets that a frame can have took about 1 s to send and 2 s to receive, and 1.7 GB, at 17 bytes each.

## What's proved
**Encoding**
- `encode` makes one slot for each item, of the smallest equal size that holds the total.
- It doesn't crash or hang, unless memory runs out or the bits and their padding come to about 2^56.
- Every item begins at the start of its own slot, and fills it before it goes elsewhere.
- Every bit of every item is written, in a place of its own. layout.stet says which.

**Decoding, whatever `read_item` answers**
- No bits make `decode` crash or hang, unless `read_item` itself does or memory runs out.
- It fails only if a listed slot doesn't exist, and otherwise returns one item for each slot.

**Decoding, if `read_item` answers rightly**
- Undamaged data decodes exactly, with every item intact.
- An item that fits its own undamaged slot is found whatever is in the other slots, listed or not. It's intact unless its own slot is listed.
- If every damaged slot is listed, each intact item and each trusted bit is right, and no item is unfinished. An item is then suspect only if `encode` started it in a listed slot, put some of it there or took it past one.

An answer is right if it stops at the end of the item that was sent, whatever follows, and never stops after only a part of it (`is_right_size` in promises.stet). That's up to you, and nothing checks it: one item that doesn't end where your function says can leave others wrong and marked `:intact`. As an example, proved.stet proves that a function for a gamma code answers rightly.

**Bits, slots and readers**
- `Bits` has exactly the right bits after `parse`, `push`, `put`, `extend`, `slice`, `to_bytes` and `of_bytes`, and `==` compares just those.
- `Slots` keeps its contents through `slot`, `to_bytes` and `of_bytes`. `to_bytes` returns the fewest bytes that hold the slots, and `Slots.of_bytes` accepts exactly that many.
- Each read returns the next bits, or fails without moving. None panics, whatever width or count it's given, and none sees anything past the reader's end.

**Packets, whatever bytes arrive, with salvage on or off**
- `send` fails just when a setting or a number is out of range, and says which. Otherwise its packets are as "The packet format" says.
- A packet is good just if it follows that format, and changing any one byte of a good packet makes it bad.
- With salvage on, `frame_number_of` answers as if a packet's checksum were right. So sorting by it gives each frame all of its good and scratched packets.
- `receive` fails just as its table says, so salvage changes no failure.
- Otherwise it counts the rebuilt, the salvaged and the missing pieces rightly. It lists exactly the slots with a bit in a piece that the good packets neither hold nor rebuild, or whose group disagrees, ascending, once each.
- `receive` never returns more than your limits. Nothing makes it, `send` or `frame_number_of` crash or hang, unless memory runs out.

**Packets, if every good one with your frame number came from the same `send`**

That leaves out forgery, damage that passes the checksum, and old packets with the same frame number. Otherwise packets may be lost, repeated, reordered or bad, and other frames' may come too. For a frame within your limits, with salvage on or off:
- Any one of its good packets is enough for `receive` to succeed, and every slot that isn't listed is exactly as sent.
- No group disagrees, so a slot is listed only for a piece that the good packets neither hold nor rebuild.
- With repair on, if no group loses more than one packet, all the slots come back exactly, with none listed or salvaged. A scratched packet counts as lost here. Losing any R packets in a row, and no others, is such a case.

**Packets, if some good ones hold wrong pieces**
- With repair on, if the rest of each such packet's group arrives as it was sent, every slot that isn't listed is still exactly as sent, with salvage on or off. Other groups may lose any of their packets.

**Where the proofs stop**
- The proofs take the ranges of a frame number, a packet size and a group size from the code. That they're the ranges given above is only tested.
- `decode` is proved with a stand-in for your `read_item`, which may fail or stop anywhere in its bits, differently on each call (proved.stet). That covers all that `decode` can learn from yours, unless yours replaces its reader. A whole `decode` with a real code is only tested. If a claim of your own relies on `decode`, your release proves it again for your function.
- Nothing is proved about time or memory.

## What's only tested
- The layout is the one that "The format" describes, with that stride and with zeros in unused room. The proofs only show that `encode` and `decode` agree on it.
- Every item that depended on a listed slot is reported, even if its bits are right. This and the layout are compared with a plain model that runs the stages bit by bit. So are the number of trusted bits, the bits past those, and what unlisted damage does to items that overflow.
- Real `read_item` functions work from end to end, with and without damage. The tests use a unary count, a table that's read by `peek` and has an invalid code, fixed sizes including 0, and a code that depends on the index (codes.tests).
- `read_item` is called at most three times for an item.
- If `read_item` replaces its reader and stops past the bits that it was given, the item counts as not complete.
- A million items don't stall it, in awkward shapes or after lost packets (test/large.stet).
- A piece that's still missing comes back as zeros, and a `SendError` holds the number that was wrong.
- A salvaged piece has the bits of the first scratched packet with its number, and a piece that's rebuilt after salvage is the exclusive-or of the rest of its group. These are compared with a plain model (salvage.tests).
- The pieces of a group that disagrees come back as they arrived (disagreement.tests).
- A frame gets exactly the same answer from its own share as from all the arrivals (sorting.tests), and sorting and salvaging 2,000 frames doesn't stall (test/long_recording.stet).
- Salvage is off unless you ask for it.
- What `receive` returns decodes to the right items. The proofs show that it's what `decode`'s claims ask for, but none makes both calls.
- Sending and receiving don't stall on the most slots, the largest slot or the most packets, nor does salvage or a group that disagrees on a million slots or the most packets, and a header that claims 35 terabytes is refused at once (test/large_packets.stet).

A caller's mistake is checked at run time and panics, as with a number that's too large for the width given to `put`.
