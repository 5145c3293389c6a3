# Reviews

## 2027-01-08, at 03009f3
**No bug found.**

### What I tried
- I added the package to a new project with `stet add`, and released that. README.md's two programs print what it says, and both demos run.
- I compared about 159,000 calls from that project with a Python model that I wrote, which runs the stages one by one and uses zlib's CRC-32. Every answer was the same.
  - `encode` and `decode`: no items, empty ones, many ties, a few giants, and sizes around 64 bits. The codes were a unary count, a size prefix, a `peek` table with an invalid code, and a mix by index. Damage was listed, unlisted or listed twice.
  - `send`, `frame_number_of` and `receive`, with salvage on and off: packets that were lost, repeated, shuffled, flipped, renumbered, cut short, joined, forged or another frame's. Each setting went to both ends of its range, and the limits were exact, one short or negative.
- I took 32,400 and a million items through packets and back, in six shapes and three codes. They arrived whole, with one bit in 10,000 flipped, as one packet alone, or with every piece but one random. No wrong item was called intact, and no receive and decode took over 0.5 s.
- The largest frames (test/large_packets.stet) took at most 1.2 s each way. One forged packet stayed within README.md's figures for memory, up to 16,777,215 slots or 100 MB of slots.

### Named gaps, for the owner to decide
README.md or NOTES.md names each of these, so none counts as a bug. The cases use "a heron ate my sandwich", sent as frame 7 with packet size 24 and group size 2. "The other words" are "a tiger bit my trousers", which have the same sizes.

These give wrong items that are marked intact:
1. **`receive` doesn't check a whole group against its repair piece.** All five packets arrive, but packet 1 is from the other words, also sent as frame 7. It reads "a heren bit my sanesick", with nothing listed. You've settled that the caller drops old packets. But repair packet 3 arrived and contradicts packet 1, so this mix could be noticed. Should it be?
2. **Nothing checks that an item ends where `read_item` says.** With one extra 0 bit after "a", and no damage, all five items are intact, but "heron" and "sandwich" are garbled. So one badly written item spoils others, and none is `:unfinished`.
3. **A forged packet passes.** With bit 114 of packet 2 flipped and its checksum made right, the last word is an intact "Sandwich". If the real packet 2 comes too, the whole frame is refused as a conflict.
4. **Bare slots don't notice unlisted damage.** With bit 146 of the slots flipped and nothing listed, the last word is an intact "Sandwich".

With salvage on, these give wrong items that are rightly marked suspect, but that a caller would show:

5. **A scratch in the header can put a whole piece in the wrong place.** Packets 0, 1 and 3 arrive, with packet 2 of the other words, sent as frame 6, whose bit 15 is flipped. It's salvaged for frame 7, which reads "a heror ate my trotwich". Likewise packet 0 with bit 94 flipped is taken as packet 2, ahead of a later packet 2 that has only its checksum hit. Both are as the ticket asks.
6. **A piece that's rebuilt from a scratched one inherits its wrong bits.** Packets 0, 1 and 3 arrive, and packet 4 with bit 114 flipped. The last word is "Sandwich", and slots 3 and 4 are listed. This is NOTES.md's open question. I'd keep listing them, or that word would be called intact.
7. **An item with an invalid code takes all the spare room,** as it does in bare slots. Among a million items of at most 70 bits, one flipped bit in a listed bare slot gave a suspect item of 531,150 bits. It made no more items suspect than a flip that left the code valid.

### What's called proved
- The claims take the ranges of `send`'s settings, and of a good packet's size, from the code's own types. With the largest packet size cut to 1,500 in a scratch copy, every claim was still proved, and three tests failed. So those numbers are only tested.
- The two promises about lost packets assume that every good packet with the frame's number is one that was sent, and that the frame is within the limits. That leaves out gaps 1 and 3.

## 2027-01-08, second review, at ed8e0ca
**One bug found, which is slowness and not a wrong answer.**

### Bug: sorting arrivals for salvage as README.md says takes minutes on a long stream
README.md says to sort arrivals by `frame_number_of`, and for salvage to "pass those that have no frame number to `receive` as well".

- **Input.** A recording of frames 0 to 1,999, each of 32,400 slots of 48 bits, with packet size 188 and group size 10. Each packet whose number is 6 modulo 7 has bit 807 flipped, which is about as many packets as the ticket's one bit in 10,000 hits. Sort them by `frame_number_of`. Receive each frame with salvage on, from its own packets and the 354,000 that have no number.
- **The right answer** takes about a second. Sorting by each packet's first two bytes gave the same `Received` for every frame in that time, and the ticket asks that receiving stay linear.
- **What it did.** It took over two minutes, and the time grows with the square of the frames. These times count only the calls to `receive`:

| Frames | As README.md says | Sorted by the first two bytes | Salvage off, good packets only |
|-|-|-|-|
| 500 | 3.1 s | 0.2 s | 0.2 s |
| 1,000 | 17 s | 0.4 s | 0.3 s |
| 2,000 | 133 s | 1.0 s | 0.7 s |
| 3,600 | 411 s | 1.7 s | 1.3 s |

With bits flipped at random, 2,000 frames took 108 s. It's the documented way of using `receive` that's slow: each call has to look through the list that it's given. A caller who holds only a few frames at a time won't notice, as 30 frames took 33 ms.

### What else I tried, and found right
All of it ran from a project that imports the package.
- **Unusual `read_item` functions:** ones that copy the reader and go back, recurse over a tree, keep what they parse, or call `decode` themselves.
- **One frame inside another:** a frame's packets as the items of a frame with the same number, with a packet lost.
- **`Bits` built from itself,** as in `bits.extend(bits)`: 70,000 steps matched plain text, and earlier copies didn't change. The five misuses of private fields and `internal` methods that I tried don't compile.
- **Other builds:** all of that, and 3,000 damaged frames, gave the same answers in native, development, JavaScript and Wasm builds. Damaged frames also gave the same answers on several threads at once.
- **More than 2^32 bits,** as one giant item and as 1,001 large ones, went through lost packets and back in under 5 s.
- **Sizes sorted along the stride,** so that overflows go the longest way: up to 2^20 items, read bit by bit, took under 0.8 s to encode and decode.
- **Junk:** no string of up to 66,000 bytes that's all zeros or all ones is a good packet. A million forged packets with evenly spaced numbers were refused in under 0.2 s.
- **A user's own claims:** that `receive` and then `decode` never panic with README.md's `read_word` was proved in 30 s.

### More gaps, for the owner to decide
README.md names 8 to 11. The words and their packets are as in the first review.

8. **A short burst can pass the checksum.** Exclusive-or bytes 18 to 21 of packet 1 with `61d8f4ee`, a burst of 30 bits across the piece's end and the checksum's start. With all five packets there, nothing is listed and "my" reads as an intact "aB". I had to solve for that pattern, so chance will rarely give it. As in gap 1, a repair packet that contradicts it had arrived.
9. **With bare slots, a wrong count or slot size can fit the bytes.** One flipped bit makes the slot size 34 and not 35. `Slots.of_bytes` accepts that, three words are unfinished, and "sandwich" is an intact empty word.
10. **With bare slots, a stranger's count can end the program.** A count of -1 panics. 2^56 slots of size 0 pass `Slots.of_bytes`, and `decode` then runs out of memory.
11. **One bad slot can reach half of the items.** Of 2^20 items, the first half along the stride from slot 0 have 1 bit, and the rest have 215. Listing slot 0 makes 524,289 suspect. Real data is unlikely to be in that order.
12. **One kind of caller from before salvage no longer compiles.** `Received { slots, damaged, rebuilt, missing } = erec.receive(…)` runs at e1e516e, and now needs `..` or `salvaged`. The ticket wants existing calls to work unchanged, but it also asks for the new count, and the compiler says what to write.
