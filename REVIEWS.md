# Reviews

## 2027-01-08, at 03009f3
**No bug found.**

### What I tried
- I added the package to a new project with `stet add`, and released that. README.md's two programs print what it says, and both demos run.
- I compared about 159,000 calls from that project with a Python model that I wrote, which runs the stages one by one and uses zlib's CRC-32. Every answer was the same.
  - `encode` and `decode`: no items, empty ones, many ties, a few giants, and sizes around 64 bits. The codes were a unary count, a size prefix, a `peek` table with an invalid code, and a mix by index. Damage was listed, unlisted or listed twice.
  - `send`, `frame_number_of` and `receive`, with salvage on and off: packets that were lost, repeated, shuffled, flipped, renumbered, cut short, joined, forged or another frame's. Each setting went to both ends of its range, and the limits were exact, one short or negative.
- I took 32,400 and a million items through packets and back, in six shapes and three codes. They arrived whole, with one bit in 10,000 flipped, as one packet alone, or with every piece but one random. No wrong item was called intact, and no receive and decode took over 0.5 s.
- The largest frames (test/large_packets.stet) took at most 1.2 s each way. One forged packet stayed within README.md's figures for memory, up to 16,777,215 slots or 100 MB of slots.

### Named gaps, for the owner to decide
README.md or NOTES.md names each of these, so none counts as a bug. The cases use "a heron ate my sandwich", sent as frame 7 with packet size 24 and group size 2. "The other words" are "a tiger bit my trousers", which have the same sizes.

These give wrong items that are marked intact:
1. **`receive` doesn't check a whole group against its repair piece.** All five packets arrive, but packet 1 is from the other words, also sent as frame 7. It reads "a heren bit my sanesick", with nothing listed. You've settled that the caller drops old packets. But repair packet 3 arrived and contradicts packet 1, so this mix could be noticed. Should it be?
2. **Nothing checks that an item ends where `read_item` says.** With one extra 0 bit after "a", and no damage, all five items are intact, but "heron" and "sandwich" are garbled. So one badly written item spoils others, and none is `:unfinished`.
3. **A forged packet passes.** With bit 114 of packet 2 flipped and its checksum made right, the last word is an intact "Sandwich". If the real packet 2 comes too, the whole frame is refused as a conflict.
4. **Bare slots don't notice unlisted damage.** With bit 146 of the slots flipped and nothing listed, the last word is an intact "Sandwich".

With salvage on, these give wrong items that are rightly marked suspect, but that a caller would show:

5. **A scratch in the header can put a whole piece in the wrong place.** Packets 0, 1 and 3 arrive, with packet 2 of the other words, sent as frame 6, whose bit 15 is flipped. It's salvaged for frame 7, which reads "a heror ate my trotwich". Likewise packet 0 with bit 94 flipped is taken as packet 2, ahead of a later packet 2 that has only its checksum hit. Both are as the ticket asks.
6. **A piece that's rebuilt from a scratched one inherits its wrong bits.** Packets 0, 1 and 3 arrive, and packet 4 with bit 114 flipped. The last word is "Sandwich", and slots 3 and 4 are listed. This is NOTES.md's open question. I'd keep listing them, or that word would be called intact.
7. **An item with an invalid code takes all the spare room,** as it does in bare slots. Among a million items of at most 70 bits, one flipped bit in a listed bare slot gave a suspect item of 531,150 bits. It made no more items suspect than a flip that left the code valid.

### What's called proved
- The claims take the ranges of `send`'s settings, and of a good packet's size, from the code's own types. With the largest packet size cut to 1,500 in a scratch copy, every claim was still proved, and three tests failed. So those numbers are only tested.
- The two promises about lost packets assume that every good packet with the frame's number is one that was sent, and that the frame is within the limits. That leaves out gaps 1 and 3.
