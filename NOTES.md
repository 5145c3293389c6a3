# Notes

## Open questions
None.

## Rules that must always hold
**Items and slots**

1. Every item begins at the start of its own slot.
2. The slots are the smallest equal size that holds the total.
3. Undamaged data decodes exactly.
4. An item that fits its own slot is unaffected by damage to other slots.
5. If the caller lists every damaged slot, no wrong bit is passed off as right.
6. An item is only reported if it read or passed over a listed slot.
7. No damage makes the decoder crash, hang or give up on the other items.

**Packets, with salvage on or off**

8. No bytes, even forged ones, make receiving crash, hang or return more than the caller's limits.
9. If every good packet of a frame came from one sending, then whatever packets are lost, repeated, reordered or fail their checksum:
   - No group disagrees, and every slot that isn't listed is exactly as sent.
   - With repair on, if no group loses more than one packet, all the slots come back exactly, with none listed. A scratched packet counts as lost here. So it costs nothing to lose as many packets in a row as there are repair packets.
10. With repair on, if a good packet arrives for every number of a group and just one holds a wrong piece, every slot that it makes wrong is listed.

**Salvage**

11. Scratched packets change an answer only if the caller asks for salvage, and asking never changes whether receiving fails, or with which failure.
12. If arrivals are sorted by their frame number with salvage on, keeping their order, each frame gets exactly the same answer from its own share as from all the arrivals.

## Other rules
**Items and slots**
- No items make no slots, and items that are all empty make slots of size 0.
- The padding in the last byte is ignored when slots are read.
- The list of damaged slots may be in any order, and may repeat a slot.
- An item whose own slot is listed is always suspect, even if it's empty.
- An item that never ends takes all the spare room that it reaches, so the items that pass over its slot don't end either.
- If the caller's function ends an item within bits that it had called too few, the item counts as not complete.

**Packets**
- If sending has several things wrong, it names the first of: frame number, packet size, group size, slot count, slot size, packet number.
- A header that implies more than the 16,777,216 packets that can be numbered doesn't make its packet bad. Within the caller's limits it's received, and the packets that can't be numbered count as lost.
- Receiving takes any numbers. No packet remains for a frame number that's out of range, and every frame exceeds a negative limit.
- Receiving doesn't check that the last data piece is filled with zeros. But the filling is part of the piece, so a wrong bit there makes a whole group disagree.
- A slot of size 0 has no bit in any piece, so receiving never lists it.
