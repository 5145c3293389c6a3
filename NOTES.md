# Notes

## Open questions
None.

## Rules that must always hold
1. Every item begins at the start of its own slot.
2. The slots are the smallest equal size that holds the total.
3. Undamaged data decodes exactly.
4. An item that fits its own slot is unaffected by damage to other slots.
5. If I list every damaged slot, no wrong bit is passed off as right.
6. An item is only reported if it read or passed over a slot that I listed.
7. No damage makes the decoder crash, hang or give up on the other items.
8. Whatever packets are lost, repeated, reordered or fail their checksum, every slot that isn't listed as damaged is exactly as sent, with salvage on or off.
9. With repair on, if no group loses more than one packet, I get all the slots back exactly, with none listed. So losing any R packets in a row costs nothing, where R is the number of repair packets. A scratched packet counts as lost here.
10. No bytes, even forged ones, make receiving crash, hang or return more than my limits.
11. Salvage is off unless I ask for it. With it off, scratched packets change no answer, and no piece is salvaged.
12. Turning salvage on never changes whether receiving fails, or with which failure.
13. With repair on, if a good packet arrives for every number of a group and just one holds a wrong piece, every slot that it makes wrong is listed.
14. If every good packet of a frame came from one sending, no group disagrees. Rules 8 and 9 are about such arrivals.
15. If I sort arrivals by their frame number with salvage on, keeping their order, each frame gets exactly the same answer from its own share as from all the arrivals.

## Other rules
- No items make no slots, and items that are all empty make slots of size 0.
- An item whose own slot is listed as damaged is always suspect, even if it's empty.
- The list of damaged slots may be in any order, and may repeat a slot.
- The padding in the last byte is ignored when slots are read.
- An item that never ends takes all the spare room that it reaches, so the items that pass over its slot don't end either.
- If the user's function ends an item within bits that it had called too few, or past the bits that it was given, the item counts as not complete.
- If sending has several things wrong, it names the first of: frame number, packet size, group size, slot count, slot size, packet number.
- A frame may have exactly 16,777,216 packets, since they're numbered from 0.
- A header that implies more packets than that doesn't make its packet bad. Within my limits it's received, and the packets that can't be numbered count as lost.
- Receiving takes any numbers. No packet remains for a frame number that's out of range, and every frame exceeds a negative limit.
- Receiving doesn't check that the last data piece is filled with zeros. But the filling is part of the piece, so a wrong bit there makes a whole group disagree.
- A slot of size 0 has no bit in any piece, so receiving never lists it.
