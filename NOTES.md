# Notes

## Open questions
- **Who says that a slot is damaged?** The slots have no room for a checksum, so the caller lists the damaged ones, from a checksum or a lost packet of their own. Damage that isn't listed can change an item without its being reported.
- **Which order of offsets?** The spec only says that it's fixed. Stage `t` uses `t` times a stride of about 0.618 of the slot count. In a simulation that spread damage about as little as a shuffled order did, and it lets the decoder say exactly which slots an item relied on. It's part of the format, so changing it makes old data unreadable.
- **Must the stages run one after another?** I took them to define where each bit goes, and not the order of the work. The code gets the same result in linear time by going item by item, so the user's function is asked about the items in no particular order.
- **Should the package vet a stranger's count and slot size?** It leaves that to the caller, as README.md says. A count of ten million with no bytes takes 700 MB to decode, and a far larger one ends the program. `Slots.of_bytes` could take a limit and fail instead, but the spec gives no limit.
- **May the slots be larger than they have to be?** The spec says no. But when the items fill them exactly, one bad slot among a million makes about 30 times as many items suspect as it does with half a bit to spare for each.

## Rules that must always hold
1. Every item begins at the start of its own slot.
2. The slots are the smallest equal size that holds the total.
3. Undamaged data decodes exactly.
4. An item that fits its own slot is unaffected by damage to other slots.
5. If I list every damaged slot, no wrong bit is passed off as right.
6. An item is only reported if it read or passed over a slot that I listed.
7. No damage makes the decoder crash, hang or give up on the other items.

## Other rules
- No items make no slots, and items that are all empty make slots of size 0.
- An item whose own slot is listed as damaged is always suspect, even if it's empty.
- The list of damaged slots may be in any order, and may repeat a slot.
- The padding in the last byte is ignored when slots are read.
- An item that never ends takes all the spare room that it reaches, so the items that pass over its slot don't end either.
- If the user's function ends an item within bits that it had called too few, or past the bits that it was given, the item counts as not complete.
