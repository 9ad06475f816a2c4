# Notes

## Rules that must always hold
1. How a pattern is flipped, turned half around or listed makes no difference to its record, its fingerprint, its centered record, or whether it's near another and at what distance. Nor does the distance depend on which pattern comes first, or a centered record on where the layer was drawn.
2. Different patterns never give the same record. A library never merges them, even if they're near or their fingerprints collide.
3. Decoding a record gives back the canonical pattern exactly, with no carton lost, added or moved, and encoding that gives the same bytes. So a record with unused bits set, with a field out of range, or in any form but the canonical one is refused.
4. Every call that takes a pattern refuses it exactly when two of its cartons overlap or one leaves the pallet.
5. A refusal is true, both in the reason that it gives and in its words.
6. No pattern or record, however hostile, crashes the program that passes it in. So a false count can't make a record take more memory than a real one of its size could.
7. A fingerprint depends on the library's secret key, so an outsider can't build patterns that collide. The package never gives the key away.
8. A pattern's record, its centered record and its fingerprint under a given key never change, since planners save them. Nor does its id in a library.
9. A fingerprint finds every pattern in the library that has it, and no other.
10. Every match is true, and none is missed: its symmetry and slide bring each carton within the distance of its own partner, and nothing does better. The distance is 0 with no slide exactly when the two are the same pattern.
11. A centered record is an ordinary record. It decodes to a layer at distance 0 from the one that was given, and no slide would make its margins more nearly equal.

## Other rules
- A quarter turn is another pattern, and isn't tried for nearness either. A 1200 × 800 pallet isn't an 800 × 1200 one, so sites have to agree on which side is its length.
- A carton is only the space that it covers. A 300 × 400 carton laid crosswise is a 400 × 300 one laid lengthwise, and a square carton is the same either way.
- Cartons may touch each other and the pallet's edges.
- A layer with no cartons is a pattern, whatever its carton's size.
- A record is refused as `:too_many_cartons` if it has more cartons than there are cells at which one could start. With no more than that, it's refused for what's wrong with the cartons themselves, even if they couldn't all fit.
- If both patterns given to `is_same` or `compare` are illegal, the refusal is about the first.
