# Notes

## Rules that must always hold
1. A pattern gives the same bytes, and so the same fingerprint, however it's flipped or turned half around, and in whatever order its cartons are listed.
2. Different patterns never give the same bytes, and are never merged, even if their fingerprints collide.
3. Decoding a record gives back the canonical pattern exactly: no carton is lost, added or moved.
4. Encoding a decoded record gives the same bytes. So a record with unused bits set, with a field out of range, or in any form but the canonical one is refused.
5. A pattern is refused exactly when two of its cartons overlap or one leaves the pallet.
6. No pattern or record, however hostile, crashes the program that passes it in. So a false count can't make a record take more memory than a real one of its size could.
7. A fingerprint depends on the library's secret key, so an outsider can't build patterns that collide. The package never gives the key away.
8. A pattern's record never changes, and nor does its fingerprint under a given key, since planners save both.
9. A fingerprint finds every pattern in the library that has it, and no other.
10. A refusal is true, both in the reason that it gives and in its words.
11. Every match is true, and none is missed: its symmetry and slide bring each carton within the distance of its own partner, and nothing does better.
12. Whether two patterns are near, and their distance, don't depend on which comes first, or on how either is flipped, turned half around or listed. The distance is 0 with no slide exactly when they're the same pattern.
13. Nearness is only reported. It never merges patterns, or changes a record, fingerprint or id.
14. A centered record is an ordinary record. It decodes to a layer at distance 0 from the one that was given, and no slide would make its margins more nearly equal.
15. Where on its pallet a layer was drawn makes no difference to its centered record. Rules 1, 5 and 8 hold for centering too.

## Other rules
- A quarter turn is another pattern, and isn't tried for nearness either. A 1200 × 800 pallet isn't an 800 × 1200 one, so sites have to agree on which side is its length.
- A carton is only the space that it covers. A 300 × 400 carton laid crosswise is a 400 × 300 one laid lengthwise, and a square carton is the same either way.
- A record has no unit, so sites have to agree on the size of a cell.
- A record has no checksum, so a damaged one may decode as another pattern.
- A size outside 1 to 65,535 makes no pattern at all. It's the importer's to check, with `Side.of`.
- Cartons may touch each other and the pallet's edges.
- A layer with no cartons is a pattern, whatever its carton's size.
- A record is refused as `:too_many_cartons` if it has more cartons than there are cells at which one could start. With fewer, it's refused for what's wrong with the cartons themselves, even if they couldn't all fit.
- Two patterns are near if they have the same pallet, carton and number of cartons, and four times their distance is less than the carton's shorter side. The distance is the least error that any symmetry, slide and pairing of cartons give.
- Of the ways to reach the distance, a comparison gives the one with the shortest slide, and then the first of unchanged, end for end, side to side and half turn.
- A search lists the near patterns within its tolerance by distance, then length of slide, then id. Each symmetry and slide leads to the decoded record, which may be a flip of what was added.
- In grouping, each pattern in turn joins the nearest leader so far that's near it and within the tolerance, or the lowest if they tie, and otherwise becomes a leader. Only groups of two or more are listed.
- A tolerance may be any Int. A negative one finds nothing, and none finds a pattern that isn't near.
- If both patterns of a comparison are illegal, the refusal is about the first.
- Centering refuses an illegal pattern just as encoding does, even if a slide would bring all its cartons onto the pallet. A layer with no cartons gives its usual record.
- If several slides center a layer equally well, its centered record is the one whose canonical list of cartons comes first. So a layer whose margins already differ by just one cell may still be moved by one.
