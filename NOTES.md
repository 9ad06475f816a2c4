# Notes

## Open questions
- **Is a quarter turn the same pattern?** SPEC.md names four symmetries, so no. A pattern on a square pallet and its quarter turn get different records, and so do a 1200 × 800 pallet and an 800 × 1200 one. Sites have to agree on which side of the pallet is its length.
- **Does it matter which way a carton faces, beyond the space that it covers?** We assume not. A 300 × 400 carton laid crosswise is the same as a 400 × 300 one laid lengthwise, and a square carton is the same either way. If labels or flaps matter, the record needs another bit.
- **How large is a cell?** SPEC.md doesn't say, and the record holds no unit. Sites have to agree on one, such as a millimeter.
- **Should a record have a checksum?** SPEC.md lists its fields without one, so no. But damage can then pass for another pattern: of the 288 one-bit flips of a loosely packed nine-carton record, 87 decode. A site can check a saved fingerprint. A checksum would change every record, against rule 8.
- **Should a size outside 1 to 65,535 be a refusal?** Today a `Rectangle` can't hold one, so an importer that builds one without `Side.of` panics in its own code, despite rule 6. The alternative is to take any Int, and refuse the pattern with a new reason.

## Rules that must always hold
1. A pattern gives the same bytes, and so the same fingerprint, however it's flipped or turned half around, and in whatever order its cartons are listed.
2. Different patterns never give the same bytes, and are never merged, even if their fingerprints collide.
3. Decoding a record gives back the canonical pattern exactly: no carton is lost, added or moved.
4. Encoding a decoded record gives the same bytes. So a record with unused bits set, with a field out of range, or in any form but the canonical one is refused.
5. A pattern is refused exactly when two of its cartons overlap or one leaves the pallet.
6. No pattern or record, however hostile, crashes the program that passes it in. So a false count can't make a record take more memory than a real one of its size could.
7. A fingerprint depends on the library's secret key, so an outsider can't build patterns that collide. The package never gives the key away.
8. A pattern's record never changes, and nor does its fingerprint under a given key, since planners save both.
9. A fingerprint finds every pattern in the library that has it, and no other.
10. A refusal is true, both in the reason that it gives and in its words.

## Other rules
- Cartons may touch each other and the pallet's edges.
- A layer with no cartons is a pattern, whatever its carton's size.
- A record is refused as `:too_many_cartons` if it has more cartons than there are cells at which one could start. With fewer, it's refused for what's wrong with the cartons themselves, even if they couldn't all fit.
