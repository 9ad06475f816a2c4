# Reviews

## 2027-01-07, of commit 6048047
**No bug found.**

### What was tried
All of it was from another project, which added the package as README.md says.
- **About 335,000 calls against a separate model,** which was written for this review and tries every symmetry and pairing. They covered encoding, centering, decoding, fingerprints, comparing and a library's calls, on layers of up to five cartons. They had sides from 1 to 65,535, square and oversized cartons, empty layers, distances around a quarter of a side, the least and greatest Int as positions and tolerances, and records that were cut, extended or had a bit flipped. Every answer agreed.
- **Large inputs and ties:** two million cartons in four orders, one of them all on a single cell; 65,535 of the longest cartons, both ways round; 100,000 slides of one layer; and 300,000 different pallets. No call took more than 1.1 s.
- **Getting at a key** by printing, tracing, failing with it, JSON, `==` or a Set, and **changing `library.records`** from outside. Each is refused, or shows nothing of the key.
- README.md's example and the demo, which both print what they should.

### For the owner to decide
README.md or NOTES.md names each of these gaps, so they aren't counted as bugs. But each could hurt a planner.
1. **A damaged record can decode as another pattern, with no warning.** Of the 264 ways to flip one bit in the record of the ticket's Corner layer, 33 are accepted. One moves the carton at (840, 380) to (840, 382). Should saved records carry a checksum? Until then, planners can save each record's fingerprint beside it, and compare.
2. **Grouping takes minutes if many patterns share a pallet, carton and number of cartons.** With 15 cartons of 200 × 230 on 1200 × 800, each up to 30 cells off a grid, `group(2)` took 2 s for 10,000 patterns, 21 s for 30,000 and 4.5 minutes for 100,000. The ticket asked for only 100 to a pallet and carton, but an outsider who can submit patterns can pass that. Does it need to be quick there too?
3. **Centering can move a layer that's already centered, so a library holds it twice.** On 1200 × 800 with a 375 × 280 carton, take lengthwise at (273, 213) and crosswise at (648, 213). No slide would even its margins more, but its centered record has them at (272, 212) and (647, 212). A library that has the layer adds that record under a new id. This is the open question in NOTES.md. `group(0)` is the way to find such pairs.
4. **A size outside 1 to 65,535 stops the importer's program.** A pallet of 1200 × 70,000 panics where the importer builds its `Rectangle`, unless it uses `Side.of`. The owner has settled this, but README.md's example doesn't show the check.

### Also noticed
README.md says that a call needs about 50 bytes of working memory for each carton. On 4 million cartons, `encode` took about 40 and `encode_centered` 50, but `compare` took 70, and adding the layer and then searching for it took 95.
