# Reviews

## 2027-01-07, of commit 6048047
**No bug found.**

### What was tried
All of it was from another project, which added the package as README.md says.
- **About 335,000 calls against a separate model,** which was written for this review and tries every symmetry and pairing. They covered encoding, centering, decoding, fingerprints, comparing and a library's calls, on layers of up to five cartons. They had sides from 1 to 65,535, square and oversized cartons, empty layers, distances around a quarter of a side, the least and greatest Int as positions and tolerances, and records that were cut, extended or had a bit flipped. Every answer agreed.
- **Large inputs and ties:** two million cartons in four orders, one of them all on a single cell; 65,535 of the longest cartons, both ways round; 100,000 slides of one layer; and 300,000 different pallets. No call took more than 1.1 s.
- **Getting at a key** by printing, tracing, failing with it, JSON, `==` or a Set, and **changing `library.records`** from outside. Each is refused, or shows nothing of the key.
- README.md's example and the demo, which both print what they should.

### For the owner to decide
README.md or NOTES.md names each of these gaps, so they aren't counted as bugs. But each could hurt a planner.
1. **A damaged record can decode as another pattern, with no warning.** Of the 264 ways to flip one bit in the record of the ticket's Corner layer, 33 are accepted. One moves the carton at (840, 380) to (840, 382). Should saved records carry a checksum? Until then, planners can save each record's fingerprint beside it, and compare.
2. **Grouping takes minutes if many patterns share a pallet, carton and number of cartons.** With 15 cartons of 200 × 230 on 1200 × 800, each up to 30 cells off a grid, `group(2)` took 2 s for 10,000 patterns, 21 s for 30,000 and 4.5 minutes for 100,000. The ticket asked for only 100 to a pallet and carton, but an outsider who can submit patterns can pass that. Does it need to be quick there too?
3. **Centering can move a layer that's already centered, so a library holds it twice.** On 1200 × 800 with a 375 × 280 carton, take lengthwise at (273, 213) and crosswise at (648, 213). No slide would even its margins more, but its centered record has them at (272, 212) and (647, 212). A library that has the layer adds that record under a new id. This is the open question in NOTES.md. `group(0)` is the way to find such pairs.
4. **A size outside 1 to 65,535 stops the importer's program.** A pallet of 1200 × 70,000 panics where the importer builds its `Rectangle`, unless it uses `Side.of`. The owner has settled this, but README.md's example doesn't show the check.

### Also noticed
README.md says that a call needs about 50 bytes of working memory for each carton. On 4 million cartons, `encode` took about 40 and `encode_centered` 50, but `compare` took 70, and adding the layer and then searching for it took 95.

## 2027-01-07, of commit c80cebb
**No bug found.** The code hasn't changed since the review above, so this one looked where that didn't.

### What was tried
Again, all of it was from another project.
- **Layers of up to 260 cartons,** where the last review's model stopped at five. They were grids and tight packings with both orientations, which were flipped, slid, shuffled and nudged to either side of the limit of nearness. Each library was searched and grouped at the distances that it held, and at one less. About 368,000 calls all agreed with a new model in Python, which has its own SipHash.
- **Five kinds of build:** development, plain, `--min`, `--no-avx512` and a release. Each gave those same answers.
- **Saved records.** The first finished version, commit c8cef86, gives the same records, fingerprints and ids as today's on those layers.
- **A record of more than 2^32 bits.** 135 million cartons make 557 MB, and read back exactly. Each way took 14 s.
- **A library of a million patterns,** merged into itself, loaded under another key, and copied and then changed. Searching and grouping it, with all of them tied, took 9 s together.
- **Eight tasks adding the same 20,000 patterns** to one shared library, each starting at a different one. All got the same ids.
- **Going around the public calls,** by importing a private module, calling an internal function, taking a `Key` apart, adding a method or a trait to it, or rebuilding a `Library` with other records. The compiler refuses each.

### For the owner to decide
The four gaps above are still open. This one is new.

5. **Grouping can take half a minute within the ticket's limits, if layers differ only in which cartons are turned.** Take 100 patterns on each of 1,000 pallets, from 1200 × 1000 to 2199 × 1000. Each has 99 cartons of 100 × 95, in 11 columns and 9 rows that are 105 cells apart, and three of them are crosswise. The groups took this long in a release:

   | The crosswise cartons are | `group(0)` | `group(5)` | `group(1000)` |
   |-|-:|-:|-:|
   | Anywhere | 5 s | 10 s | 14 s |
   | In the last two rows | 13 s | 24 s | 32 s |

   The ticket on nearness asked for "seconds at most" on 100,000 everyday patterns. README.md gives 2 to 5 s for 99 cartons, and its own benchmark did take that here. It isn't counted as a bug, since it's under a minute and such a library is hardly everyday: 108 cartons of 130 × 65, laid in pairs that are turned at random, took 3 s. Is that quick enough, and should README.md give the slower figure too?
