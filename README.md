# palletprint
A Stet package for the layer patterns of a rectangular pallet. It packs a pattern into a compact record that's the same however the pattern is flipped or turned half around, and fingerprints records with a secret key, so that a library can index them and merge duplicates.

Add it to your program with `stet add PATH/TO/THIS/FOLDER warehouse/palletprint`.

```stet
import warehouse/palletprint { Key, Library, Pattern, Placement, Rectangle }

fn main() {
  pattern = Pattern {
    pallet: Rectangle { length: 1200, width: 800 },
    carton: Rectangle { length: 400, width: 300 },
    placements: [
      Placement { x: 0, y: 0, orientation: :lengthwise },
      Placement { x: 400, y: 0, orientation: :crosswise },
    ],
  }

  flipped = Pattern {
    ..pattern,
    placements: [
      Placement { x: 500, y: 0, orientation: :crosswise },
      Placement { x: 800, y: 0, orientation: :lengthwise },
    ],
  }

  record = palletprint.encode(flipped)
  Console.print("{record.size} bytes")  // 17 bytes
  Console.print("{palletprint.decode(record) == pattern}")  // true

  // Make one key for each library, and keep its bytes with your other secrets.
  key = Key.of(Random.bytes(16)) else panic("16 bytes make a key")
  Console.print(key.fingerprint(record).hex(16))

  var library = Library.new(key)
  _ = library.add(pattern)
  Console.print("{library.add(flipped) == :duplicate(0)}")  // true
}
```

demo/main.stet is a longer program, which merges three sites' patterns and draws them. Build it with `stet build demo/main.stet -o tmp/demo`.

## Calls
Sizes and positions are in cells, whose size you choose. A side is 1 to 65,535 cells. A placement names the carton's cell that's nearest to (0, 0), with x along the pallet's length.

| Call | What it does |
|-|-|
| `encode(pattern)` | Returns the record. It fails with `:off_pallet(index)` or `:overlap(cell)`, as does every call that takes a pattern. |
| `decode(bytes)` | Returns the canonical pattern. It fails with `:truncated`, `:trailing_bytes`, `:bad_sides`, `:unused_bits_set`, `:illegal(why)` or `:not_canonical`. |
| `is_same(a, b)` | Says whether two patterns are the same up to symmetry. |
| `canonical(pattern)`, `validate(pattern)` | Return the canonical pattern, or just check it, without making a record. |
| `Key.of(bytes)`, `key.fingerprint(record)` | Make a key from 16 secret bytes, and return a record's 64-bit SipHash-2-4. |
| `library.add(pattern)`, `library.add_record(bytes)` | Return `:added(id)` or `:duplicate(id)`. |
| `library.find(pattern)`, `library.with_fingerprint(n)` | Return a pattern's id, or the ids that have a fingerprint. |
| `library.records` | The records, by id. A Library lives in memory, so save these, and pass them to `add_record` to load or merge them. |

Two patterns may share a fingerprint by chance, so use one as an index, and not as proof that patterns are the same. `Library` always compares the records too.

## The record
| Size | Field |
|-|-|
| 2 bytes each | The pallet's length and width, and the carton's longer and shorter sides |
| 4 bytes | The number of cartons |
| For each carton | 1 bit that's set if it's crosswise, then x, then y |
| Up to 7 bits | Zeros |

Numbers are little-endian, and bits are packed lowest first. x has just enough bits for the pallet's length less the carton's shorter side, and y for the pallet's width less that side. There's no checksum, so a flipped bit may give another pattern's record.

In the canonical form, the carton's longer side is its length, and a square carton is lengthwise. Cartons are sorted by y, then x, then lengthwise first. Of the four versions' lists, the canonical one is the one that would come first in a dictionary.

## What's proved
- A pattern is refused exactly when a carton leaves the pallet or two cartons overlap.
- Two patterns give the same bytes exactly when they have the same pallet and carton sizes, and one of the four symmetries turns one's cartons into the other's, in any order. `is_same` gives that answer too.
- Decoding a pattern's record gives its canonical form, which is that pattern up to symmetry.
- Encoding a decoded record gives the same bytes. So `decode` refuses everything that `encode` can't write, including any record with unused bits set or a field out of range.
- Packing loses no bit of any field, and leaves the unused bits zero.
- A fingerprint is SipHash-2-4 of the record under the key, so equal records have equal fingerprints.
- A library holds no record twice. Adding one keeps the others and their ids, and it's called a duplicate only if the very same bytes are there. `find` finds every pattern that's there and no other, and `with_fingerprint` misses none.
- No input makes a call panic or run forever, short of running out of memory.

The first four are stated in palletprint.stet and proofs/laws.stet, in the words of meaning.stet.

## What's only tested
- That the fields have exactly the widths above, and that cartons are ordered as above. These are checked by hand, and against a slow model that writes one bit at a time.
- Which reason a refusal gives, and the index or cell that it names.
- That `with_fingerprint` lists no other patterns.

That an outsider can't build collisions rests on SipHash, and on your keeping the key secret.

## Speed
These times are from bench/main.stet, on one core, and vary by about a third from run to run.

| Layer | Record | Encode | Decode | Fingerprint |
|-|-:|-:|-:|-:|
| 15 cartons on 1200 × 800 | 52 B | 0.7 µs | 0.7 µs | 0.03 µs |
| 99 cartons on 1200 × 800 | 285 B | 3.9 µs | 3.0 µs | 0.14 µs |
| 4.2 million cartons on the largest pallet | 17 MB | 0.18 s | 0.12 s | 7 ms |
| 65,534 cartons of 65,535 × 1, the slowest shape to check for overlaps | 270 KB | 0.29 s | 0.29 s | 0.1 ms |

A call needs about 50 bytes of working memory for each carton, so limit the size of the records that you take from outsiders.
