# palletprint
A *layer pattern* is the arrangement of equal cartons on one layer of a rectangular pallet. It gives the pallet's size, the carton's size, and where each carton lies and which way it's turned. Warehouse planners collect patterns from several sites, and the same one turns up again and again, flipped end for end, flipped side to side or turned half around.

This Stet package merges those duplicates. It packs a pattern into a few bytes, called its *record*, which are the same for all four versions. A *library* holds each record once, and indexes it by a fingerprint that depends on a secret key, so an outsider can't submit patterns that are built to collide. The package can also find patterns that are nearly the same, and center a layer on its pallet.

## Merging two sites' patterns
Add the package to your program with `stet add PATH/TO/THIS/FOLDER warehouse/palletprint`.

```stet
import warehouse/palletprint { Key, Library, Pattern, Placement, Rectangle }

// Two cartons along the pallet's edge, one laid each way.
fn layer(lengthwise_x: Int, crosswise_x: Int) -> Pattern {
  Pattern {
    pallet: Rectangle { length: 1200, width: 800 },
    carton: Rectangle { length: 400, width: 300 },
    placements: [
      Placement { x: lengthwise_x, y: 0, orientation: :lengthwise },
      Placement { x: crosswise_x, y: 0, orientation: :crosswise },
    ],
  }
}

fn main() {
  // Lyon's first pattern is Leeds's first, flipped end for end.
  leeds = [layer(0, 400), layer(0, 900)]
  lyon = [layer(800, 500), layer(0, 600)]

  // Make one key for each library, and keep its bytes with your other secrets.
  key = Key.of(Random.bytes(16)) else panic("16 bytes make a key")
  var library = Library.new(key)
  for pattern in leeds { _ = library.add(pattern) }
  Console.print("{library.add(lyon[0]) == :duplicate(0)}")  // true
  Console.print("{library.add(lyon[1]) == :added(2)}")  // true

  // Read a pattern back by its id.
  Console.print("{library.records[0].size} bytes")  // 17 bytes
  Console.print("{palletprint.decode(library.records[0]) == leeds[0]}")  // true
}
```

A record decodes to the *canonical* pattern, which is the one version that stands for all four. So it may be a flip of the pattern that you added. Before you take sizes or records from a file or another site, read "Data from outside".

demo/main.stet is a longer program, which merges three sites' patterns, draws them and finds the near ones. Build it with `stet build demo/main.stet -o tmp/demo`.

## Calls
Sizes and positions are in *cells*, such as millimeters. You choose their size, and a record doesn't give it, so your sites have to agree on one. A placement names the carton's cell that's nearest to (0, 0), with x along the pallet's length. A lengthwise carton has its length along the pallet's length, and a crosswise one has it across. The four *symmetries* leave a layer unchanged, flip it end for end, flip it side to side, or give it a half turn.

| Call | What it does |
|-|-|
| `encode(pattern)` | Returns the record. It fails with `:off_pallet(index)` or `:overlap(cell)`, as does every call that takes a pattern. |
| `encode_centered(pattern)` | Returns the record of that layer, slid to the middle of its pallet. |
| `decode(bytes)` | Returns the canonical pattern. It fails with `:truncated`, `:trailing_bytes`, `:bad_sides`, `:too_many_cartons`, `:unused_bits_set`, `:illegal(why)` or `:not_canonical`. |
| `is_same(a, b)` | Says whether two patterns are the same up to symmetry. |
| `compare(a, b)` | Returns a `Nearness`, which has a `distance` and the `symmetry` and `slide` that reach it, or none if the patterns aren't near. |
| `canonical(pattern)`, `validate(pattern)` | Return the canonical pattern, or just check it, without making a record. |
| `Key.of(bytes)`, `key.fingerprint(record)` | Make a key from 16 secret bytes, and return a record's 64-bit SipHash-2-4. |
| `library.add(pattern)`, `library.add_record(bytes)` | Return `:added(id)` or `:duplicate(id)`. |
| `library.find(pattern)`, `library.with_fingerprint(n)` | Return a pattern's id, or the ids that have a fingerprint. |
| `library.search(pattern, tolerance)` | Returns a `Match`, which has an `id` and a `nearness`, for each pattern that's near this one and within the tolerance. |
| `library.group(tolerance)` | Returns the groups of two or more near patterns, each as its ids with its leader first. |
| `library.records` | Holds the records, by id. A Library lives in memory, so save these, and pass them to `add_record` to load or merge them. |

Two patterns may share a fingerprint by chance, so use one as an index, and not as proof that patterns are the same. `Library` always compares the records too.

## Data from outside
Two checks are yours to make.

- **Check each side.** A side of a pallet or a carton is 1 to 65,535 cells. That's checked at run time, where your code builds a `Rectangle`, and it panics there if a side is out of range. So pass each side that came from outside through `Side.of`, which returns none instead.
- **Check each saved record.** A record has no checksum, so a damaged one may decode as another pattern. Save its fingerprint beside it, and compare them when you load it.

```stet
import warehouse/palletprint { Key, Pattern, Placement, Rectangle, Side }

// Returns none unless both sides are 1 to 65,535.
fn checked_size(length: Int, width: Int) -> Rectangle? {
  Rectangle { length: try Side.of(length), width: try Side.of(width) }
}

data Saved { record: List<u8>, fingerprint: u64 }

fn save(key: Key, pattern: Pattern) -> Saved {
  record = palletprint.encode(pattern)
  Saved { fingerprint: key.fingerprint(record), record }
}

// Returns none if what was saved is damaged. The key has to be the one that it was saved with.
fn load(key: Key, saved: Saved) -> Pattern? {
  if key.fingerprint(saved.record) != saved.fingerprint { return none }
  palletprint.decode(saved.record) catch _ { none }
}

fn main() {
  Console.print("{checked_size(1200, 70_000) is none}")  // true
  pallet = checked_size(1200, 800) else return Log.line("the pallet's size is out of range")
  carton = checked_size(400, 300) else return Log.line("the carton's size is out of range")
  placements: List<Placement> = [Placement { x: 0, y: 0, orientation: :lengthwise }]
  pattern = Pattern { pallet, carton, placements }

  key = Key.of(Random.bytes(16)) else panic("16 bytes make a key")
  var saved = save(key, pattern)
  Console.print("{load(key, saved) == pattern}")  // true

  // One flipped bit moves the carton. `decode` can't tell, but `load` can.
  saved.record[12] ^= 2
  Console.print("{palletprint.decode(saved.record).placements[0].x}")  // 1
  Console.print("{load(key, saved) is none}")  // true
}
```

## Nearness
Two sites may draw one layer in different places on the pallet, or with slightly different gaps. Those are different patterns, and a library keeps both. But you can compare two patterns, search a library for those that are near one, or sort a library into groups.

```stet
import warehouse/palletprint { Key, Library, Pattern, Placement, Rectangle }

fn row(xs: [Int]) -> Pattern {
  Pattern {
    pallet: Rectangle { length: 1200, width: 800 },
    carton: Rectangle { length: 400, width: 300 },
    placements: xs.map(x => Placement { x, y: 0, orientation: :lengthwise }),
  }
}

fn main() {
  // The second is 50 cells further along the pallet, and has a gap of 4 between its cartons.
  (snug, loose) = (row([0, 400]), row([50, 454]))
  if palletprint.compare(snug, loose) is some(found) {
    Console.print("{found.distance} {found.symmetry} {found.slide.x}")  // 2 unchanged 52
  }

  var library = Library.new(Key.of(Random.bytes(16)) else panic("16 bytes make a key"))
  for pattern in [snug, loose] { _ = library.add(pattern) }

  // Both calls take a tolerance, which is the greatest distance that you'll accept.
  Console.print("{library.search(loose, 2).map(found => found.id)}")  // [1, 0]
  Console.print("{library.group(2)}")  // [[0, 1]]
}
```

Two patterns can be near only if they have the same pallet, carton and number of cartons. Apply a symmetry to the first, slide its whole layer, even past the pallet's edge, and pair its cartons one to one with those of the second that lie the same way. The error is the largest difference between partners, in x or in y. The *distance* is the least error that any symmetry, slide and pairing give, and the patterns are *near* if four times that is less than the carton's shorter side.

- **Comparing.** Of the ways to reach the distance, `compare` gives the one with the shortest slide, whose length is its x plus its y, ignoring signs. If that ties, it gives the first of `:unchanged`, `:end_for_end`, `:side_to_side` and `:half_turn`.
- **Searching.** Matches are listed by distance, then length of slide, then id. Each symmetry and slide lead from your pattern to the id's decoded record, which may be a flip of the pattern that was added.
- **Grouping.** In order of id, each pattern joins the nearest leader so far that's near it and within the tolerance, or the lowest if they tie. If there's none, it becomes a leader. Groups are listed in order of their leaders. Two members of a group needn't be within the tolerance of each other.

A tolerance is in cells, and may be any Int. A negative one finds nothing, and a huge one finds all that's near. Nearness is only reported, so near patterns keep their own records, fingerprints and ids.

## Centering
`encode_centered` slides all of a layer's cartons together, until the margins at the pallet's two ends are as nearly equal as they can be, and so are those at its two sides. A *margin* is the distance from an edge of the pallet to the nearest carton. The result is an ordinary record, which you can decode, fingerprint or pass to `add_record`. No other call centers anything, so to look a centered record up, pass its decoded pattern to `find`.

```stet
import warehouse/palletprint { Key, Library, Pattern, Placement, Rectangle }

fn main() {
  corner = Pattern {
    pallet: Rectangle { length: 1200, width: 800 },
    carton: Rectangle { length: 400, width: 300 },
    placements: [
      Placement { x: 0, y: 0, orientation: :lengthwise },
      Placement { x: 400, y: 0, orientation: :crosswise },
    ],
  }

  record = palletprint.encode_centered(corner)
  first = palletprint.decode(record).placements[0]
  Console.print("{first.x} {first.y}")  // 250 200

  // The centered layer is another pattern, so it gets its own id.
  var library = Library.new(Key.of(Random.bytes(16)) else panic("16 bytes make a key"))
  _ = library.add(corner)
  Console.print("{library.add_record(record) == :added(1)}")  // true
}
```

If a layer leaves an odd number of cells free, one margin gets the spare cell, and more than one slide is as good. The record is then that of the slide whose canonical list of cartons, described below, comes first. So it's the same wherever the layer was drawn and however it was flipped, and a layer whose margins already differ by just one cell may still be moved by one.

An illegal pattern is refused just as `encode` refuses it, even if a slide would bring all its cartons onto the pallet. A layer with no cartons gives its usual record.

## The record
A record has these fields, in this order.

| Size | Field |
|-|-|
| 2 bytes each | The pallet's length and width, and the carton's longer and shorter sides |
| 4 bytes | The number of cartons |
| For each carton | 1 bit that's set if it's crosswise, then x, then y |
| Up to 7 bits | Zeros |

Numbers are little-endian, and bits are packed lowest first. x has just enough bits for the pallet's length less the carton's shorter side, and y for the pallet's width less that side. There's no checksum, so a flipped bit may give another pattern's record.

In the canonical form, the carton's longer side is its length, and a square carton is lengthwise. Cartons are sorted by y, then x, then lengthwise first. Of the four versions' lists, the canonical one is the one that would come first in a dictionary.

## What's proved
Stet proves these rules for every input.

**Every call**
- No input makes a call panic or run forever, short of running out of memory. Building a `Rectangle` happens in your own code, and "Data from outside" says when that panics.
- A pattern is refused exactly when a carton leaves the pallet or two cartons overlap. Any other pattern is *legal*. The refusal names the first carton that leaves the pallet, or if none does, a cell that two cartons cover.

**Records**
- Two legal patterns give the same bytes exactly when they have the same pallet and carton sizes, and one of the four symmetries turns one's cartons into the other's, in any order. `is_same` gives that answer too.
- A record holds the canonical form, laid out exactly as "The record" says, and its unused bits are zero.
- Decoding a pattern's record gives its canonical form, which is that pattern up to symmetry.
- Encoding a decoded record gives the same bytes. So `decode` refuses everything that `encode` can't write, including any record with unused bits set or a field out of range.
- When `decode` refuses a record, the reason that it gives is true.

**Fingerprints and libraries**
- A fingerprint is SipHash-2-4 of the record under the key, so equal records have equal fingerprints.
- A library keeps the key that it was given.
- A library holds only records that decode, and none twice. Adding a record keeps the others and their ids. It's called a duplicate only if the very same bytes are already there.
- `find` returns a pattern's id if the library has it, and none if not.
- `with_fingerprint` lists exactly the ids whose records have that fingerprint, once each and lowest first.

**Nearness**
- For two legal patterns, `compare` returns a `Nearness` exactly when they're near. Its symmetry and slide bring each carton within the distance of its own partner. No other symmetry and slide do better, and ties are broken as "Nearness" says.
- Whether two patterns are near, and their distance, don't depend on which comes first, or on how either is flipped, turned half around or listed.
- The distance is 0 with no slide exactly when `is_same` says that the patterns are the same.
- `search` lists exactly the ids that are near and within the tolerance, once each and in the order that "Nearness" gives. Each comes with what `compare` gives for your pattern and that id's decoded record.
- `group` returns exactly the groups that "Nearness" describes, in that order.
- Searching and grouping never change a library.

**Centering**
- A centered record decodes to a layer at distance 0 from the one that was given, and no slide would make either pair of its margins more nearly equal. If several layers fit that, it's the one that comes first in the canonical order.
- Two legal patterns have the same centered record exactly when they're at distance 0. So it makes no difference where a layer was drawn, or how it's flipped, turned half around or listed.
- `encode_centered` refuses just what `encode` does, for the same reason, and gives a layer with no cartons its usual record.

The claims are in palletprint.stet, proofs/laws.stet, library.stet and fingerprints.stet. The terms that they use are defined in meaning.stet, distance.stet, margins.stet, format.stet and damage.stet, which call none of the code that they judge.

### Where the proofs stop
- They take the definitions in those five files as the truth. So a change to the code alone can't give a pattern other bytes, but a matching change to format.stet could. The saved records in tests/format.tests are there to catch that.
- They assume the claims of Stet's own libraries, including what SipHash-2-4 is.
- They don't say that a damaged record is refused. If the damage makes it another pattern's record, it decodes as that pattern.
- They don't say which cell is named if several are covered twice, or which reason a record gets if several are true.
- They set no limit on time or memory.
- They don't carry over to your program's own `must not panic`. That line isn't proved if the code under it calls `group`, or makes any call that takes a pattern or decodes a record. Write `must only panic explicitly` instead, which covers your own code. To cover the package too, make its calls from a function of yours that begins with `claim never panics`. Your own `must terminate` is proved as it stands.
- That an outsider can't build collisions isn't proved. It rests on SipHash, and on your keeping the key secret. Someone who has the key can find a collision in a few billion tries.

## What's only tested
These rules have tests, but no proof.

- Each refusal is put in the right words.
- Comparing a million cartons and grouping 100,000 patterns are quick. test/large_nearness.stet allows each a minute of processor time.
- Grouping takes under 10 s of processor time for 100,000 layers that differ only in which cartons are turned, 100 to a pallet. It does so too for 30,000 scattered layers of 15 cartons on one pallet, at tolerances up to 2. test/grouping_speed.stet tries one library of each kind. test/grouping_kinds.stet draws others like them, and holds 5,000 turned layers to the same pace.
- No job under "Memory" takes more than its first table says to allow. test/readme_memory.sh measures each.
- The examples above print what they say, and `load` notices each flipped bit of an eight-carton record. test/readme_examples.sh runs them.
- A program that has a `Key` or a `Library` can't read, print, compare or serialize the key. test/key_stays_secret.sh expects the compiler to refuse each of those, and fails if the key's module offers a new call.
- Another program can prove `claim never panics` and `must terminate` of its calls. test/importer_proofs.sh does that for one small program.
- No memory is set aside for a record's cartons if it's too short for its count, or is refused as `:too_many_cartons`.

As a check on the claims themselves, the tests also compare the package with a slow model that tries every pairing and every slide, with records and fingerprints that were worked out separately, and with the example in SipHash's paper.

## Speed
All times were measured on one core of a virtual machine with an AMD EPYC (Zen 5) processor, in programs made by `stet build`. They took up to half as long again when its host was busy, and grouping many patterns on one pallet took up to three times as long.

These are from bench/main.stet.

| Layer | Record | Encode | Center | Decode | Fingerprint |
|-|-:|-:|-:|-:|-:|
| 15 cartons on 1200 × 800 | 52 B | 0.6 µs | 0.6 µs | 0.6 µs | 0.02 µs |
| 99 cartons on 1200 × 800 | 285 B | 3.1 µs | 3.3 µs | 2.5 µs | 0.1 µs |
| 4.2 million cartons on the largest pallet | 17 MB | 0.13 s | 0.15 s | 0.09 s | 6 ms |
| 65,534 cartons of 65,535 × 1, the slowest shape to check for overlaps | 270 KB | 0.23 s | 0.23 s | 0.23 s | 0.1 ms |

The rest are from bench/nearness.stet. Comparing two layers of a million cartons took 0.4 s, and two of 4.2 million took 0.9 s. Searching and grouping were timed on these libraries:
- **Astray** has 100,000 layers, 100 to a pallet. Each is a grid with one carton well out of place.
- **Turned** has 100,000 grids of 99 cartons, 100 to a pallet. They differ only in which three cartons are crosswise, and those are in the first, middle or last rows.
- **Crowd** has all its layers on one pallet. Each has 15 cartons, which are up to 30 cells off a grid.

| Library | Group, by tolerance | Search |
|-|-|-:|
| Astray, with 15 cartons | 0.2 to 0.3 s at 0, 1, 3 or 1,000 | 1 ms |
| Astray, with 99 cartons | 1 to 2.2 s at 0, 1, 3 or 1,000 | 2 to 3 ms |
| Turned | 0.9 to 1.3 s at 0, 5 or 1,000 | 2 ms |
| Crowd, with 30,000 layers | 0.1 s at 0, 0.5 s at 1, 1.2 s at 2 | 50 ms |
| Crowd, with 90,000 layers | 0.35 s at 0, 3.5 s at 1, 11 s at 2 | 160 ms |

### Where grouping is slow
Grouping can only skip the leaders that have some carton far from where a pattern has it. So it's slow if many patterns share a pallet, carton and number of cartons, and aren't within the tolerance of each other, but no carton's place varies by more than about six times the tolerance. Each is then compared with most of the leaders, so the time grows with the square of how many share those, and with the number of cartons.

| Library | Group, by tolerance |
|-|-|
| Crowd, with 30,000 layers | 11 s at 5, 30 s at 10 |
| Tight, which is the same, but with each carton only up to 4 cells off the grid | 0.1 s at 0, 18 s at 1 |
| Nudged, which has 100,000 grids of 99 cartons, 100 to a pallet, with three in the last rows moved by 3 cells | 1.2 s at 0, 9 s at 1 |
| Spread, which has 60,000 layers of two cartons on a pallet 65,535 long, each with another gap between them | 6 s at 0 |

Spread shows a milder case, which slows even tolerance 0: one carton takes tens of thousands of places along a line. Anyone who can submit patterns can build such libraries. So limit how many patterns may share a pallet, carton and number of cartons, and how many cartons a layer may have.

## Memory
These are bytes for each carton, at the peak of a process that does just one job, and not counting the layer that it's given. They're from bench/memory.stet, on x86-64 Linux, with a shuffled square of 31 × 29 cartons on the largest pallet. They vary with how the allocator rounds sizes up, so set your limits by the last column.

| Job | What it does | 4 million cartons | The most, in ten sizes from 100,000 up | Allow |
|-|-|-:|-:|-:|
| encode | Encodes the layer | 42 | 46 | 60 |
| center | Centers it | 49 | 55 | 70 |
| decode | Encodes it, and decodes the record | 46 | 50 | 60 |
| same | Calls `is_same` on it and itself | 46 | 50 | 60 |
| compare | Compares it with itself | 73 | 79 | 100 |
| search | Adds it to a library, and searches for it | 97 | 106 | 130 |
| group2 | Adds two such layers, and groups them | 97 | 105 | 130 |
| group6 | Adds six, and groups them | 162 | 193 | 250 |

Checking a layer for overlaps also takes 2 bytes for each cell of its pallet's length, which is at most 130 KB.

Grouping holds all the leaders of one pallet, carton and number of cartons at once. So as the last two rows show, allow 30 more bytes for each carton of each further pattern that shares those, and 400 bytes for each pattern in the library. Whole libraries took this much, where Turned and Crowd are the ones that "Speed" describes:

| Library | To hold it | More, to group it at tolerance 0 |
|-|-:|-:|
| Turned, 100,000 patterns | 70 MB | 5 MB |
| Crowd, 90,000 patterns | 16 MB | 34 MB |
| 1,050,000 layers of two cartons, on one pallet | 156 MB | 222 MB |

Limit the size of the records that you take from outsiders, and allow `decode` 25 times that. The densest records, of 1 × 1 cartons that fill a pallet, took 16 times their size for 512 × 512, and 14 times for 2,048 × 2,048.
