// Merges the patterns that three sites sent in, draws what's left, and finds the layers that are
// nearly the same.

import palletprint { Key, Library, Nearness, Pattern, Placement, Rectangle }

fn along(x: Int, y: Int) -> Placement { Placement { x, y, orientation: :lengthwise } }

fn across(x: Int, y: Int) -> Placement { Placement { x, y, orientation: :crosswise } }

// A cell is 100 mm here, so these are 500 × 300 mm cartons on a 1200 × 800 mm pallet.
fn layer(take placements: List<Placement>) -> Pattern {
  Pattern {
    pallet: Rectangle { length: 12, width: 8 },
    carton: Rectangle { length: 5, width: 3 },
    placements,
  }
}

fn submissions() -> List<(Text, Pattern)> {
  [
    (
      "Leeds",
      layer([along(0, 0), along(5, 0), across(0, 3), across(3, 3), across(6, 3), across(9, 3)]),
    ),
    (
      "Lyon",
      layer([across(0, 0), across(3, 0), across(6, 0), across(9, 0), along(2, 5), along(7, 5)]),
    ),
    ("Lyon", layer([along(0, 0), across(5, 0), across(0, 3), along(3, 5), across(9, 1)])),
    ("Porto", layer([along(0, 0), across(4, 2)])),
    ("Porto", layer([along(0, 0), along(8, 0)])),
  ]
}

// Draws each carton with a letter of its own, two characters to a cell.
fn drawing(pattern: Pattern) -> Text {
  var rows = List.filled(pattern.pallet.width, List.filled(pattern.pallet.length, '.'))
  Rectangle { length, width } = pattern.carton
  for index, placement in pattern.placements {
    (x_span, y_span) = match placement.orientation {
      :lengthwise => (length, width)
      :crosswise => (width, length)
    }

    for y in placement.y..placement.y + y_span {
      rows[y][placement.x..placement.x + x_span].fill(Char(u8('A' + index % 26)))
    }
  }

  rows.map(row => row.map(letter => "{letter}").join(" ")).join("\n")
}

// Eight crosswise cartons of 380 × 280 mm. A cell is 1 mm here, so that small gaps show.
fn block(x: Int, y: Int, gap: Int) -> Pattern {
  Pattern {
    pallet: Rectangle { length: 1200, width: 800 },
    carton: Rectangle { length: 380, width: 280 },
    placements: List.filled_by(8, i => across(x + i / 2 * (280 + gap), y + i % 2 * (380 + gap))),
  }
}

fn described(found: Nearness) -> Text {
  symmetry = found.symmetry.name.replace("_", " ")
  "distance {found.distance}, {symmetry}, slide ({found.slide.x}, {found.slide.y})"
}

fn show_nearness(key: Key) {
  names = ["gapped", "centered", "corner"]
  layers = [block(0, 0, 2), block(40, 20, 0), block(0, 0, 0)]
  var library = Library.new(key)
  for pattern in layers { _ = library.add(pattern) }

  Console.print("\nThree sites wrote one layer as three patterns: {names.join(", ")}")
  if palletprint.compare(layers[2], layers[0]) is some(found) {
    Console.print("Corner with gapped: {described(found)}")
  }

  Console.print("Within 3 mm of that layer in the far corner:")
  for found in library.search(block(80, 40, 0), 3) {
    Console.print("  {names[found.id]}: {described(found.nearness)}")
  }

  for tolerance in [0, 3] {
    groups = library.group(tolerance).map(ids => ids.map(id => names[id]).join(", "))
    Console.print("Grouped within {tolerance} mm: {groups.join("; ")}")
  }
}

fn main() {
  // A real program makes its key once, and keeps it with its other secrets.
  key = Key.of(Random.bytes(16)) else panic("16 bytes make a key")
  var library = Library.new(key)
  for (site, pattern) in submissions() {
    entry = library.add(pattern) catch problem {
      Console.print("{site}: refused, as {problem}")
      continue
    }

    match entry {
      :added(id) => Console.print("{site}: added as pattern {id}")
      :duplicate(id) => Console.print("{site}: the same as pattern {id}")
    }
  }

  for id, record in library.records {
    Console.print(
      "\nPattern {id}: {record.size} bytes, fingerprint {key.fingerprint(record).hex(16)}"
    )
    Console.print(drawing(palletprint.decode(record)))
  }

  show_nearness(key)
}
