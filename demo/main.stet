// Merges the patterns that three sites sent in, and draws what's left.

import palletprint { Key, Library, Pattern, Placement, Rectangle }

fn along(x: Int, y: Int) -> Placement { Placement { x, y, orientation: :lengthwise } }

fn across(x: Int, y: Int) -> Placement { Placement { x, y, orientation: :crosswise } }

// A cell is 100 mm here, so these are 500 × 300 mm cartons on a 1200 × 800 mm pallet.
fn layer(take placements: List<Placement>) -> Pattern {
  Pattern {
    pallet: Rectangle { length: 12, width: 8 },
    carton: Rectangle { length: 5, width: 3 },
    placements,
  }
}

fn submissions() -> List<(Text, Pattern)> {
  [
    (
      "Leeds",
      layer([along(0, 0), along(5, 0), across(0, 3), across(3, 3), across(6, 3), across(9, 3)]),
    ),
    (
      "Lyon",
      layer([across(0, 0), across(3, 0), across(6, 0), across(9, 0), along(2, 5), along(7, 5)]),
    ),
    ("Lyon", layer([along(0, 0), across(5, 0), across(0, 3), along(3, 5), across(9, 1)])),
    ("Porto", layer([along(0, 0), across(4, 2)])),
    ("Porto", layer([along(0, 0), along(8, 0)])),
  ]
}

// Draws each carton with a letter of its own, two characters to a cell.
fn drawing(pattern: Pattern) -> Text {
  var rows = List.filled(pattern.pallet.width, List.filled(pattern.pallet.length, '.'))
  Rectangle { length, width } = pattern.carton
  for index, placement in pattern.placements {
    (x_span, y_span) = match placement.orientation {
      :lengthwise => (length, width)
      :crosswise => (width, length)
    }

    for y in placement.y..placement.y + y_span {
      rows[y][placement.x..placement.x + x_span].fill(Char(u8('A' + index % 26)))
    }
  }

  rows.map(row => row.map(letter => "{letter}").join(" ")).join("\n")
}

fn main() {
  // A real program makes its key once, and keeps it with its other secrets.
  key = Key.of(Random.bytes(16)) else panic("16 bytes make a key")
  var library = Library.new(key)
  for (site, pattern) in submissions() {
    entry = library.add(pattern) catch problem {
      Console.print("{site}: refused, as {problem}")
      continue
    }

    match entry {
      :added(id) => Console.print("{site}: added as pattern {id}")
      :duplicate(id) => Console.print("{site}: the same as pattern {id}")
    }
  }

  for id, record in library.records {
    Console.print(
      "\nPattern {id}: {record.size} bytes, fingerprint {key.fingerprint(record).hex(16)}"
    )
    Console.print(drawing(palletprint.decode(record)))
  }
}
