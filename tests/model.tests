// A slow, plain version of the package, written from SPEC.md, README.md and NOTES.md. It calls none
// of the package's code.

import palletprint { Cell, Match, Nearness, Pattern, Placement, Rectangle, Slide, Symmetry }

// Returns the cells that a carton covers along the pallet, and across it.
fn spans(pattern: Pattern, placement: Placement) -> (Int, Int) {
  match placement.orientation {
    :lengthwise => (pattern.carton.length, pattern.carton.width)
    :crosswise => (pattern.carton.width, pattern.carton.length)
  }
}

pub fn is_on_pallet(pattern: Pattern, placement: Placement) -> Bool {
  (along, across) = spans(pattern, placement)
  placement.x >= 0
    and placement.y >= 0
    and placement.x + along <= pattern.pallet.length
    and placement.y + across <= pattern.pallet.width
}

fn covers(pattern: Pattern, placement: Placement, cell: Cell) -> Bool {
  (along, across) = spans(pattern, placement)
  placement.x <= cell.x < placement.x + along and placement.y <= cell.y < placement.y + across
}

pub fn cartons_over(pattern: Pattern, cell: Cell) -> Int {
  pattern.placements.count(placement => covers(pattern, placement, cell))
}

// If two cartons overlap, the corner of what they share has the greater x and the greater y.
fn overlap(pattern: Pattern, a: Placement, b: Placement) -> Bool {
  corner = Cell { x: max(a.x, b.x), y: max(a.y, b.y) }
  covers(pattern, a, corner) and covers(pattern, b, corner)
}

pub fn fits_beside(pattern: Pattern, others: [Placement], placement: Placement) -> Bool {
  is_on_pallet(pattern, placement) and not others.any(other => overlap(pattern, other, placement))
}

pub fn is_legal(pattern: Pattern) -> Bool {
  for index, placement in pattern.placements {
    if not fits_beside(pattern, pattern.placements[..index], placement) { return false }
  }

  true
}

pub fn end_for_end(pattern: Pattern) -> Pattern {
  placements = pattern.placements.map(each => {
    Placement { ..each, x: pattern.pallet.length - spans(pattern, each).0 - each.x }
  })

  Pattern { ..pattern, placements }
}

pub fn side_to_side(pattern: Pattern) -> Pattern {
  placements = pattern.placements.map(each => {
    Placement { ..each, y: pattern.pallet.width - spans(pattern, each).1 - each.y }
  })

  Pattern { ..pattern, placements }
}

pub fn four_versions(pattern: Pattern) -> List<Pattern> {
  [pattern, end_for_end(pattern), side_to_side(pattern), end_for_end(side_to_side(pattern))]
}

// Describes the same cartons, with their length and width exchanged.
pub fn renamed(pattern: Pattern) -> Pattern {
  carton = Rectangle { length: pattern.carton.width, width: pattern.carton.length }
  placements = pattern.placements.map(each => {
    Placement {
      ..each,
      orientation: if each.orientation is :lengthwise { :crosswise } else { :lengthwise },
    }
  })

  Pattern { ..pattern, carton, placements }
}

fn reading_order(placement: Placement) -> (Int, Int, Bool) {
  (placement.y, placement.x, placement.orientation is :crosswise)
}

fn tidied(pattern: Pattern) -> Pattern {
  var tidy = if pattern.carton.length < pattern.carton.width {
    renamed(pattern)
  } else {
    copy pattern
  }

  if tidy.carton.length == tidy.carton.width {
    for edit placement in tidy.placements { placement.orientation = :lengthwise }
  }

  tidy.placements.sort_by(reading_order)
  tidy
}

pub fn canonical(pattern: Pattern) -> Pattern {
  versions = four_versions(pattern).map(tidied)
  versions.sorted_by(version => version.placements.map(reading_order))[0]
}

fn bits_of(number: Int, width: Int) -> List<Int> { List.filled_by(width, i => (number >> i) % 2) }

fn width_for(largest: Int) -> Int {
  var width = 0
  while (1 << width) <= largest { width += 1 }
  width
}

// Writes a pattern just as it's given, one bit at a time, even if it isn't legal or canonical.
pub fn packed(pattern: Pattern) -> List<u8> {
  Pattern { pallet, carton, placements } = pattern
  var bits =
    [pallet.length, pallet.width, carton.length, carton.width].flat_map(side => bits_of(side, 16))
  bits += bits_of(placements.size, 32)
  for placement in placements {
    bits.push(Int(placement.orientation is :crosswise))
    bits += bits_of(placement.x, width_for(pallet.length - carton.width))
    bits += bits_of(placement.y, width_for(pallet.width - carton.width))
  }

  var bytes = List.filled((bits.size + 7) / 8, u8(0))
  for at, bit in bits { bytes[at / 8] += u8(bit << (at % 8)) }
  bytes
}

// Returns, for each way to pair the cartons with partners of their shape, the offsets between them.
fn pairings(a: Pattern, b: Pattern) -> List<List<Slide>> {
  var partial: List<List<Size>> = [[]]
  for carton in a.placements {
    var longer = List<List<Size>>()
    for taken in partial {
      for index, partner in b.placements {
        if spans(a, carton) == spans(b, partner) and not taken.has(index) {
          longer.push(taken + [index])
        }
      }
    }

    partial = longer
  }

  partial.map(partners => List.filled_by(partners.size, i => {
    partner = b.placements[partners[i]]
    Slide { x: partner.x - a.placements[i].x, y: partner.y - a.placements[i].y }
  }))
}

pub fn slide_length(slide: Slide) -> Int { slide.x.abs() + slide.y.abs() }

// Tries every symmetry and pairing, with every slide that leaves the first carton near its partner.
pub fn compare(a: Pattern, b: Pattern) -> Nearness? {
  if a.pallet != b.pallet or tidied(a).carton != tidied(b).carton { return none }
  if a.placements.size != b.placements.size { return none }
  shorter = min(a.carton.length, a.carton.width)
  symmetries: List<Symmetry> = [:unchanged, :end_for_end, :side_to_side, :half_turn]
  var ways = List<Nearness>()
  for index, version in four_versions(a) {
    for offsets in pairings(version, b) {
      first = offsets.first() else Slide { x: 0, y: 0 }
      for x in first.x - shorter / 4..=first.x + shorter / 4 {
        for y in first.y - shorter / 4..=first.y + shorter / 4 {
          var distance = 0
          for each in offsets {
            distance = max(distance, max((each.x - x).abs(), (each.y - y).abs()))
          }

          if 4 * distance < shorter {
            ways.push(Nearness { distance, symmetry: symmetries[index], slide: Slide { x, y } })
          }
        }
      }
    }
  }

  ways.min_by(way => (way.distance, slide_length(way.slide)))
}

// `held` is a library's patterns, by id.
pub fn search(held: [Pattern], pattern: Pattern, tolerance: Int) -> List<Match> {
  var matches = List<Match>()
  for id, other in held {
    if compare(pattern, other) is some(nearness) and nearness.distance <= tolerance {
      matches.push(Match { id, nearness })
    }
  }

  matches.sorted_by(each => (each.nearness.distance, slide_length(each.nearness.slide), each.id))
}

pub fn group(held: [Pattern], tolerance: Int) -> List<List<Size>> {
  var groups = List<List<Size>>()
  for id, pattern in held {
    leaders = groups.map(members => held[members[0]])
    matches = search(leaders, pattern, tolerance)
    if matches.min_by(each => (each.nearness.distance, each.id)) is some(nearest) {
      groups[nearest.id].push(id)
    } else {
      groups.push([id])
    }
  }

  groups.filter(members => members.size >= 2)
}

pub fn slid(pattern: Pattern, x: Int, y: Int) -> Pattern {
  placements = pattern.placements.map(each => Placement { ..each, x: each.x + x, y: each.y + y })
  Pattern { ..pattern, placements }
}

// Returns how much the margins differ at the pallet's ends, and how much at its sides.
pub fn unevenness(pattern: Pattern) -> (Int, Int) {
  Pattern { pallet, placements, .. } = pattern
  front = placements.map(each => each.x).min() else return (0, 0)
  left = placements.map(each => each.y).min() else return (0, 0)
  back =
    placements.map(each => pallet.length - each.x - spans(pattern, each).0).min() else return (0, 0)
  right =
    placements.map(each => pallet.width - each.y - spans(pattern, each).1).min() else return (0, 0)
  ((front - back).abs(), (left - right).abs())
}

// Returns the layer at every place on its pallet where it fits.
pub fn every_drawing(pattern: Pattern) -> List<Pattern> {
  first = pattern.placements.first() else return [pattern]
  var drawings = List<Pattern>()
  for x in 0..pattern.pallet.length {
    for y in 0..pattern.pallet.width {
      drawing = slid(pattern, x - first.x, y - first.y)
      if drawing.placements.all(each => is_on_pallet(drawing, each)) { drawings.push(drawing) }
    }
  }

  drawings
}

// Tries every slide. Of those that leave the most even margins, it takes the first canonical form.
pub fn centered(pattern: Pattern) -> Pattern {
  drawings = every_drawing(pattern)
  least = drawings.map(unevenness).min() else panic("a legal layer fits where it is")
  forms = drawings.filter(drawing => unevenness(drawing) == least).map(canonical)
  forms.sorted_by(form => form.placements.map(reading_order))[0]
}
