// Canonical records and keyed fingerprints for the layer patterns of a rectangular pallet.

pub module

// A release has to prove every claim, and that no pattern or record can crash or hang a caller.
must be proved
must not panic
must terminate

part proofs/laws

import ./centering
import ./codes { Frame }
import ./damage
import ./distance
import ./fingerprints
import ./form { canonical_codes, centered_codes, legal_codes }
import ./format
import ./layout { Layout }
import ./library
import ./margins
import ./meaning { are_alike, footprints, is_legal, is_true_of }
import ./nearness { Versions }
import ./pattern
import ./reading { read_record }
import ./record
import ./symmetry

pub type Side = pattern.Side
pub type Rectangle = pattern.Rectangle
pub type Orientation = pattern.Orientation
pub type Placement = pattern.Placement
pub type Pattern = pattern.Pattern
pub type Cell = pattern.Cell
pub type Illegal = pattern.Illegal
pub type Symmetry = pattern.Symmetry
pub type Slide = pattern.Slide
pub type Nearness = pattern.Nearness
pub type Match = pattern.Match
pub type Damaged = record.Damaged
pub type Key = fingerprints.Key
pub type Library = library.Library
pub type Entry = library.Entry

// Fails if a carton leaves the pallet, or two cartons overlap.
pub fn validate(layer: Pattern) fails Illegal {
  claim succeeds == is_legal(layer)
  claim if fails problem { is_true_of(problem, layer) }

  _ = legal_codes(layer)
}

// Returns the one form that stands for a pattern and all its flips and turns. Its carton's length
// is the longer side, and its placements are in order of y and then x.
pub fn canonical(layer: Pattern) -> Pattern fails Illegal {
  claim succeeds == is_legal(layer)
  claim if fails problem { is_true_of(problem, layer) }
  claim if succeeds { are_alike(layer, result) and format.is_canonical(result) }

  least = canonical_codes(layer)
  proof form.least_codes_are_canonical(Frame.of(layer), least)
  codes.to_pattern(Frame.of(layer), least)
}

// Returns the record of a pattern's canonical form.
pub fn encode(layer: Pattern) -> List<u8> fails Illegal {
  claim succeeds == is_legal(layer)
  claim if fails problem { is_true_of(problem, layer) }
  claim if succeeds {
    record.spells(result, Frame.of(layer), canonical_codes(layer))
  }

  record.pack(Frame.of(layer), canonical_codes(layer))
}

// Returns the record of a layer that's been slid to the middle of its pallet. It's the same record
// wherever the layer was drawn, and however it was flipped or turned half around.
pub fn encode_centered(layer: Pattern) -> List<u8> fails Illegal {
  claim succeeds == is_legal(layer)
  claim if fails problem { is_true_of(problem, layer) }
  claim if succeeds {
    record.spells(result, Frame.of(layer), centered_codes(layer))
  }

  record.pack(Frame.of(layer), centered_codes(layer))
}

// Returns the canonical pattern that a record holds. It accepts only bytes that `encode` could have
// returned, since a second record of one pattern would get a second fingerprint.
pub fn decode(bytes: [u8]) -> Pattern fails Damaged {
  claim if fails problem { damage.is_in(problem, bytes) }

  (frame, stored) = read_record(bytes)
  codes.to_pattern(frame, stored)
}

// Whether one pattern is the other, flipped or turned half around if need be.
pub fn is_same(a: Pattern, b: Pattern) -> Bool fails Illegal {
  claim succeeds == (is_legal(a) and is_legal(b))
  claim if fails problem {
    is_true_of(problem, if is_legal(a) { b } else { a })
  }

  claim if succeeds { result == are_alike(a, b) } by { same_bytes_exactly_if_alike(a, b) }

  encode(a) == encode(b)
}

// Returns the distance between two patterns, with the symmetry and then the slide that bring `a`
// that near to `b`, or none if they aren't near. Of several ways, it gives the one with the
// shortest slide, and then the earliest symmetry.
pub fn compare(a: Pattern, b: Pattern) -> Nearness? fails Illegal {
  claim succeeds == (is_legal(a) and is_legal(b))
  claim if fails problem {
    is_true_of(problem, if is_legal(a) { b } else { a })
  }

  claim if succeeds {
    if result is some(found) {
      distance.is_best(a, b, found) and meaning.is_short(found.slide)
    } else {
      not distance.are_near(a, b)
    }
  }

  versions = Versions.new(Frame.of(a), legal_codes(a))
  target = Layout.new(Frame.of(b), legal_codes(b), :unchanged)
  versions.nearness_to(target, Int.max_value())
}
